// Which pointer draws on Record's chart, when there are several. A pinch marks nothing.
import ../drawing/stroke { Point, Stroke }

// A pinch lasts until the last finger lifts, and nothing draws meanwhile.
type Activity = idle | drawing(pointer: Int, stroke: Stroke) | pinching

// `fingers` has the pointers on the chart that are fingers, whether or not they're drawing.
pub type Pointers { fingers: Set<Int> = Set(), activity: Activity = :idle }

pub fn Pointers.new() -> Pointers { Pointers {} }

pub fn Pointers.stroke(self) -> Stroke? {
  if @activity is :drawing(_, stroke) { stroke } else { none }
}

pub fn Pointers.is_drawing(self, pointer: Int) -> Bool {
  @activity is :drawing(owner, _) and owner == pointer
}

// Returns whether this pointer may begin a stroke. A finger that joins another never may. It turns
// a finger's stroke into a pinch, but doesn't interrupt a pen or a mouse.
pub fn Pointers.put_down(edit self, pointer: Int, is_finger: Bool) -> Bool {
  if is_finger { @fingers.add(pointer) }
  if is_finger and @fingers.size > 1 {
    if @fingers.any(finger => @is_drawing(finger)) { @activity = :pinching }
    return false
  }

  @activity is :idle or @is_drawing(pointer)
}

pub fn Pointers.begin(edit self, pointer: Int, stroke: Stroke) {
  @activity = :drawing(pointer, stroke)
}

pub fn Pointers.extend_stroke(edit self, to: Point) {
  if edit @activity is :drawing(_, stroke) { stroke.reach(to) }
}

pub fn Pointers.drop_stroke(edit self) {
  if @activity is :drawing(_, _) { @activity = :idle }
}

// Returns the stroke that this pointer was drawing.
pub fn Pointers.lift(edit self, pointer: Int) -> Stroke? {
  _ = @fingers.swap_remove(pointer)
  if @activity is :pinching and @fingers.is_empty() { @activity = :idle }
  if not @is_drawing(pointer) { return none }
  finished = @stroke()
  @activity = :idle
  finished
}
