// Works out which chips a movement of the pointer picks.
import ../rules/chart { Chip }
import ./layout { Layout, Place, cell_height, cell_width }

pub type Shape = loop_round | box | brush

pub data Point { x: Int, y: Int }

pub type Stroke { pub readonly shape: Shape, points: List<Point> }
  claim @points.size > 0

pub fn Stroke.new(shape: Shape, start: Point) -> Stroke { Stroke { shape, points: [start] } }

pub fn Stroke.reach(edit self, point: Point) {
  if point != @end() { @points.push(point) }
}

fn Stroke.end(self) -> Point { @points[@points.size - 1] }

// The chip that was clicked, if the pointer hardly moved. A finger always slips a little.
pub fn Stroke.clicked(self, layout: Layout) -> Chip? {
  start = @points[0]
  is_still = @points.all(point => (point.x - start.x).abs() <= 6 and (point.y - start.y).abs() <= 6)
  if is_still { layout.chip_at(start.x, start.y) } else { none }
}

pub fn Stroke.chips(self, layout: Layout) -> Set<Chip> {
  if @clicked(layout) is some(chip) { return Set.of([chip]) }
  match @shape {
    :loop_round => chips_where(layout, place => @encloses(place))
    :box => chips_where(layout, place => @box_touches(place))
    :brush => @chips_passed(layout)
  }
}

fn chips_where(layout: Layout, is_picked: fn(Place) -> Bool) -> Set<Chip> {
  Set.of(layout.places().filter(is_picked).map(place => place.chip))
}

// Counts how often the loop winds round the chip's middle, so going round twice leaves no hole. A
// loop that's left open is closed by a straight line.
fn Stroke.encloses(self, place: Place) -> Bool {
  var windings = 0, from = @end()
  for to in @points {
    side = (to.x - from.x) * (place.y - from.y) - (place.x - from.x) * (to.y - from.y)
    if from.y <= place.y < to.y and side > 0 { windings += 1 }
    if to.y <= place.y < from.y and side < 0 { windings -= 1 }
    from = to
  }

  windings != 0
}

fn Stroke.box_touches(self, place: Place) -> Bool {
  (a, b) = (@points[0], @end())
  spans(a.x, b.x, place.x, cell_width) and spans(a.y, b.y, place.y, cell_height)
}

fn spans(a: Int, b: Int, middle: Int, size: Int) -> Bool {
  min(a, b) < middle + size / 2 and max(a, b) >= middle - size / 2
}

// A quick hand is heard only every few chips, so the line between those points counts too.
fn Stroke.chips_passed(self, layout: Layout) -> Set<Chip> {
  var found = Set<Chip>(), from = @points[0]
  for to in @points {
    (across, down) = (to.x - from.x, to.y - from.y)
    steps = max(across.abs(), down.abs()) / 4 + 1
    for step in 1..=steps {
      found.add(
        layout.chip_at(from.x + across * step / steps, from.y + down * step / steps) else continue
      )
    }

    from = to
  }

  found
}

// An SVG path to show while the stroke is being drawn.
pub fn Stroke.path(self) -> Text {
  (a, b) = (@points[0], @end())
  match @shape {
    :loop_round => "M{@points.map(point => "{point.x} {point.y}").join("L")}Z"
    :box => "M{a.x} {a.y}H{b.x}V{b.y}H{a.x}Z"
    :brush => ""
  }
}
