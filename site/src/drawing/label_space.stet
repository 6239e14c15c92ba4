// The room that labels take on a map. However places are proposed, no two labels can overlap.
import ./layout { Place, chart_height }

pub data Rect { left: Int, top: Int, right: Int, bottom: Int }

pub fn Rect.middle_x(self) -> Int { (@left + @right) / 2 }

pub fn Rect.middle_y(self) -> Int { (@top + @bottom) / 2 }

pub fn Rect.covers(self, x: Int, y: Int) -> Bool { @left <= x < @right and @top <= y < @bottom }

// Where a label is, and the chip that its line goes to if it's off its own territory.
pub data Spot { rect: Rect, line_to: Place? = none }

spec fn are_apart(a: Rect, b: Rect) -> Bool {
  a.right <= b.left or b.right <= a.left or a.bottom <= b.top or b.bottom <= a.top
}

spec fn is_on_map(rect: Rect, width: Int) -> Bool {
  0 <= rect.left and rect.right <= width and 0 <= rect.top and rect.bottom <= chart_height
}

// Each spot is kept under its word's position in the list of words.
pub type LabelSpace { width: Int, pub readonly spots: Map<Int, Spot> = Map() }
  claim every _, spot in @spots { is_on_map(spot.rect, @width) }
  claim every word, spot in @spots {
    every other_word, other in @spots { word == other_word or are_apart(spot.rect, other.rect) }
  }

pub fn LabelSpace.new(width: Int) -> LabelSpace { LabelSpace { width } }

pub fn LabelSpace.has_room(self, rect: Rect) -> Bool {
  claim result
    == (is_on_map(rect, @width) and every _, spot in @spots { are_apart(rect, spot.rect) })

  if rect.left < 0 or rect.top < 0 or rect.right > @width or rect.bottom > chart_height {
    return false
  }

  not @spots.any((_, spot) => {
    taken = spot.rect
    rect.left < taken.right
      and taken.left < rect.right
      and rect.top < taken.bottom
      and taken.top < rect.bottom
  })
}

// Gives a word the first of these spots that has room, unless it already has one.
pub fn LabelSpace.place(edit self, word: Int, wanted: [Spot]) {
  claim every other, spot in old @spots { @spots.get(other) == spot }
  claim if not @spots.has(word) {
    every spot in wanted { not @has_room(spot.rect) }
  }

  if @spots.has(word) { return }
  @spots[word] = wanted.first_where(spot => @has_room(spot.rect)) else return
}
