// Draws the border of a set of chips. It goes by which chips touch and not by where they're drawn,
// so a region that runs off one edge of the chart is left open there, and comes back at the other.
import ../rules/chart { Chip, step }
import ./layout { Layout, Place, cell_height, cell_width }

// Two SVG paths. The border is `unsure` where the chip beyond it wasn't shown.
pub data Outline { sure: Text = "", unsure: Text = "" }

data Direction { right: Int, down: Int }

const sides = [
  Direction { right: 0, down: -1 },
  Direction { right: 1, down: 0 },
  Direction { right: 0, down: 1 },
  Direction { right: -1, down: 0 },
]

fn Direction.clockwise(self) -> Direction { Direction { right: -@down, down: @right } }

fn Direction.opposite(self) -> Direction { Direction { right: -@right, down: -@down } }

// How far it is from the middle of a cell to its side.
fn Direction.reach(self) -> Int {
  if @right == 0 { cell_height / 2 } else { cell_width / 2 }
}

fn has_next(chips: Set<Chip>, chip: Chip, right: Int, down: Int) -> Bool {
  step(chip, right, down) is some(next) and chips.has(next)
}

// Which way the border turns at one end of a cell's side: 1 is outward, -1 inward, and 0 neither.
fn turn(chips: Set<Chip>, chip: Chip, side: Direction, end: Direction) -> Int {
  if not has_next(chips, chip, end.right, end.down) { return -1 }
  if has_next(chips, chip, end.right + side.right, end.down + side.down) { 1 } else { 0 }
}

// One side of one cell, with the rounded corner that follows it.
fn segment(chips: Set<Chip>, place: Place, side: Direction, inset: Int) -> Text {
  forward = side.clockwise()
  radius = min(7, cell_width / 2 - inset.abs())
  first_turn = turn(chips, place.chip, side, forward.opposite())
  last_turn = turn(chips, place.chip, side, forward)
  start = -forward.reach() - first_turn * inset + first_turn.abs() * radius
  corner = forward.reach() + last_turn * inset
  out = side.reach() - inset

  from = point(place, side, out, start)
  to = point(place, side, out, corner - last_turn.abs() * radius)
  if last_turn == 0 { return "M{from}L{to}" }
  "M{from}L{to}Q{point(place, side, out, corner)} {point(place, side, out + last_turn * radius, corner)}"
}

fn point(place: Place, side: Direction, out: Int, along: Int) -> Text {
  forward = side.clockwise()
  "{place.x + out * side.right + along * forward.right} {place.y + out * side.down + along * forward.down}"
}

// `inset` moves the border inward, so that several can run side by side.
pub fn outline(layout: Layout, chips: Set<Chip>, unseen: Set<Chip>, inset: Int) -> Outline {
  var found = Outline {}
  for place in layout.places() {
    if not chips.has(place.chip) { continue }
    for side in sides {
      if has_next(chips, place.chip, side.right, side.down) { continue }
      piece = segment(chips, place, side, inset)
      if has_next(unseen, place.chip, side.right, side.down) {
        found.unsure.add(piece)
      } else {
        found.sure.add(piece)
      }
    }
  }

  found
}
