// A map as plain shapes. The page and the exported files both draw from this, so they agree.
import colors { Color }
import math { tau }
import ../rules/chart { Chip, hue_count, row_count, row_letter }
import ./layout { Layout, cell_height, cell_width, column_x, row_y }
import ./paint { white }

pub data Tile { chip: Chip, x: Int, y: Int, width: Int, height: Int, corner: Int = 3 }
pub data Line { path: Text, color: Color, width: Int, is_dotted: Bool = false }
pub data Star { chip: Chip, path: Text }
pub data Label { text: Text, x: Int, y: Int, color: Color }

// Labels are placed for this size, and the page and the exported files both draw them at it.
pub const label_size = 18

// A label's `y` is the middle of its letters, and they stand on a line a third of their size lower.
pub fn Label.baseline(self) -> Int { @y + label_size / 3 }

// A white line to go under this one and set it off from the chips. It's `extra` wider, and solid.
pub fn Line.edge(self, extra: Int) -> Line {
  Line { path: @path, color: white, width: @width + extra }
}

pub fn Line.with_edge(self, extra: Int) -> List<Line> { [@edge(extra), self] }

// The middle of its cell, whatever its size. No other tile of the picture has the same.
pub fn Tile.middle(self) -> (Int, Int) { (@x + @width / 2, @y + @height / 2) }

pub data Picture {
  layout: Layout,
  tiles: List<Tile>,
  hatching: Text,  // A path with a slash through each chip that wasn't shown.
  lines: List<Line> = [],
  stars: List<Star> = [],
  labels: List<Label> = [],
  unlabeled: List<Text> = [],  // The words whose labels had no room, to be named below the map.
}

// The size of a chip that's outside what's mapped. It's still there, to find one's way by.
pub const speck = 0.16

// `scale` gives each chip's size from 0 to 1. A chip's color is never faded, since it's the data.
pub fn Picture.new(layout: Layout, unseen: Set<Chip>, scale: fn(Chip) -> F64) -> Picture {
  var tiles = List<Tile>(), hatching = ""
  for place in layout.places() {
    if unseen.has(place.chip) {
      hatching.add("M{place.x - 7} {place.y + 10}l14 -20")
      continue
    }

    size = scale(place.chip)
    if size == 0.0 { continue }
    half_width = (size * F64(cell_width / 2)).round().to_int_clamped(0, cell_width)
    half_height = (size * F64(cell_height / 2)).round().to_int_clamped(0, cell_height)
    (x, y) = (place.x - half_width, place.y - half_height)
    tiles.push(Tile { chip: place.chip, x, y, width: 2 * half_width, height: 2 * half_height })
  }

  Picture { layout, tiles, hatching }
}

// A star grows with the number of speakers who chose its chip.
pub fn Picture.add_star(edit self, chip: Chip, speakers: Int) {
  radius = 7.0 + 2.0 * F64(min(speakers, 5))
  for place in @layout.places() {
    if place.chip == chip {
      @stars.push(Star { chip, path: star_path(place.x, place.y, radius) })
    }
  }
}

fn star_path(x: Int, y: Int, radius: F64) -> Text {
  points = List.filled_by(10, index => {
    angle = tau * F64(index) / 10.0
    reach = if index % 2 == 0 { radius } else { 0.46 * radius }
    "{(F64(x) + reach * angle.sin()).to_fixed(1)} {(F64(y) - reach * angle.cos()).to_fixed(1)}"
  })

  "M{points.join("L")}Z"
}

pub data Tick { text: Text, x: Int, y: Int }

// The rows' letters and the hues' numbers.
pub fn Picture.ticks(self) -> List<Tick> {
  var found =
    List.filled_by(row_count, row => Tick { text: row_letter(row), x: 11, y: row_y(row) + 4 })
  for column in 0..@layout.columns() {
    number = (@layout.first_hue + column) % hue_count + 1
    found.push(Tick { text: "{number}", x: column_x(column), y: row_y(0) + 10 })
  }

  found
}
