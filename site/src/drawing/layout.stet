// Where each chip is drawn. The chart is a tube that may be cut at any hue and laid flat.
import ../rules/chart { Chip, Hue, colored_at, gray_at, hue_count, hue_of, row_count }

pub const cell_width = 24
pub const cell_height = 32
pub const chart_height = 332

const top = 6
const grays_left = 22
const hues_left = 62
const right_margin = 12

// `repeats` is how many of the first hues are drawn again after the last, to draw across the cut.
pub data Layout { first_hue: Hue = 0, repeats: Int = 0 }

// A chip and the middle of its cell. A repeated chip has two places.
pub data Place { chip: Chip, x: Int, y: Int }

pub fn column_x(column: Int) -> Int { hues_left + column * cell_width + cell_width / 2 }

pub fn row_y(row: Int) -> Int { top + row * cell_height + cell_height / 2 }

pub fn Layout.columns(self) -> Int { hue_count + @repeats }

pub fn Layout.width(self) -> Int { hues_left + @columns() * cell_width + right_margin }

pub fn Layout.places(self) -> List<Place> {
  var found = List<Place>()
  for row in 0..row_count {
    if gray_at(row) is some(chip) {
      found.push(Place { chip, x: grays_left + cell_width / 2, y: row_y(row) })
    }

    for column in 0..@columns() {
      chip = colored_at(@first_hue + column, row) else continue
      found.push(Place { chip, x: column_x(column), y: row_y(row) })
    }
  }

  found
}

pub fn Layout.chip_at(self, x: Int, y: Int) -> Chip? {
  row = (y - top).floor_div(cell_height)
  if grays_left <= x < grays_left + cell_width { return gray_at(row) }
  column = (x - hues_left).floor_div(cell_width)
  if 0 <= column < @columns() { colored_at(@first_hue + column, row) } else { none }
}

// The hue at which to cut the chart, so that these chips are as near its middle as they can be.
pub fn cut_opposite(chips: Set<Chip>) -> Hue {
  hues = chips.filter_map(chip => hue_of(chip))
  cuts = List.filled_by(hue_count, cut => cut)
  cuts.min_by(cut => hues.sum(hue => (2 * (hue - cut).floor_mod(hue_count) - 39).pow(2))) else 0
}
