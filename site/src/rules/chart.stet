// The chart of color chips: 40 hues round a circle at 8 lightnesses, and a strip of 10 grays.
// Its rows and chip names follow the World Color Survey's, with A for white and J for black.

pub const hue_count = 40
pub const row_count = 10
pub const chip_count = 330

// The colored chips are numbered first, a row at a time, and then the grays from white to black.
const first_gray = 320

pub type Chip = Int where 0 <= it < chip_count
pub type Hue = Int where 0 <= it < hue_count
pub type Row = Int where 0 <= it < row_count

pub fn all_chips() -> List<Chip> {
  claim result.size == chip_count
  claim every chip in 0..chip_count { result[chip] == chip }

  var chips = List<Chip>()
  for chip in 0..chip_count { chips.push(chip) }
  chips
}

// A gray has no hue.
pub fn hue_of(chip: Chip) -> Hue? {
  if chip < first_gray { chip % hue_count } else { none }
}

pub fn row_of(chip: Chip) -> Row {
  if chip < first_gray { chip / hue_count + 1 } else { chip - first_gray }
}

// Any whole number is a hue, since the axis wraps. The top and bottom rows have only their grays.
pub fn colored_at(hue: Int, row: Int) -> Chip? {
  claim (result is none) == (row < 1 or row > 8)
  claim if result is some(chip) {
    hue_of(chip) == hue.floor_mod(hue_count) and row_of(chip) == row
  }

  if 1 <= row <= 8 { (row - 1) * hue_count + hue.floor_mod(hue_count) } else { none }
}

pub fn gray_at(row: Int) -> Chip? {
  claim (result is none) == (row < 0 or row >= row_count)
  claim if result is some(chip) { hue_of(chip) is none and row_of(chip) == row }

  if 0 <= row < row_count { first_gray + row } else { none }
}

// The chip that's so many places to the right and down. Grays have nothing beside them.
pub fn step(chip: Chip, right: Int, down: Int) -> Chip? {
  require -1 <= right <= 1 and -1 <= down <= 1

  if hue_of(chip) is some(hue) { return colored_at(hue + right, row_of(chip) + down) }
  if right == 0 { gray_at(row_of(chip) + down) } else { none }
}

// Two chips touch if they share a side, when the chart is rolled into a tube.
pub spec fn touches(a: Chip, b: Chip) -> Bool {
  opaque

  if hue_of(a) == hue_of(b) { return (row_of(a) - row_of(b)).abs() == 1 }
  hue_a = hue_of(a) else return false
  hue_b = hue_of(b) else return false
  row_of(a) == row_of(b) and (hue_a - hue_b).abs() is 1 | 39
}

// In every row, the last hue touches the first just as any other touches the next.
pub proof fn hues_wrap(hue: Hue, row: Row) {
  claim if colored_at(hue, row) is some(chip) {
    colored_at(if hue == 39 { 0 } else { hue + 1 }, row) is some(next) and touches(chip, next)
  }
}

pub fn neighbors(chip: Chip) -> List<Chip> {
  claim every other: Chip { result.has(other) == touches(chip, other) }

  var found = List<Chip>()
  if step(chip, -1, 0) is some(left) { found.push(left) }
  if step(chip, 1, 0) is some(right) { found.push(right) }
  if step(chip, 0, -1) is some(above) { found.push(above) }
  if step(chip, 0, 1) is some(below) { found.push(below) }
  found
}

pub fn row_letter(row: Row) -> Str { "ABCDEFGHIJ"[row..row + 1] }

// Hues are numbered from 1, and a gray's number is 0, as in "F1" and "A0".
pub fn chip_name(chip: Chip) -> Text {
  number = hue_of(chip).map(hue => hue + 1) else 0
  "{row_letter(row_of(chip))}{number}"
}
