// Moves round the chart by the keyboard.
import ../rules/chart { Chip, colored_at, gray_at, hue_of, row_of, step }
import ./layout { Layout }

// Where a key takes the cursor, or none if it isn't one that moves it. Left and Right go round and
// round the hues, so the grays have a key of their own.
pub fn move_cursor(layout: Layout, from: Chip?, key: Str) -> Chip? {
  (right, down) = match key {
    "ArrowLeft" => (-1, 0)
    "ArrowRight" => (1, 0)
    "ArrowUp" => (0, -1)
    "ArrowDown" => (0, 1)
    "Home" => return gray_at(from.map(chip => row_of(chip)) else 5)
    else => return none
  }

  chip = from else return colored_at(layout.first_hue, 5)
  if hue_of(chip) is none and right == 1 {
    return colored_at(layout.first_hue, Int(row_of(chip)).clamp(1, 8))
  }

  step(chip, right, down) else chip
}
