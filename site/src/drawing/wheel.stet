// A word's emblem, which is the chart rolled into a wheel, with the light chips on its rim. A
// region that the flat chart cuts in two is whole here.
import math { tau }
import ../rules/chart { Chip, hue_count, hue_of, row_of }

// An SVG path, in a square from -50 to 50. The grays are bands across the hub.
pub fn wheel_cell(chip: Chip) -> Text {
  row = F64(row_of(chip))
  hue = hue_of(chip) else return "M-5 {(2.2 * row - 11.0).to_fixed(1)}h10v2.2h-10Z"
  outer = 49.0 - 4.2 * (row - 1.0)
  inner = outer - 4.2
  "M{point(hue, outer)}L{point(hue + 1, outer)}L{point(hue + 1, inner)}L{point(hue, inner)}Z"
}

fn point(hue: Int, radius: F64) -> Text {
  angle = tau * F64(hue) / F64(hue_count)
  "{(radius * angle.sin()).to_fixed(1)} {(-radius * angle.cos()).to_fixed(1)}"
}
