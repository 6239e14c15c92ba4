// Generates the chips' colors. Hues and lightnesses are evenly spaced in Oklab, and each chip is as
// vivid as an ordinary screen can show, up to a limit that keeps neighbors looking related.
import colors { Color }
import math { tau }
import ../rules/chart { Chip, all_chips, hue_count, hue_of, row_of }

const lightnesses = [0.99, 0.92, 0.84, 0.76, 0.67, 0.58, 0.49, 0.40, 0.31, 0.17]
const most_chroma = 0.21

// The chart begins in the middle of the reds, as the Munsell chart of field linguistics does.
const first_angle = tau * 18.0 / 360.0

const chip_colors: List<Color> = all_chips().map(chip => generate(chip))

pub const ink = colors.rgb(32, 30, 28)
pub const white = colors.rgb(255, 255, 255)

// For what's laid over a speaker's map. It's more vivid than any chip.
pub const highlight = colors.rgb(230, 0, 190)

// Colors are judged against their surround, so the chart has this neutral one in every theme.
pub const board = colors.rgb(233, 233, 233)

fn generate(chip: Chip) -> Color {
  lightness = lightnesses[row_of(chip)]
  hue = hue_of(chip) else return colors.oklab(lightness, 0.0, 0.0)
  angle = first_angle + tau * F64(hue) / F64(hue_count)
  var chroma = most_chroma
  loop {
    (a, b) = (chroma * angle.cos(), chroma * angle.sin())
    color = colors.oklab(lightness, a, b)

    // A color that the screen can't show is clamped, and so comes back as a different one.
    (got_lightness, got_a, got_b) = color.to_oklab()
    if (got_lightness - lightness).abs() + (got_a - a).abs() + (got_b - b).abs() < 0.006 {
      return color
    }

    chroma -= 0.002
  }
}

pub fn color_of(chip: Chip) -> Color { chip_colors[chip] }

// A shade of the chip's color that's dark enough for a line or for text on white.
pub fn shade_of(chip: Chip) -> Color {
  (lightness, a, b) = color_of(chip).to_oklab()
  colors.oklab(min(0.7 * lightness, 0.5), 0.7 * a, 0.7 * b)
}

// As in "#1a2b3c". Some programs that open SVG files don't take the eight digits of a Color's text.
pub fn hex(color: Color) -> Text { "#{Int(color.rgba >> 8).hex(6)}" }

expect Set.of(chip_colors.map(color => color.rgba)).size == 330
expect hex(colors.rgb(0, 10, 255)) == "#000aff"
