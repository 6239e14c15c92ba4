// Writes pictures and text as SVG that needs no style sheet, so that any program can open it.
import markup
import ../drawing/atlas_map { label_width }
import ../drawing/layout { chart_height }
import ../drawing/paint { board, color_of, hex }
import ../drawing/picture { Label, Line, Picture, Tile }

pub table Lettering | size: Int | family: Str                  | weight: Int | color: Str {
  title             | 44        | "Charis SIL, Georgia, serif" | 700         | "#201e1c"
  heading           | 21        | "Charis SIL, Georgia, serif" | 700         | "#201e1c"
  body              | 16        | "Arial, sans-serif"          | 400         | "#201e1c"
  note              | 13        | "Arial, sans-serif"          | 400         | "#5d5d5d"
}

pub fn text(words: Str, x: Int, y: Int, style: Lettering) -> Html {
  """
    <text x="{x}" y="{y}" font-size="{style.size}" font-family="{style.family}" font-weight="{style.weight}" fill="{style.color}">{words}</text>
    """
}

pub fn tile(it: Tile) -> Html {
  """
    <rect x="{it.x}" y="{it.y}" width="{it.width}" height="{it.height}" rx="{it.corner}" fill="{hex(color_of(it.chip))}"/>
    """
}

fn line(it: Line) -> Html {
  dashes = if it.is_dotted { "0.1 6" } else { "none" }
  """
    <path d="{it.path}" fill="none" stroke="{hex(it.color)}" stroke-width="{it.width}" stroke-linecap="round" stroke-dasharray="{dashes}"/>
    """
}

fn star(path: Str) -> Html {
  """
    <path d="{path}" fill="#fff" stroke="#201e1c" stroke-width="1.5" stroke-linejoin="round"/>
    """
}

fn label(it: Label) -> Html {
  (width, color) = (label_width(it.text), hex(it.color))
  """
    <rect x="{it.x - width / 2}" y="{it.y - 13}" width="{width}" height="26" rx="13" fill="#fff" stroke="{color}" stroke-width="1.5"/>
    <text x="{it.x}" y="{it.y + 6}" font-size="18" font-family="{Lettering.heading.family}" font-weight="700" text-anchor="middle" fill="{color}">{it.text}</text>
    """
}

pub fn height_at(width: Int, picture: Picture) -> Int {
  chart_height * width / picture.layout.width()
}

// Draws a picture with its top left corner at x, y. A reduced one has no room for its ticks.
pub fn chart(picture: Picture, x: Int, y: Int, width: Int) -> Html {
  var ticks = List<Html>()
  if width >= picture.layout.width() {
    for tick in picture.ticks() {
      ticks.push("<text x=\"{tick.x}\" y=\"{tick.y}\">{tick.text}</text>")
    }
  }

  """
    <svg x="{x}" y="{y}" width="{width}" height="{height_at(width, picture)}" viewBox="0 0 {picture.layout.width()} {chart_height}">
    <rect width="{picture.layout.width()}" height="{chart_height}" rx="10" fill="{hex(board)}"/>
    <g font-size="11" font-family="{Lettering.note.family}" text-anchor="middle" fill="#5d5d5d">{ticks}</g>
    {picture.tiles.map(it => tile(it))}
    <path d="{picture.hatching}" stroke="#9a9a9a" stroke-width="1.5"/>
    {picture.lines.map(it => line(it))}
    {picture.stars.map(it => star(it.path))}
    {picture.labels.map(it => label(it))}
    </svg>
    """
}
