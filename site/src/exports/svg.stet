// Writes a sheet as SVG that needs no style sheet, so that any program can open it.
import markup
import ../drawing/layout { chart_height }
import ../drawing/paint { board, color_of, hex }
import ../drawing/picture { Label, Line, Picture, Tile, label_size }
import ./paper { Lettering, Mark, Paper, height_at, paper_width }

fn text(words: Str, x: Int, y: Int, style: Lettering) -> Html {
  """
    <text x="{x}" y="{y}" font-size="{style.size}" font-family="{style.family}" font-weight="{style.weight}" fill="{style.color}">{words}</text>
    """
}

fn tile(it: Tile) -> Html {
  """
    <rect x="{it.x}" y="{it.y}" width="{it.width}" height="{it.height}" rx="{it.corner}" fill="{hex(color_of(it.chip))}"/>
    """
}

fn line(it: Line) -> Html {
  dashes = if it.is_dotted { "0.1 6" } else { "none" }
  """
    <path d="{it.path}" fill="none" stroke="{hex(it.color)}" stroke-width="{it.width}" stroke-linecap="round" stroke-dasharray="{dashes}"/>
    """
}

fn star(path: Str) -> Html {
  """
    <path d="{path}" fill="#fff" stroke="#201e1c" stroke-width="1.5" stroke-linejoin="round"/>
    """
}

// The letters' white edge is a text of its own, since not every program knows paint-order.
fn label(it: Label) -> Html {
  """
    <g font-size="{label_size}" font-family="{Lettering.heading.family}" font-weight="700" text-anchor="middle">
    <text x="{it.x}" y="{it.baseline()}" fill="#fff" stroke="#fff" stroke-width="4" stroke-linejoin="round" aria-hidden="true">{it.text}</text>
    <text x="{it.x}" y="{it.baseline()}" fill="{hex(it.color)}">{it.text}</text>
    </g>
    """
}

// Draws a picture with its top left corner at x, y. A reduced one has no room for its ticks.
fn chart(picture: Picture, x: Int, y: Int, width: Int) -> Html {
  var ticks = List<Html>()
  if width >= picture.layout.width() {
    for tick in picture.ticks() {
      ticks.push("<text x=\"{tick.x}\" y=\"{tick.y}\">{tick.text}</text>")
    }
  }

  """
    <svg x="{x}" y="{y}" width="{width}" height="{height_at(width, picture)}" viewBox="0 0 {picture.layout.width()} {chart_height}">
    <rect width="{picture.layout.width()}" height="{chart_height}" rx="10" fill="{hex(board)}"/>
    <g font-size="11" font-family="{Lettering.note.family}" text-anchor="middle" fill="#5d5d5d">{ticks}</g>
    {picture.tiles.map(it => tile(it))}
    <path d="{picture.hatching}" stroke="#9a9a9a" stroke-width="1.5"/>
    {picture.lines.map(it => line(it))}
    {picture.stars.map(it => star(it.path))}
    {picture.labels.map(it => label(it))}
    </svg>
    """
}

fn mark(it: Mark) -> Html {
  match it {
    :text(words, x, y, style) => text(words, x, y, style)
    :map(picture, x, y, width) => chart(picture, x, y, width)
    :chip(swatch) => tile(swatch)
  }
}

pub fn to_svg(paper: Paper) -> Html {
  """
    <svg xmlns="http://www.w3.org/2000/svg" width="{paper_width}" height="{paper.height()}" viewBox="0 0 {paper_width} {paper.height()}">
    <rect width="{paper_width}" height="{paper.height()}" fill="#fff"/>
    {paper.marks.map(it => mark(it))}
    </svg>
    """
}

// Several sheets in one file, which prints them a page each.
pub fn booklet(title: Str, sheets: [Paper]) -> Html {
  pages = sheets.map(paper => to_svg(paper))
  """
    <!doctype html><html lang="en"><meta charset="utf-8"><title>{title}</title>
    <style>body > svg \{ display: block; margin: auto; max-width: 100%; height: auto; break-after: page }
    @media print \{ body \{ margin: 0 } body > svg \{ max-height: 99vh } }</style>
    <body>{pages}</body></html>
    """
}
