// A sheet that's filled from the top down, and grows to fit.
import ../drawing/layout { chart_height }
import ../drawing/picture { Picture, Tile }
import ../drawing/typesetting { Font }
import ../rules/chart { Chip }

const margin = 40
const inner_width = 1034
const gap = 20
pub const paper_width = inner_width + 2 * margin

pub table Lettering | size: Int | family: Literal              | weight: Int | color: Literal {
  title             | 44        | "Charis SIL, Georgia, serif" | 700         | "#201e1c"
  heading           | 21        | "Charis SIL, Georgia, serif" | 700         | "#201e1c"
  body              | 16        | "Arial, sans-serif"          | 400         | "#201e1c"
  note              | 13        | "Arial, sans-serif"          | 400         | "#5d5d5d"
}

pub type Mark =
  | text(words: Text, x: Int, y: Int, style: Lettering)
  | map(picture: Picture, x: Int, y: Int, width: Int)
  | chip(Tile)

pub type Paper { pub readonly marks: List<Mark> = [], y: Int = margin }

// A small map, with its name and a line about it.
pub data Inset { picture: Picture, name: Text, caption: Text }

pub fn Paper.new() -> Paper { Paper {} }

pub fn height_at(width: Int, picture: Picture) -> Int {
  chart_height * width / picture.layout.width()
}

fn Paper.write_at(edit self, words: Str, style: Lettering, x: Int, width: Int) {
  font = Font { size: style.size, is_bold: style.weight > 400 }
  for line in font.wrap(words, width) {
    @marks.push(:text(line, x, @y + style.size, style))
    @y += style.size * 7 / 5
  }
}

pub fn Paper.write(edit self, words: Str, style: Lettering) {
  @write_at(words, style, margin, inner_width)
}

pub fn Paper.heading(edit self, words: Str) {
  @y += gap
  @write(words, :heading)
  @y += 4
}

pub fn Paper.footnote(edit self, words: Str) {
  @y += gap
  @write(words, :note)
}

pub fn Paper.map(edit self, picture: Picture) {
  @marks.push(:map(picture, margin, @y + 12, inner_width))
  @y += height_at(inner_width, picture) + gap
}

pub fn Paper.chip(edit self, chip: Chip, words: Str) {
  @marks.push(:chip(Tile { chip, x: margin, y: @y - 2, width: 44, height: 26 }))
  @write_at(words, :body, margin + 58, inner_width - 58)
  @y += 10
}

pub fn Paper.insets(edit self, insets: [Inset], columns: Int) {
  width = (inner_width - gap * (columns - 1)) / columns
  for row in insets.chunks(columns) {
    top = copy @y
    var bottom = top
    for column, inset in row {
      x = margin + column * (width + gap)
      @marks.push(:map(inset.picture, x, top, width))
      @y = top + height_at(width, inset.picture) + 4
      @write_at(inset.name, :body, x, width)
      @write_at(inset.caption, :note, x, width)
      bottom = max(bottom, @y)
    }

    @y = bottom + 12
  }
}

pub fn Paper.height(self) -> Int { @y + margin }
