import ../rules/agreement { usual_threshold }
import ../rules/chart { Hue, Row, chip_name, colored_at, gray_at }
import ../rules/fixtures { study_of }

type Span = Int where 0 <= it <= 7
type Letters = Int where 0 <= it <= 60

// A word's block of chips, which begins at a gray if it has no hue.
data Block { row: Row, hue: Hue?, rows: Span, hues: Span, letters: Letters, has_core: Bool }
type Blocks = List<Block> where it.size <= 40

fn Block.chips(self) -> List<Chip> {
  var found = List<Chip>()
  for row in @row..=@row + @rows {
    if @hue is some(first) {
      for hue in first..=first + @hues { found.push(colored_at(hue, row) else continue) }
    } else {
      found.push(gray_at(row) else continue)
    }
  }

  found
}

fn word_at(at: Int, block: Block) -> Text { "{at}{"mi".repeat(30).first_bytes(block.letters)}" }

fn map_of(blocks: [Block], layout: Layout) -> Picture {
  var lines: List<Text> = ["", ""]
  for at, block in blocks {
    answer = "{word_at(at, block)}: {block.chips().map(chip => chip_name(chip)).join(" ")};"
    lines[0].add(answer)
    if block.has_core { lines[1].add(answer) }
  }

  survey = study_of(lines).survey
  territories = survey.lexicon.words().map(word => Territory(survey, word, usual_threshold))
  atlas_map(layout, survey, territories)
}

// The left, right, top and bottom of a label's letters and their white edge, in a wide font.
fn edges(label: Label) -> (Int, Int, Int, Int) {
  half = Font { size: 18, is_bold: true }.widest(label.text) / 2 + 2
  (label.x - half, label.x + half, label.y - 13, label.y + 13)
}

fn expect_legible(blocks: [Block], layout: Layout) {
  picture = map_of(blocks, layout)
  for at, label in picture.labels {
    (left, right, top, bottom) = edges(label)
    expect 0 <= left and right <= layout.width() and 0 <= top and bottom <= chart_height
    for other in picture.labels[..at].map(it => edges(it)) {
      expect right <= other.0 or other.1 <= left or bottom <= other.2 or other.3 <= top
    }
  }

  words = List
    .filled_by(blocks.size, at => at)
    .filter(at => not blocks[at].chips().is_empty())
    .map(at => word_at(at, blocks[at]))
  expect picture.labels.map(it => it.text).sorted() == words.sorted()
}

test "whatever the words and the turn, each is named once, and no label is hidden or cut off" (
  blocks: Blocks,
  first_hue: Hue,
) {
  set_time_limit(120s)
  expect_legible(blocks, Layout { first_hue })
}
