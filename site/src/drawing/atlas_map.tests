import ../rules/agreement { usual_threshold }
import ../rules/chart { Chip, Hue, Row, chip_name, colored_at, gray_at }
import ../rules/fixtures { chip, chips, study_of }
import ./layout { Place, chart_height }
import ./picture { Label }
import ./typesetting { Font }

type Span = Int where 0 <= it <= 7
type Letters = Int where 0 <= it <= 60

// A word's block of chips, which begins at a gray if it has no hue.
data Block { row: Row, hue: Hue?, rows: Span, hues: Span, letters: Letters, has_core: Bool }
type Blocks = List<Block> where it.size <= 40

fn Block.chips(self) -> List<Chip> {
  var found = List<Chip>()
  for row in @row..=@row + @rows {
    if @hue is some(first) {
      for hue in first..=first + @hues { found.push(colored_at(hue, row) else continue) }
    } else {
      found.push(gray_at(row) else continue)
    }
  }

  found
}

fn word_at(at: Int, block: Block) -> Text { "{at}{"mi".repeat(30).first_bytes(block.letters)}" }

fn map_for(first: Str, second: Str, layout: Layout) -> Picture {
  survey = study_of([first, second]).survey
  territories = survey.lexicon.words().map(word => Territory(survey, word, usual_threshold))
  atlas_map(layout, survey, territories)
}

fn map_of(blocks: [Block], layout: Layout) -> Picture {
  var first = "", second = ""
  for at, block in blocks {
    answer = "{word_at(at, block)}: {block.chips().map(it => chip_name(it)).join(" ")};"
    first.add(answer)
    if block.has_core { second.add(answer) }
  }

  map_for(first, second, layout)
}

// The left, right, top and bottom of a label's letters and their white edge, in a wide font.
fn edges(label: Label) -> (Int, Int, Int, Int) {
  half = Font { size: 18, is_bold: true }.widest(label.text) / 2 + 2
  (label.x - half, label.x + half, label.y - 13, label.y + 13)
}

// Whether the middle half of the label, which its letters fill in a usual font, is over this cell.
fn is_on(label: Label, place: Place) -> Bool {
  (left, right, _, _) = edges(label)
  (place.y - label.y).abs() <= 16 and (place.x - label.x).abs() <= max(12, (right - left) / 4 + 2)
}

fn has_line(picture: Picture, label: Label, place: Place) -> Bool {
  paths = [-10, 10].map(down => "M{label.x} {label.y + down}L{place.x} {place.y}")
  picture.lines.any(line => line.color == label.color and paths.has(line.path))
}

fn expect_legible(blocks: [Block], layout: Layout) {
  picture = map_of(blocks, layout)
  for at, label in picture.labels {
    (left, right, top, bottom) = edges(label)
    expect 0 <= left and right <= layout.width() and 0 <= top and bottom <= chart_height
    for other in picture.labels[..at].map(it => edges(it)) {
      expect right <= other.0 or other.1 <= left or bottom <= other.2 or other.3 <= top
    }
  }

  var words = List<Text>()
  for at, block in blocks {
    own = block.chips()
    if own.is_empty() { continue }
    words.push(word_at(at, block))
    label = picture.labels.first_where(it => it.text == word_at(at, block)) else continue
    expect layout.places().any(
      place => own.has(place.chip) and (is_on(label, place) or has_line(picture, label, place))
    )
  }

  expect (picture.labels.map(it => it.text) + picture.unlabeled).sorted() == words.sorted()

  // A few short words always have room.
  is_roomy = blocks.size <= 12 and blocks.all(it => it.letters <= 12)
  if is_roomy { expect picture.unlabeled.is_empty() }
}

test "whatever the words and the turn, each is named once, and no label is hidden or cut off" (
  blocks: Blocks,
  first_hue: Hue,
) {
  set_time_limit(120s)
  expect_legible(blocks, Layout { first_hue })
}

// The chips that a word's label is on, or has a line to.
fn pointed_at(picture: Picture, word: Str) -> List<Chip> {
  label = picture.labels.first_where(it => it.text == word) else return []
  picture.layout.places()
    .filter(place => is_on(label, place) or has_line(picture, label, place))
    .map(place => place.chip)
}

test "where two territories meet, each label points to a chip that's only its own" {
  line = each("ai: E16-G18; mamawamomawa: E18-G20", "mamawamomawa: E18-G20; ai: E16-G18")
  picture = map_for(line, line, Layout { first_hue: Hue(each(0..40)) })
  (short, long) = (pointed_at(picture, "ai"), pointed_at(picture, "mamawamomawa"))
  (only_short, only_long) = (chips("E16-G17"), chips("E19-G20"))
  expect short.any(it => only_short.has(it)) and not short.any(it => only_long.has(it))
  expect long.any(it => only_long.has(it)) and not long.any(it => only_short.has(it))
}

test "two words on one chip each have a line to it" {
  line = "pashe: A0; pashi: A0"
  expect ["pashe", "pashi"].all(
    word => pointed_at(map_for(line, line, Layout {}), word).has(chip("A0"))
  )
}

test "a label that has room is in the middle of its territory, with no line" {
  picture = map_for("kira: E16-G20", "kira: E16-G20", Layout {})
  expect pointed_at(picture, "kira") == [chip("F18")] and picture.lines.size == 2
}

test "a label that's taller than the map is left off, and the others stay" {
  long = "m".repeat(700)
  picture = map_for("{long}: F1; kira: F20", "", Layout {})
  expect picture.unlabeled == [long] and picture.labels.map(it => it.text) == ["kira"]
}
