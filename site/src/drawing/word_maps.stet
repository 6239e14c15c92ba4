// The maps of one word.
import colors { Color }
import ../rules/agreement { Territory, best_examples, stars, users }
import ../rules/chart { Chip }
import ../rules/lexicon { Word }
import ../rules/speaker { Answer, Speaker, SpellingId }
import ../rules/study { SpeakerId, Survey }
import ./borders { ink_border, word_border }
import ./layout { Layout, cell_height, cell_width }
import ./outline { outline }
import ./paint { highlight, shade_of }
import ./picture { Line, Picture, Tile, speck }

// The chart that a speaker points at, on which every chip is large enough to judge.
pub fn recording_map(layout: Layout, speaker: Speaker, spelling: SpellingId) -> Picture {
  (chips, unseen) = (speaker.territory([spelling]), speaker.unseen_for([spelling]))
  var picture = Picture(layout, unseen, chip => if chips.has(chip) { 1.0 } else { 0.76 })
  picture.lines = ink_border(layout, chips, unseen).lines()
  if speaker.best(spelling) is some(best) { picture.add_star(best, 2) }
  picture
}

// One speaker's territory, to be drawn small beside the others'.
pub fn speaker_map(layout: Layout, speaker: Speaker, word: Word) -> Picture {
  (chips, unseen) = (speaker.territory(word.spellings), speaker.unseen_for(word.spellings))
  var picture = small_map(layout, chips, unseen, best_examples(speaker, word))
  picture.lines = ink_border(layout, chips, unseen).lines()
  picture
}

// To lay over a speaker's map. It runs outside their own border, so that one they share shows both.
pub fn core_border(layout: Layout, territory: Territory) -> List<Line> {
  core = territory.chips(:core)
  if core.is_empty() { return [] }
  border = outline(layout, core, territory.chips(:unseen), -6)
  highlighted(border.sure)
    + [Line { path: border.unsure, color: highlight, width: 4, is_dotted: true }]
}

fn highlighted(path: Str) -> List<Line> { Line { path, color: highlight, width: 5 }.with_edge(4) }

// Each of the `marked` chips has a frame, whether or not it's in the answer.
pub fn answer_map(layout: Layout, answer: Answer, marked: Set<Chip>) -> Picture {
  (chips, unseen) = (answer.chips, answer.unshown())
  var picture = small_map(layout, chips, unseen, chips.filter(chip => answer.best == chip))
  var frames = ""
  for place in layout.places() {
    if not marked.has(place.chip) { continue }
    (left, top) = (place.x - cell_width / 2, place.y - cell_height / 2)
    frames.add("M{left} {top}h{cell_width}v{cell_height}h-{cell_width}Z")
  }

  // The border is drawn again on top, since nothing else shows that a pale chip was given.
  border = ink_border(layout, chips, unseen)
  picture.lines = border.lines() + highlighted(frames) + [border.solid, border.dotted]
  picture
}

fn small_map(layout: Layout, chips: Set<Chip>, unseen: Set<Chip>, starred: Set<Chip>) -> Picture {
  var picture = Picture(layout, unseen, chip => if chips.has(chip) { 1.0 } else { 0.0 })
  for best in starred { picture.add_star(best, 5) }
  picture
}

// The core has a border. A disputed chip's size follows the share of speakers who include it, and
// a chip that only one speaker was asked about is round.
pub fn agreement_map(layout: Layout, survey: Survey, territory: Territory) -> Picture {
  var picture = Picture(layout, territory.chips(:unseen), chip => {
    votes = territory.votes(chip)
    match territory.standing(chip) {
      :core => 1.0
      :disputed => 0.28 + 0.62 * F64(votes.yes) / F64(votes.asked())
      :lone => 0.75
      :outside | :unseen => speck
    }
  })

  for edit tile in picture.tiles {
    if territory.standing(tile.chip) == :lone {
      tile = Tile {
        ..tile,
        y: tile.y + (tile.height - tile.width) / 2,
        height: tile.width,
        corner: tile.width / 2,
      }
    }
  }

  picture.lines = ink_border(layout, territory.chips(:core), territory.chips(:unseen)).lines()
  for chip, speakers in stars(survey, territory.word) { picture.add_star(chip, speakers) }
  picture
}

// Lays a second word's core over a map. It's inset, so that a border they share shows them both.
pub fn add_neighbor(edit picture: Picture, survey: Survey, neighbor: Territory) {
  color = shade_of(neighbor.focus(survey) else return)
  picture.lines.append(word_border(picture.layout, neighbor, color, inset: 5, width: 4))
}

// Each speaker's hue is a golden angle on from the last, so that no two are the same.
pub fn pen_of(id: SpeakerId) -> Color {
  angle = 2.39996 * F64(Int(id))
  colors.oklab(0.5, 0.14 * angle.cos(), 0.14 * angle.sin())
}

// Every speaker's border at once, like contours. The `lifted` speaker's chips and border stand out.
pub fn borders_map(
  layout: Layout,
  survey: Survey,
  territory: Territory,
  lifted: SpeakerId?,
) -> Picture {
  spellings = territory.word.spellings
  raised = if lifted is some(id) and survey.speakers.get(id) is some(speaker) {
    speaker.territory(spellings)
  } else {
    Set<Chip>()
  }

  var picture = Picture(layout, territory.chips(:unseen), chip => {
    if raised.has(chip) { 0.92 } else if territory.votes(chip).yes > 0 { 0.3 } else { speck }
  })

  for at, id in users(survey, territory.word) {
    speaker = survey.speakers.get(id) else panic("a user is a speaker")
    border =
      outline(layout, speaker.territory(spellings), speaker.unseen_for(spellings), 2 * (at % 8) - 6)
    width = if lifted is none { 2 } else if lifted == id { 4 } else { 1 }
    picture.lines.push(Line { path: border.sure, color: pen_of(id), width })
    picture.lines.push(Line { path: border.unsure, color: pen_of(id), width, is_dotted: true })
  }

  picture
}
