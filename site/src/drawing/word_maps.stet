// The maps of one word.
import colors { Color }
import ../rules/agreement { Territory, best_examples, stars, users }
import ../rules/chart { Chip }
import ../rules/lexicon { Word }
import ../rules/speaker { Answer, Speaker, SpellingId }
import ../rules/study { SpeakerId, Survey }
import ./layout { Layout, cell_height, cell_width }
import ./outline { outline }
import ./paint { highlight, ink, shade_of, white }
import ./picture { Line, Picture, Tile, speck }

fn add_border(edit picture: Picture, chips: Set<Chip>, unseen: Set<Chip>) {
  border = outline(picture.layout, chips, unseen, 0)
  picture.lines.push(Line { path: border.sure, color: white, width: 6 })
  picture.lines.push(Line { path: border.sure, color: ink, width: 3 })
  picture.lines.push(Line { path: border.unsure, color: ink, width: 3, is_dotted: true })
}

// The chart that a speaker points at, on which every chip is large enough to judge.
pub fn recording_map(layout: Layout, speaker: Speaker, spelling: SpellingId) -> Picture {
  (chips, unseen) = (speaker.territory([spelling]), speaker.unseen_for([spelling]))
  var picture = Picture(layout, unseen, chip => if chips.has(chip) { 1.0 } else { 0.76 })
  add_border(edit picture, chips, unseen)
  if speaker.best(spelling) is some(best) { picture.add_star(best, 2) }
  picture
}

// One speaker's territory, to be drawn small beside the others'.
pub fn speaker_map(layout: Layout, speaker: Speaker, word: Word) -> Picture {
  small_map(
    layout,
    speaker.territory(word.spellings),
    speaker.unseen_for(word.spellings),
    best_examples(speaker, word),
  )
}

// To lay over a speaker's map. It runs outside their own border, so that one they share shows both.
pub fn core_border(layout: Layout, territory: Territory) -> List<Line> {
  core = territory.chips(:core)
  if core.is_empty() { return [] }
  border = outline(layout, core, territory.chips(:unseen), -6)
  [
    Line { path: border.sure, color: white, width: 9 },
    Line { path: border.sure, color: highlight, width: 5 },
    Line { path: border.unsure, color: highlight, width: 4, is_dotted: true },
  ]
}

// Each of the `marked` chips has a frame, whether or not it's in the answer.
pub fn answer_map(layout: Layout, answer: Answer, marked: Set<Chip>) -> Picture {
  var picture = small_map(
    layout,
    answer.chips,
    answer.unshown(),
    answer.chips.filter(chip => answer.best == chip),
  )

  var path = ""
  for place in layout.places() {
    if not marked.has(place.chip) { continue }
    (left, top) = (place.x - cell_width / 2, place.y - cell_height / 2)
    path.add("M{left} {top}h{cell_width}v{cell_height}h-{cell_width}Z")
  }

  // The border is drawn again on top, since nothing else shows that a pale chip was given.
  border = picture.lines.filter(line => line.color == ink)
  picture.lines.push(Line { path, color: white, width: 9 })
  picture.lines.push(Line { path, color: highlight, width: 5 })
  picture.lines.append(border)
  picture
}

fn small_map(layout: Layout, chips: Set<Chip>, unseen: Set<Chip>, starred: Set<Chip>) -> Picture {
  var picture = Picture(layout, unseen, chip => if chips.has(chip) { 1.0 } else { 0.0 })
  add_border(edit picture, chips, unseen)
  for best in starred { picture.add_star(best, 5) }
  picture
}

// The core has a border. A disputed chip's size follows the share of speakers who include it, and
// a chip that only one speaker was asked about is round.
pub fn agreement_map(layout: Layout, survey: Survey, territory: Territory) -> Picture {
  var picture = Picture(layout, territory.chips(:unseen), chip => {
    votes = territory.votes(chip)
    match territory.standing(chip) {
      :core => 1.0
      :disputed => 0.28 + 0.62 * F64(votes.yes) / F64(votes.asked())
      :lone => 0.75
      :outside | :unseen => speck
    }
  })

  for edit tile in picture.tiles {
    if territory.standing(tile.chip) == :lone {
      tile = Tile {
        ..tile,
        y: tile.y + (tile.height - tile.width) / 2,
        height: tile.width,
        corner: tile.width / 2,
      }
    }
  }

  add_border(edit picture, territory.chips(:core), territory.chips(:unseen))
  for chip, speakers in stars(survey, territory.word) { picture.add_star(chip, speakers) }
  picture
}

// Lays a second word's core over a map. It's inset, so that a border they share shows them both.
pub fn add_neighbor(edit picture: Picture, survey: Survey, neighbor: Territory) {
  color = shade_of(neighbor.focus(survey) else return)
  path = outline(picture.layout, neighbor.heart(), Set(), 5).sure
  picture.lines.push(Line { path, color: white, width: 7 })
  picture.lines.push(Line { path, color, width: 4, is_dotted: neighbor.chips(:core).is_empty() })
}

// Each speaker's hue is a golden angle on from the last, so that no two are the same.
pub fn pen_of(id: SpeakerId) -> Color {
  angle = 2.39996 * F64(Int(id))
  colors.oklab(0.5, 0.14 * angle.cos(), 0.14 * angle.sin())
}

// Every speaker's border at once, like contours. The `lifted` speaker's chips and border stand out.
pub fn borders_map(
  layout: Layout,
  survey: Survey,
  territory: Territory,
  lifted: SpeakerId?,
) -> Picture {
  spellings = territory.word.spellings
  raised = if lifted is some(id) and survey.speakers.get(id) is some(speaker) {
    speaker.territory(spellings)
  } else {
    Set<Chip>()
  }

  var picture = Picture(layout, territory.chips(:unseen), chip => {
    if raised.has(chip) { 0.92 } else if territory.votes(chip).yes > 0 { 0.3 } else { speck }
  })

  for at, id in users(survey, territory.word) {
    speaker = survey.speakers.get(id) else panic("a user is a speaker")
    border =
      outline(layout, speaker.territory(spellings), speaker.unseen_for(spellings), 2 * (at % 8) - 6)
    width = if lifted is none { 2 } else if lifted == id { 4 } else { 1 }
    picture.lines.push(Line { path: border.sure, color: pen_of(id), width })
    picture.lines.push(Line { path: border.unsure, color: pen_of(id), width, is_dotted: true })
  }

  picture
}
