// The maps of one word.
import ../rules/agreement { Territory, best_examples, stars }
import ../rules/chart { Chip }
import ../rules/lexicon { Word }
import ../rules/speaker { Speaker, SpellingId }
import ../rules/study { Survey }
import ./layout { Layout }
import ./outline { outline }
import ./paint { ink, white }
import ./picture { Line, Picture, Tile, speck }

fn add_border(edit picture: Picture, chips: Set<Chip>, unseen: Set<Chip>) {
  border = outline(picture.layout, chips, unseen, 0)
  picture.lines.push(Line { path: border.sure, color: white, width: 6 })
  picture.lines.push(Line { path: border.sure, color: ink, width: 3 })
  picture.lines.push(Line { path: border.unsure, color: ink, width: 3, is_dotted: true })
}

// The chart that a speaker points at, on which every chip is large enough to judge.
pub fn recording_map(layout: Layout, speaker: Speaker, spelling: SpellingId) -> Picture {
  (chips, unseen) = (speaker.territory([spelling]), speaker.unseen())
  var picture = Picture(layout, unseen, chip => if chips.has(chip) { 1.0 } else { 0.76 })
  add_border(edit picture, chips, unseen)
  if speaker.best(spelling) is some(best) { picture.add_star(best, 2) }
  picture
}

// One speaker's territory, to be drawn small beside the others'.
pub fn speaker_map(layout: Layout, speaker: Speaker, word: Word) -> Picture {
  (chips, unseen) = (speaker.territory(word.spellings), speaker.unseen())
  var picture = Picture(layout, unseen, chip => if chips.has(chip) { 1.0 } else { 0.0 })
  add_border(edit picture, chips, unseen)
  for best in best_examples(speaker, word) { picture.add_star(best, 5) }
  picture
}

// The core has a border. A disputed chip's size follows the share of speakers who include it, and
// a chip that only one speaker was asked about is round.
pub fn agreement_map(layout: Layout, survey: Survey, territory: Territory) -> Picture {
  var picture = Picture(layout, territory.chips(:unseen), chip => {
    votes = territory.votes(chip)
    match territory.standing(chip) {
      :core => 1.0
      :disputed => 0.28 + 0.62 * F64(votes.yes) / F64(votes.asked())
      :lone => 0.75
      :outside | :unseen => speck
    }
  })

  for edit tile in picture.tiles {
    if territory.standing(tile.chip) == :lone {
      tile = Tile {
        ..tile,
        y: tile.y + (tile.height - tile.width) / 2,
        height: tile.width,
        corner: tile.width / 2,
      }
    }
  }

  add_border(edit picture, territory.chips(:core), territory.chips(:unseen))
  for chip, speakers in stars(survey, territory.word) { picture.add_star(chip, speakers) }
  picture
}
