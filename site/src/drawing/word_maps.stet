// The maps of one word.
import ../rules/chart { Chip }
import ../rules/speaker { Speaker, SpellingId }
import ./layout { Layout }
import ./outline { outline }
import ./paint { ink, white }
import ./picture { Line, Picture }

fn add_border(edit picture: Picture, chips: Set<Chip>, unseen: Set<Chip>) {
  border = outline(picture.layout, chips, unseen, 0)
  picture.lines.push(Line { path: border.sure, color: white, width: 6 })
  picture.lines.push(Line { path: border.sure, color: ink, width: 3 })
  picture.lines.push(Line { path: border.unsure, color: ink, width: 3, is_dotted: true })
}

// The chart that a speaker points at, on which every chip is large enough to judge.
pub fn recording_map(layout: Layout, speaker: Speaker, spelling: SpellingId) -> Picture {
  (chips, unseen) = (speaker.territory([spelling]), speaker.unseen())
  var picture = Picture(layout, unseen, chip => if chips.has(chip) { 1.0 } else { 0.76 })
  add_border(edit picture, chips, unseen)
  if speaker.best(spelling) is some(best) { picture.add_star(best, 2) }
  picture
}
