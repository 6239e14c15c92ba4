// The map of all of a community's words at once.
import ../rules/agreement { Territory }
import ../rules/chart { all_chips }
import ../rules/study { Survey }
import ./borders { word_border }
import ./labels { Outlined, add_labels }
import ./layout { Layout }
import ./paint { shade_of }
import ./picture { Picture, speck }

// Each word's core has a border and a label. A chip that's only in a disputed edge is drawn small.
pub fn atlas_map(layout: Layout, survey: Survey, territories: [Territory]) -> Picture {
  unseen = Set.of(all_chips().filter(chip => not survey.speakers.any((_, it) => it.ever_saw(chip))))
  var picture = Picture(layout, unseen, chip => {
    if territories.any(it => it.standing(chip) == :core) { return 0.92 }
    if territories.any(it => it.votes(chip).yes > 0) { 0.45 } else { speck }
  })

  var outlined = List<Outlined>()
  for territory in territories {
    color = shade_of(territory.focus(survey) else continue)
    picture.lines.append(word_border(layout, territory, color))
    outlined.push(Outlined { label: territory.word.label, color, chips: territory.heart() })
  }

  add_labels(edit picture, outlined)
  picture
}
