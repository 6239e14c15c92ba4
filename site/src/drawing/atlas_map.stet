// The map of all of a community's words at once.
import ../rules/agreement { Territory }
import ../rules/chart { Chip, all_chips, hue_of }
import ../rules/study { Survey }
import ./layout { Layout, Place }
import ./outline { outline }
import ./paint { shade_of, white }
import ./picture { Label, Line, Picture, speck }

// Each word's core has a border and a label. A chip that's only in a disputed edge is drawn small.
pub fn atlas_map(layout: Layout, survey: Survey, territories: [Territory]) -> Picture {
  unseen = Set.of(all_chips().filter(chip => not survey.speakers.any((_, it) => it.ever_saw(chip))))
  var picture = Picture(layout, unseen, chip => {
    if territories.any(it => it.standing(chip) == :core) { return 0.92 }
    if territories.any(it => it.votes(chip).yes > 0) { 0.45 } else { speck }
  })

  cores = territories.map(it => it.heart())
  for at, territory in territories {
    color = shade_of(territory.focus(survey) else continue)
    path = outline(layout, cores[at], Set(), 2).sure
    picture.lines.push(Line { path, color: white, width: 6 })
    picture.lines.push(Line { path, color, width: 3, is_dotted: territory.chips(:core).is_empty() })
    place = label_place(layout, cores[at], cores, picture.labels) else continue
    text = territory.word.label
    margin = label_width(text) / 2 + 4
    x = max(margin, min(place.x, layout.width() - margin))
    picture.labels.push(Label { text, x, y: place.y, color })
  }

  picture
}

// This is an estimate, since an exported map may be opened with any font.
pub fn label_width(text: Str) -> Int { 10 * text.char_count() + 18 }

// A label goes deep inside its core, clear of earlier labels and of other cores if it can be.
fn label_place(layout: Layout, core: Set<Chip>, cores: [Set<Chip>], labels: [Label]) -> Place? {
  inside = layout.places().filter(place => core.has(place.chip))
  inside.min_by(place => {
    is_covered = labels.any(
      it => (it.y - place.y).abs() < 30 and (it.x - place.x).abs() < label_width(it.text) + 10
    )
    sharers = cores.count(other => other.has(place.chip))
    spread =
      inside.sum(other => min((other.x - place.x).pow(2) + (other.y - place.y).pow(2), 40_000))
    (is_covered, hue_of(place.chip) is none, sharers, spread)
  })
}
