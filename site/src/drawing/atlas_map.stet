// The map of all of a community's words at once.
import colors { Color }
import ../rules/agreement { Territory }
import ../rules/chart { Chip, all_chips, hue_of }
import ../rules/study { Survey }
import ./layout { Layout, Place, chart_height }
import ./outline { outline }
import ./paint { shade_of, white }
import ./picture { Label, Line, Picture, speck }
import ./typesetting { Font }

// Each word's core has a border and a label. A chip that's only in a disputed edge is drawn small.
pub fn atlas_map(layout: Layout, survey: Survey, territories: [Territory]) -> Picture {
  unseen = Set.of(all_chips().filter(chip => not survey.speakers.any((_, it) => it.ever_saw(chip))))
  var picture = Picture(layout, unseen, chip => {
    if territories.any(it => it.standing(chip) == :core) { return 0.92 }
    if territories.any(it => it.votes(chip).yes > 0) { 0.45 } else { speck }
  })

  cores = territories.map(it => it.heart())
  for at, territory in territories {
    color = shade_of(territory.focus(survey) else continue)
    path = outline(layout, cores[at], Set(), 2).sure
    picture.lines.push(Line { path, color: white, width: 6 })
    picture.lines.push(Line { path, color, width: 3, is_dotted: territory.chips(:core).is_empty() })
    place = label_place(layout, cores[at], cores, picture.labels) else continue
    add_label(edit picture, territory.word.label, place, color)
  }

  picture
}

const label_font = Font { size: 18, is_bold: true }
const label_height = 26

// The room that a label has on each side of its text, and then to the map's edge.
const label_gap = 4

fn label_width(text: Str) -> Int { label_font.widest(text) + 2 * label_gap }

// A label is moved in from the map's edges, and takes several lines if it's wider than the map.
fn add_label(edit picture: Picture, label: Str, place: Place, color: Color) {
  width = picture.layout.width()
  lines = label_font.wrap(label, width - 4 * label_gap)
  top = max(0, min(place.y - label_height / 2, chart_height - lines.size * label_height))
  for at, text in lines {
    margin = label_width(text) / 2 + label_gap
    x = max(margin, min(place.x, width - margin))
    picture.labels.push(Label { text, x, y: top + at * label_height + label_height / 2, color })
  }
}

// A label goes deep inside its core, clear of earlier labels and of other cores if it can be.
fn label_place(layout: Layout, core: Set<Chip>, cores: [Set<Chip>], labels: [Label]) -> Place? {
  inside = layout.places().filter(place => core.has(place.chip))
  inside.min_by(place => {
    is_covered = labels.any(
      it => (it.y - place.y).abs() < 30 and (it.x - place.x).abs() < label_width(it.text) + 10
    )
    sharers = cores.count(other => other.has(place.chip))
    spread =
      inside.sum(other => min((other.x - place.x).pow(2) + (other.y - place.y).pow(2), 40_000))
    (is_covered, hue_of(place.chip) is none, sharers, spread)
  })
}
