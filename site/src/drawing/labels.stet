// Chooses where the words' labels go on the community's map.
import colors { Color }
import ../rules/chart { Chip, hue_of, row_count }
import ./label_space { LabelSpace, Rect, Spot }
import ./layout { Layout, Place, cell_width, chart_height, row_y }
import ./picture { Label, Line, Picture, label_size }
import ./typesetting { Font }

// A word that has a border on the map, and the chips inside that.
pub data Outlined { label: Text, color: Color, chips: Set<Chip> }

const label_font = Font { size: label_size, is_bold: true }

// One line's letters, with room for their accents and their white edge.
const label_height = label_size + 8

// The room that a label has on each side of its text, and then to the map's edge.
const label_gap = 4

// A place is deep in its territory if the rest of that is near. Chips beyond this distance, some 8
// hues, all count alike, so a part across the chart's edge doesn't pull the label toward it.
const far = 200

// A word that's waiting for its label to be placed.
data Request {
  word: Outlined,
  lines: List<Text>,
  width: Int,
  inside: List<Place>,   // Its territory, with the places that show best whose it is first.
  foreign: List<Place>,  // The rest of the other territories, where its label could mislead.
}

// A label takes several lines if it's wider than the map.
fn Request.new(layout: Layout, word: Outlined, words: [Outlined]) -> Request {
  lines = label_font.wrap(word.label, layout.width() - 4 * label_gap)
  width = (lines.map(text => label_font.widest(text)).max() else 0) + 2 * label_gap
  own = layout.places().filter(place => word.chips.has(place.chip))
  ranked = own.map(place => {
    sharers = words.count(other => other.chips.has(place.chip))
    spread =
      own.sum(other => min((other.x - place.x).pow(2) + (other.y - place.y).pow(2), far * far))
    (place, (hue_of(place.chip) is none, sharers, spread))
  })

  foreign = layout.places()
    .filter(place => not word.chips.has(place.chip) and words.any(it => it.chips.has(place.chip)))
  Request { word, lines, width, inside: ranked.sorted_by(it => it.1).map(it => it.0), foreign }
}

// Where a line from its label would end.
fn Request.anchor(self) -> Place { @inside.first() else panic("a border goes round some chips") }

// The label with its first line at this point, or moved in from the map's edges.
fn Request.rect_at(self, layout: Layout, x: Int, y: Int) -> Rect {
  height = @lines.size * label_height
  left = max(label_gap, min(x - @width / 2, layout.width() - label_gap - @width))
  top = max(0, min(y - label_height / 2, chart_height - height))
  Rect { left, top, right: left + @width, bottom: top + height }
}

fn count_under(rect: Rect, places: [Place]) -> Int { places.count(it => rect.covers(it.x, it.y)) }

// Every word that has room on its own territory is placed before any that must go nearby.
pub fn add_labels(edit picture: Picture, words: [Outlined]) {
  layout = copy picture.layout
  requests = words.map(word => Request(layout, word, words))
  anchors = requests.map(it => it.anchor())
  var space = LabelSpace(layout.width())
  for at, request in requests {
    space.place(at, spots_inside(layout, request, anchors[..at] + anchors[at + 1..]))
  }

  for at, request in requests {
    if space.spots.has(at) { continue }
    others = anchors[..at] + anchors[at + 1..]
    costs = spots_anywhere(layout, request)
      .filter(spot => space.has_room(spot.rect))
      .map(spot => (spot, cost(spot, request, others, space)))
    space.place(at, costs.sorted_by(it => it.1).map(it => it.0))
  }

  for at, request in requests {
    if space.spots.get(at) is some(spot) {
      draw(edit picture, request, spot)
    } else {
      picture.unlabeled.push(request.word.label)
    }
  }
}

// These don't spill onto another territory, or hide the end of a line that another word may need.
fn spots_inside(layout: Layout, request: Request, other_anchors: [Place]) -> List<Spot> {
  request.inside.filter_map(place => {
    rect = request.rect_at(layout, place.x, place.y)

    // Once it's moved far in from an edge, its letters may not reach the chip.
    if (rect.middle_x() - place.x).abs() > request.width / 4 { return none }
    if count_under(rect, request.foreign) + count_under(rect, other_anchors) > 0 { return none }
    Spot { rect }
  })
}

// A label needs a line unless its middle is on its territory, and that line has to show.
fn spots_anywhere(layout: Layout, request: Request) -> List<Spot> {
  anchor = request.anchor()
  var spots = List<Spot>()
  for row in 0..row_count {
    for x in anchor.x % cell_width..layout.width() by cell_width {
      rect = request.rect_at(layout, x, row_y(row))
      if layout.chip_at(rect.middle_x(), rect.middle_y()) is some(chip)
          and request.word.chips.has(chip) {
        spots.push(Spot { rect })
      } else if not rect.covers(anchor.x, anchor.y) {
        spots.push(Spot { rect, line_to: anchor })
      }
    }
  }

  spots
}

// A line leaves its label above or below the middle, since the letters may not reach the sides.
fn line_start(rect: Rect, to: Place) -> (Int, Int) {
  (rect.middle_x(), if to.y < rect.middle_y() { rect.top + 3 } else { rect.bottom - 3 })
}

fn is_crossed(rect: Rect, by_line_of: Spot) -> Bool {
  to = by_line_of.line_to else return false
  (x, y) = line_start(by_line_of.rect, to)
  if max(x, to.x) < rect.left or min(x, to.x) > rect.right { return false }
  if max(y, to.y) < rect.top or min(y, to.y) > rect.bottom { return false }

  // It misses if the rectangle's middle is farther to one side of it than any corner reaches.
  (across, down) = (to.x - x, to.y - y)
  offset = across * (rect.middle_y() - y) - down * (rect.middle_x() - x)
  2 * offset.abs() < across.abs() * (rect.bottom - rect.top) + down.abs() * (rect.right - rect.left)
}

// What each flaw of a spot costs, as the length of line that's worth drawing to avoid it.
//
// Spilling onto one chip of another territory misleads only a little, so it's worth about 3 hues.
const spill_cost = 80

// A hidden hue's number can still be counted from its neighbors', so that's worth about 4.
const hidden_hues_cost = 100

// A line that runs through letters, or whose end is covered, is hard to follow. That's worth 12.
const tangle_cost = 300

// How hard a spot makes the map to read, where each unit of its line's length counts as 1.
fn cost(spot: Spot, request: Request, other_anchors: [Place], space: LabelSpace) -> Int {
  rect = spot.rect
  crossings = space.spots.count((_, it) => is_crossed(it.rect, spot) or is_crossed(rect, it))
  tangles = count_under(rect, other_anchors) + crossings
  total = spill_cost * count_under(rect, request.foreign) + tangle_cost * tangles
  to = spot.line_to else return total
  (x, y) = line_start(rect, to)
  is_level = rect.top <= to.y < rect.bottom  // The line would run through its own letters.
  hides_hues = rect.top < row_y(0)
  length = (to.x - x).abs() + (to.y - y).abs()
  total + length + tangle_cost * Int(is_level) + hidden_hues_cost * Int(hides_hues)
}

fn draw(edit picture: Picture, request: Request, spot: Spot) {
  color = request.word.color
  for at, text in request.lines {
    y = spot.rect.top + at * label_height + label_height / 2
    picture.labels.push(Label { text, x: spot.rect.middle_x(), y, color })
  }

  to = spot.line_to else return
  (x, y) = line_start(spot.rect, to)
  line = Line { path: "M{x} {y}L{to.x} {to.y}", color, width: 2 }
  dot = Line { path: "M{to.x} {to.y}h0", color, width: 7 }

  // Both edges go underneath, so that neither parts the line from its dot.
  picture.lines.append([line.edge(2), dot.edge(3), line, dot])
}
