import ./chart { Hue, colored_at, hue_of, row_of }
import ./fixtures { chips }

fn sizes(names: Str) -> List<Int> { regions(chips(names)).map(region => region.size).sorted() }

expect sizes("") == []
expect sizes("F39 F40 F1 F2") == [4]
expect sizes("F39 F1 F2") == [1, 2]
expect sizes("E40 F1") == [1, 1]
expect sizes("F0 F1") == [1, 1]
expect sizes("B1 I1") == [1, 1]

test "a gap that was never shown may not be a gap" {
  expect fewest_regions(chips("F1 F3 F9"), chips("F2 F20")) == 2
  expect fewest_regions(chips("F1 F3 F9"), chips("")) == 3
}

type NearEdge = Int where -3 <= it <= 3
type SomeRow = Int where 1 <= it <= 4

test "it makes no difference where the chart is cut" (
  places: List<(NearEdge, SomeRow)>,
  turn: Hue,
) {
  at_edge = Set.of(places.filter_map(((hue, row)) => colored_at(hue, row)))
  turned = Set.of(places.filter_map(((hue, row)) => colored_at(hue + turn, row)))
  found = regions(at_edge).map(region => region.size).sorted()
  expect found == regions(turned).map(region => region.size).sorted()
  expect found.sum() == at_edge.size
}
