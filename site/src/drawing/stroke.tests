import ../rules/fixtures { names }
import ./layout { column_x, row_y }

// Each corner is a column and a row, and is nudged off the middle of its cell.
fn picked(shape: Shape, corners: [(Int, Int)], layout: Layout = Layout { repeats: 4 }) -> Text {
  points = corners.map(((column, row)) => Point { x: column_x(column) + 5, y: row_y(row) + 5 })
  var stroke = Stroke(shape, points[0])
  for point in points { stroke.reach(point) }
  names(stroke.chips(layout))
}

const square = [(1, 3), (3, 3), (3, 5), (1, 5)]

expect picked(:loop_round, square) == "E3 E4 F3 F4"
expect picked(:loop_round, square.reversed()) == "E3 E4 F3 F4"

expect picked(:loop_round, [(1, 3), (3, 3), (3, 5), (1, 5), (1, 3), (3, 3), (3, 5), (1, 5)])
  == "E3 E4 F3 F4"

expect picked(:loop_round, [(1, 3), (9, 3)]) == ""
expect picked(:loop_round, [(1, 3)]) == "D2"
expect picked(:loop_round, [(38, 4), (41, 4), (41, 5), (38, 5)]) == "F1 F2 F40"
expect picked(:loop_round, square, layout: Layout { first_hue: 37 }) == "E1 E40 F1 F40"
expect picked(:box, [(2, 5), (9, 9), (1, 4)]) == "E2 E3 F2 F3"
expect picked(:box, [(0, 0), (-2, 1)]) == "B1 A0 B0"
expect picked(:brush, [(1, 3), (4, 3), (4, 4)]) == "D2 D3 D4 D5 E5"
expect picked(:brush, [(1, 0)]) == ""
