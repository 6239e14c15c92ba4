import ../rules/fixtures { chips }

fn side_counts(names: Str, unseen: Str = "") -> (Int, Int) {
  found = outline(Layout {}, chips(names), chips(unseen), 0)
  (found.sure.bytes.count(it => it == 'M'), found.unsure.bytes.count(it => it == 'M'))
}

test "a lone chip is ringed" {
  expect outline(Layout {}, chips("B1"), chips(""), 2).sure
    == "M71 40L77 40Q84 40 84 47M84 47L84 61Q84 68 77 68M77 68L71 68Q64 68 64 61M64 61L64 47Q64 40 71 40"
}

test "there's no border where a region crosses the chart's edge" {
  expect side_counts("F40 F1") == (6, 0)
  expect side_counts("F39 F1") == (8, 0)
}

test "a border with a chip that wasn't shown is unsure" {
  expect side_counts("F40", unseen: "F1 F5") == (3, 1)
}
