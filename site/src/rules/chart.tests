import ./fixtures { chip, names }

expect [0, 39, 40, 319, 320, 329].map(it => chip_name(it)) == ["B1", "B40", "C1", "I40", "A0", "J0"]
expect Set.of(all_chips().map(it => chip_name(it))).size == 330

test "the first hue is next to the last" {
  expect names(Set.of(neighbors(chip("F1")))) == "E1 F2 F40 G1"
  expect names(Set.of(neighbors(chip("F40")))) == "E40 F1 F39 G40"
}

test "lightness doesn't wrap, and grays touch only grays" {
  expect names(Set.of(neighbors(chip("B1")))) == "B2 B40 C1"
  expect names(Set.of(neighbors(chip("I40")))) == "H40 I1 I39"
  expect names(Set.of(neighbors(chip("A0")))) == "B0"
  expect names(Set.of(neighbors(chip("F0")))) == "E0 G0"
}
