import ../rules/fixtures { chip, chips }

test "every chip is found where it's drawn" (first_hue: Hue, has_repeats: Bool) {
  layout = Layout { first_hue, repeats: if has_repeats { 4 } else { 0 } }
  expect Set.of(layout.places().map(place => place.chip)).size == 330
  for place in layout.places() {
    expect layout.chip_at(place.x - 12, place.y - 16) == place.chip
    expect layout.chip_at(place.x + 11, place.y + 15) == place.chip
  }
}

test "there are no chips in the margins" {
  expect Layout {}.chip_at(column_x(-1) + 11, row_y(5)) is none
  expect Layout {}.chip_at(column_x(40), row_y(5)) is none
  expect Layout {}.chip_at(column_x(3), row_y(0)) is none
  expect Layout { repeats: 4 }.chip_at(column_x(40), row_y(5)) == chip("F1")
}

expect cut_opposite(chips("F39 F40 F1 F2")) == 20
expect cut_opposite(chips("F20 F21")) == 0
expect cut_opposite(chips("A0")) == 0
