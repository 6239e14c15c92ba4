// Helpers that let tests name chips as the chart does.
import ./chart { Chip, all_chips, chip_name }

pub fn chip(name: Str) -> Chip {
  all_chips().first_where(it => chip_name(it) == name) else panic("no chip has that name")
}

// Takes names with spaces between them, such as "F40 F1".
pub fn chips(names: Str) -> Set<Chip> { Set.of(names.words().list().map(name => chip(name))) }

pub fn names(found: Set<Chip>) -> Text { found.keys().sorted().map(it => chip_name(it)).join(" ") }
