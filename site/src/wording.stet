// Sentences that both the page and the exported sheets use.
import ./rules/chart { Chip, chip_name }
import ./rules/regions { fewest_regions, regions }
import ./rules/relations { Verdict }

pub fn evidence(verdict: Verdict) -> Text {
  match verdict.speakers {
    0 => "No speaker gave both"
    1 => "Only one speaker gave both"
    else => "For {verdict.support} of the {verdict.speakers} speakers who gave both"
  }
}

// As in "12 chips in 1 region".
pub fn extent(chips: Set<Chip>, unseen: Set<Chip>) -> Text {
  if chips.is_empty() { return "No chips" }
  count = regions(chips).size
  text = "{chips.size.with_noun("chip", "chips")} in {count.with_noun("region", "regions")}"
  if fewest_regions(chips, unseen) < count {
    "{text}, which may join where chips weren't shown"
  } else {
    text
  }
}

pub fn best_example(best: Set<Chip>) -> Text {
  if best.is_empty() {
    "no best example"
  } else {
    "best example {best.map(chip => chip_name(chip)).join(" and ")}"
  }
}
