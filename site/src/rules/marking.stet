// What each of the recording tools does to the chips that it picks.
import ./chart { Chip }
import ./speaker { Speaker, SpellingId }

pub table Tool | label: Str  | hint: Str {
  include      | "Include"   | "Draw round the chips that this word covers, or click one to add or remove it."
  erase        | "Erase"     | "Draw round chips to take them out of this word."
  star         | "Star"      | "Click the best example of this word."
  unseen       | "Not shown" | "Draw round chips that this speaker never saw. They won't count for or against any word."
  seen         | "Shown"     | "Draw round chips to mark them as shown to this speaker, for all of their words."
}

pub fn Tool.mark(self, edit speaker: Speaker, spelling: SpellingId, chips: Set<Chip>) {
  match self {
    :include => speaker.add(spelling, chips)
    :erase => speaker.erase(spelling, chips)
    :star => {}
    :unseen => speaker.mark_unseen(chips)
    :seen => speaker.mark_seen(chips)
  }
}

// A second click on a chip takes back the first.
pub fn Tool.click(self, edit speaker: Speaker, spelling: SpellingId, chip: Chip) {
  one = Set.of([chip])
  match self {
    :star => speaker.toggle_star(spelling, chip)
    :include if speaker.gave(spelling, chip) => speaker.erase(spelling, one)
    :unseen if not speaker.saw(chip) => speaker.mark_seen(one)
    else => @mark(edit speaker, spelling, one)
  }
}

// How many of these chips the tool has to pass over.
pub fn Tool.skipped(self, speaker: Speaker, chips: Set<Chip>) -> Int {
  match self {
    :include | :star => chips.count(chip => not speaker.saw(chip))
    :unseen => chips.count(chip => speaker.has_word_for(chip))
    :erase | :seen => 0
  }
}
