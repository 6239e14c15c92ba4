// What each of the recording tools does to the chips that it picks.
import ./agreement { stance }
import ./chart { Chip }
import ./speaker { Scope, Speaker, SpellingId, changes_only_chips, have_same_answers }

pub table Tool | label: Str  | hint: Str {
  include      | "Include"   | "Draw round the chips that this word covers, or click one to add or remove it."
  erase        | "Erase"     | "Draw round chips to take them out of this word."
  star         | "Star"      | "Click the best example of this word."
  unseen       | "Not shown" | "Draw round chips that this speaker wasn't shown, so that they don't count against a word."
  seen         | "Shown"     | "Draw round chips to mark them as shown to this speaker."
}

// These are the only tools that have a scope.
pub fn Tool.marks_shown(self) -> Bool { self is :unseen | :seen }

// A tool changes either one spelling's chips or what was shown, and never both.
pub spec fn keeps_the_rest(
  tool: Tool,
  spelling: SpellingId,
  before: Speaker,
  after: Speaker,
) -> Bool {
  match tool {
    :include | :erase | :star => changes_only_chips(spelling, before, after)
    :unseen | :seen => have_same_answers(after, before)
  }
}

// A star stays where it is, for as long as the word has its chip.
spec fn keeps_star(spelling: SpellingId, before: Speaker, after: Speaker) -> Bool {
  every chip: Chip {
    (after.best(spelling) == chip) == (before.best(spelling) == chip and after.gave(spelling, chip))
  }
}

// The chip is now shown, or isn't, for just the spellings that follow the one on screen.
spec fn sets_shown(
  is_shown: Bool,
  scope: Scope,
  spelling: SpellingId,
  chip: Chip,
  before: Speaker,
  after: Speaker,
) -> Bool {
  every other: SpellingId {
    after.saw(other, chip)
      == if before.follows(scope, spelling, other) { is_shown } else { before.saw(other, chip) }
  }
}

spec fn keeps_shown(chip: Chip, before: Speaker, after: Speaker) -> Bool {
  every spelling: SpellingId { after.saw(spelling, chip) == before.saw(spelling, chip) }
}

// What a stroke round these chips has to do.
pub spec fn is_stroke(
  tool: Tool,
  scope: Scope,
  spelling: SpellingId,
  chips: Set<Chip>,
  before: Speaker,
  after: Speaker,
) -> Bool {
  keeps_star(spelling, before, after) and every chip: Chip {
    (gave, saw) = (before.gave(spelling, chip), before.saw(spelling, chip))
    match tool {
      :include => after.gave(spelling, chip) == (gave or (chips.has(chip) and saw))
      :erase => after.gave(spelling, chip) == (gave and not chips.has(chip))
      :star => after.gave(spelling, chip) == gave
      :unseen if chips.has(chip) and not before.must_have_seen(scope, spelling, chip) =>
        sets_shown(false, scope, spelling, chip, before, after)
      :seen if chips.has(chip) => sets_shown(true, scope, spelling, chip, before, after)
      :unseen | :seen => keeps_shown(chip, before, after)
    }
  }
}

// What a click on this chip has to do.
pub spec fn is_click(
  tool: Tool,
  scope: Scope,
  spelling: SpellingId,
  chip: Chip,
  before: Speaker,
  after: Speaker,
) -> Bool {
  (gave, saw) = (before.gave(spelling, chip), before.saw(spelling, chip))
  is_chip_right = match tool {
    :include => after.gave(spelling, chip) == (saw and not gave)
    :erase => not after.gave(spelling, chip)
    :star => after.gave(spelling, chip) == saw
    :unseen if saw and before.must_have_seen(scope, spelling, chip) =>
      keeps_shown(chip, before, after)
    :unseen => sets_shown(not saw, scope, spelling, chip, before, after)
    :seen => sets_shown(true, scope, spelling, chip, before, after)
  }

  is_star_right = if tool == :star and saw {
    after.best(spelling) == if before.best(spelling) == chip { none } else { some(chip) }
  } else {
    keeps_star(spelling, before, after)
  }

  is_chip_right and is_star_right and every other: Chip {
    if other != chip {
      after.gave(spelling, other) == before.gave(spelling, other)
        and keeps_shown(other, before, after)
    }
  }
}

// The speaker's side on every chip is as it was, for each of the other spellings that they gave.
pub spec fn keeps_other_answers(spelling: SpellingId, before: Speaker, after: Speaker) -> Bool {
  every other: SpellingId {
    if other != spelling and before.knows(other) {
      every chip: Chip {
        stance(after, [other], chip) == stance(before, [other], chip)
      }
    }
  }
}

pub fn Tool.mark(
  self,
  edit speaker: Speaker,
  spelling: SpellingId,
  chips: Set<Chip>,
  scope: Scope,
) {
  claim is_stroke(self, scope, spelling, chips, old speaker, speaker)
  claim keeps_the_rest(self, spelling, old speaker, speaker)
  claim if scope == :this_word or self is :include | :erase | :star {
    keeps_other_answers(spelling, old speaker, speaker)
  }

  match self {
    :include => speaker.add(spelling, chips)
    :erase => speaker.erase(spelling, chips)
    :star => {}
    :unseen => speaker.mark_unseen(scope, spelling, chips)
    :seen => speaker.mark_seen(scope, spelling, chips)
  }
}

// The tool that a click amounts to, since a second click on a chip takes back the first.
pub fn Tool.when_clicked(self, speaker: Speaker, spelling: SpellingId, chip: Chip) -> Tool {
  match self {
    :include if speaker.gave(spelling, chip) => :erase
    :unseen if not speaker.saw(spelling, chip) => :seen
    else => self
  }
}

pub fn Tool.click(self, edit speaker: Speaker, spelling: SpellingId, chip: Chip, scope: Scope) {
  claim is_click(self, scope, spelling, chip, old speaker, speaker)
  claim keeps_the_rest(self, spelling, old speaker, speaker)
  claim if scope == :this_word or self is :include | :erase | :star {
    keeps_other_answers(spelling, old speaker, speaker)
  }

  match @when_clicked(speaker, spelling, chip) {
    :star => speaker.toggle_star(spelling, chip)
    tool => tool.mark(edit speaker, spelling, Set.of([chip]), scope)
  }
}

// How many of these chips the tool has to pass over.
pub fn Tool.skipped(
  self,
  speaker: Speaker,
  spelling: SpellingId,
  chips: Set<Chip>,
  scope: Scope,
) -> Int {
  match self {
    :include | :star => chips.count(chip => not speaker.saw(spelling, chip))
    :unseen => chips.count(chip => speaker.must_have_seen(scope, spelling, chip))
    :erase | :seen => 0
  }
}
