// What one speaker was shown, and the chips that they gave for each spelling.
import json { Json }
import ./chart { Chip, all_chips }

pub type SpellingId = distinct Int

pub type Answer { pub readonly chips: Set<Chip> = Set(), pub readonly best: Chip? = none }
  // The best example of a word is one of its chips.
  claim if @best is some(chip) { @chips.has(chip) }

// There's no field for a name or a comment, so nothing that's made from a Speaker can give one
// away.
pub type Speaker { shown: Set<Chip>, answers: Map<SpellingId, Answer> = Map() }
  // Nobody gives a chip that they weren't shown.
  claim every _, answer in @answers {
    every chip in answer.chips { @shown.has(chip) }
  }

pub Answer is Json
pub Speaker is Json

// A new speaker is taken to have the whole chart in front of them.
pub fn Speaker.new() -> Speaker {
  claim every chip: Chip { result.saw(chip) }
  claim every spelling: SpellingId { not result.knows(spelling) }

  Speaker { shown: Set.of(all_chips()) }
}

pub fn Speaker.saw(self, chip: Chip) -> Bool { @shown.has(chip) }

pub fn Speaker.unseen(self) -> Set<Chip> {
  claim every chip: Chip { result.has(chip) == not @saw(chip) }

  Set.of(all_chips().filter(chip => not @saw(chip)))
}

pub fn Speaker.gave(self, spelling: SpellingId, chip: Chip) -> Bool {
  claim if result { @saw(chip) }

  @answers.get(spelling) is some(answer) and answer.chips.has(chip)
}

// Whether they gave any chip for it. If they didn't, they may never have been asked.
pub fn Speaker.knows(self, spelling: SpellingId) -> Bool {
  claim result == any chip: Chip { @gave(spelling, chip) }

  @answers.get(spelling) is some(answer) and not answer.chips.is_empty()
}

pub fn Speaker.best(self, spelling: SpellingId) -> Chip? {
  claim if result is some(chip) { @gave(spelling, chip) }

  (try @answers.get(spelling)).best
}

// The spellings that anything is recorded under, even if its chips have all been erased.
pub fn Speaker.spellings(self) -> List<SpellingId> { @answers.keys() }

// The chips that they gave for any of these spellings.
pub fn Speaker.territory(self, spellings: [SpellingId]) -> Set<Chip> {
  claim every chip: Chip { result.has(chip) == spellings.any(id => @gave(id, chip)) }

  var chips = Set<Chip>()
  for spelling in spellings {
    if @answers.get(spelling) is some(answer) { chips.add_all(answer.chips) }
  }

  chips
}

// Words may overlap, so a change to one leaves every other as it was.
pub spec fn differ_only_in(spelling: SpellingId, a: Speaker, b: Speaker) -> Bool {
  a.shown == b.shown and every other: SpellingId {
    other == spelling or a.answers.get(other) == b.answers.get(other)
  }
}

pub spec fn have_same_answers(a: Speaker, b: Speaker) -> Bool { identical(a.answers, b.answers) }

// A loop may be drawn round chips that weren't shown, and those are passed over.
pub fn Speaker.add(edit self, spelling: SpellingId, chips: Set<Chip>) {
  claim every chip: Chip {
    @gave(spelling, chip) == (old @gave(spelling, chip) or (chips.has(chip) and @saw(chip)))
  }

  claim @best(spelling) == old @best(spelling)
  claim differ_only_in(spelling, self, old self)

  added = chips.intersection(@shown)
  if added.is_empty() { return }
  before = @answers.get(spelling) else Answer {}
  @answers[spelling] = Answer { chips: added.union(before.chips), best: before.best }
}

pub fn Speaker.erase(edit self, spelling: SpellingId, chips: Set<Chip>) {
  claim every chip: Chip {
    @gave(spelling, chip) == (old @gave(spelling, chip) and not chips.has(chip))
  }

  // The star stays for as long as its chip does.
  claim every chip: Chip {
    (@best(spelling) == chip) == (old @best(spelling) == chip and not chips.has(chip))
  }

  claim differ_only_in(spelling, self, old self)

  before = @answers.get(spelling) else return
  best = if before.best is some(chip) and not chips.has(chip) { chip } else { none }
  @answers[spelling] = Answer { chips: before.chips.difference(chips), best }
}

// Starring a chip adds it to the word, and starring it again takes only the star away.
pub fn Speaker.toggle_star(edit self, spelling: SpellingId, chip: Chip) {
  claim if @saw(chip) {
    @best(spelling) == if old @best(spelling) == chip { none } else { some(chip) }
  } else {
    identical(self, old self)
  }

  claim every other: Chip {
    @gave(spelling, other) == (old @gave(spelling, other) or (other == chip and @saw(chip)))
  }

  claim differ_only_in(spelling, self, old self)

  if not @saw(chip) { return }
  before = @answers.get(spelling) else Answer {}
  var chips = copy before.chips
  chips.add(chip)
  @answers[spelling] = Answer { chips, best: if before.best == chip { none } else { chip } }
}

pub fn Speaker.has_word_for(self, chip: Chip) -> Bool {
  claim result == any spelling: SpellingId { @gave(spelling, chip) }

  @answers.any((_, answer) => answer.chips.has(chip))
}

// A chip that they gave for some word was evidently shown, so it stays that way.
pub fn Speaker.mark_unseen(edit self, chips: Set<Chip>) {
  claim every chip: Chip {
    @saw(chip) == (old @saw(chip) and (not chips.has(chip) or @has_word_for(chip)))
  }

  claim identical(@answers, old @answers)

  @shown = @shown.filter(chip => not chips.has(chip) or @has_word_for(chip))
}

pub fn Speaker.mark_seen(edit self, chips: Set<Chip>) {
  claim every chip: Chip { @saw(chip) == (old @saw(chip) or chips.has(chip)) }
  claim identical(@answers, old @answers)

  @shown.add_all(chips)
}

pub fn Speaker.forget(edit self, spelling: SpellingId) {
  claim not @knows(spelling) and not @spellings().has(spelling)
  claim differ_only_in(spelling, self, old self)

  @answers.retain((id, _) => id != spelling)
}
