// The chips that one speaker was shown and gave, for each spelling.
import json { Json }
import ./chart { Chip, all_chips }

pub type SpellingId = distinct Int

pub type Answer {
  pub readonly chips: Set<Chip> = Set(),
  pub readonly best: Chip? = none,
  unseen: Set<Chip>,
}
  // The best example of a word is one of its chips.
  claim if @best is some(chip) { @chips.has(chip) }
  // Nobody gives a chip that they weren't shown for that spelling.
  claim every chip in @chips { not @unseen.has(chip) }

pub fn Answer.unshown(self) -> Set<Chip> { @unseen }

// All that an answer says about one chip.
spec fn Answer.about(self, chip: Chip) -> (Bool, Bool, Bool) {
  (@chips.has(chip), @best == chip, @unseen.has(chip))
}

// The chips that were given, starred or shown in one answer and not in the other.
pub fn Answer.differing_chips(self, other: Answer) -> Set<Chip> {
  claim every chip: Chip { result.has(chip) == (@about(chip) != other.about(chip)) }

  // Nobody is asked to choose between two answers without being shown a difference.
  claim result.is_empty() == (self == other)

  Set.of(
    all_chips().filter(
      chip => @chips.has(chip) != other.chips.has(chip)
        or (@best == chip) != (other.best == chip)
        or @unseen.has(chip) != other.unseen.has(chip)
    )
  )
}

fn Answer.hide(edit self, chips: Set<Chip>) {
  proved require every chip in chips { not @chips.has(chip) }
  claim identical(self, Answer { ..old self, unseen: @unseen })
  claim every chip: Chip {
    @unseen.has(chip) == (old @unseen.has(chip) or chips.has(chip))
  }

  @unseen.add_all(chips)
}

fn Answer.show(edit self, chips: Set<Chip>) { @unseen.remove_all(chips) }

// A spelling gets an answer with its first chip, and keeps it even if every chip is erased. Until
// then it goes by `unseen`. There's no field for a name or a comment, so nothing that's made from a
// Speaker can give one away.
pub type Speaker { unseen: Set<Chip>, answers: Map<SpellingId, Answer> = Map() }

pub Answer is Json

pub Speaker is Json {
  version = 2

  fn upgrade(take old: SpeakerV1) -> Speaker { upgraded(old) }
}

// A speaker as earlier releases saved one, with the same chips shown for every spelling.
type SpeakerV1 { shown: Set<Chip>, answers: Map<SpellingId, AnswerV1> = Map() }
  claim every _, answer in @answers {
    every chip in answer.chips { @shown.has(chip) }
  }

type AnswerV1 { chips: Set<Chip> = Set(), best: Chip? = none }
  claim if @best is some(chip) { @chips.has(chip) }

pub SpeakerV1 is Json
pub AnswerV1 is Json

fn upgraded(saved: SpeakerV1) -> Speaker {
  claim every spelling: SpellingId {
    was = saved.answers.get(spelling)
    result.has_answered(spelling) == (was is not none)
      and result.best(spelling) == was?.best
      and every chip: Chip {
        result.saw(spelling, chip) == saved.shown.has(chip)
          and result.gave(spelling, chip) == (was is some(answer) and answer.chips.has(chip))
      }
  }

  unseen = Set.of(all_chips().filter(chip => not saved.shown.has(chip)))
  var answers = Map<SpellingId, Answer>()
  for spelling, answer in saved.answers {
    invariant every id: SpellingId {
      if saved.answers.get(id) is some(was) and not _rest.has(id) {
        answers.get(id) is some(it)
          and identical(it.chips, was.chips)
          and it.best == was.best
          and identical(it.unseen, unseen)
      } else {
        not answers.has(id)
      }
    }

    answers[spelling] = Answer { chips: answer.chips, best: answer.best, unseen }
  }

  Speaker { unseen, answers }
}

// A new speaker is taken to have the whole chart in front of them.
pub fn Speaker.new() -> Speaker {
  claim every spelling: SpellingId {
    not result.has_answered(spelling) and every chip: Chip { result.saw(spelling, chip) }
  }

  Speaker { unseen: Set() }
}

// Whether they've ever given a chip for it, even one that has been erased.
pub fn Speaker.has_answered(self, spelling: SpellingId) -> Bool { @answers.has(spelling) }

pub fn Speaker.recorded(self, spelling: SpellingId) -> Answer? { @answers.get(spelling) }

pub fn Speaker.answer(self, spelling: SpellingId) -> Answer {
  @answers.get(spelling) else Answer { unseen: @unseen }
}

pub fn Speaker.saw(self, spelling: SpellingId, chip: Chip) -> Bool {
  if @answers.get(spelling) is some(answer) {
    not answer.unseen.has(chip)
  } else {
    not @unseen.has(chip)
  }
}

// Whether it was shown for the word that has these spellings. If they have chips under some of
// those, the others have no say.
pub fn Speaker.saw_for(self, spellings: [SpellingId], chip: Chip) -> Bool {
  claim result
    == if spellings.any(id => @knows(id)) {
      spellings.any(id => @knows(id) and @saw(id, chip))
    } else {
      spellings.any(id => @saw(id, chip))
    }

  // Every figure comes through here, so the usual case looks up an answer only once.
  spellings.any(
    id => @answers.get(id) is some(it) and not it.chips.is_empty() and not it.unseen.has(chip)
  ) or (not spellings.any(id => @knows(id)) and spellings.any(id => @saw(id, chip)))
}

pub fn Speaker.unseen_for(self, spellings: [SpellingId]) -> Set<Chip> {
  claim every chip: Chip { result.has(chip) == not @saw_for(spellings, chip) }

  Set.of(all_chips().filter(chip => not @saw_for(spellings, chip)))
}

// Whether it was shown for any spelling, including those that they have yet to answer.
pub fn Speaker.ever_saw(self, chip: Chip) -> Bool {
  not @unseen.has(chip) or @answers.any((_, answer) => not answer.unseen.has(chip))
}

pub fn Speaker.gave(self, spelling: SpellingId, chip: Chip) -> Bool {
  claim if result { @saw(spelling, chip) }

  @answers.get(spelling) is some(answer) and answer.chips.has(chip)
}

// Whether they gave any chip for it. If they didn't, they may never have been asked.
pub fn Speaker.knows(self, spelling: SpellingId) -> Bool {
  claim result == any chip: Chip { @gave(spelling, chip) }

  @answers.get(spelling) is some(answer) and not answer.chips.is_empty()
}

pub fn Speaker.best(self, spelling: SpellingId) -> Chip? {
  claim if result is some(chip) { @gave(spelling, chip) }

  (try @answers.get(spelling)).best
}

// The spellings that anything is recorded under, even if its chips have all been erased.
pub fn Speaker.spellings(self) -> List<SpellingId> { @answers.keys() }

// The chips that they gave for any of these spellings.
pub fn Speaker.territory(self, spellings: [SpellingId]) -> Set<Chip> {
  claim every chip: Chip { result.has(chip) == spellings.any(id => @gave(id, chip)) }

  var chips = Set<Chip>()
  for spelling in spellings {
    if @answers.get(spelling) is some(answer) { chips.add_all(answer.chips) }
  }

  chips
}

// Words may overlap, so a change to one leaves every other as it was.
pub spec fn differ_only_in(spelling: SpellingId, a: Speaker, b: Speaker) -> Bool {
  a.unseen == b.unseen and every other: SpellingId {
    other == spelling or a.answers.get(other) == b.answers.get(other)
  }
}

// Nothing differs but the chips and the star that are given for this spelling. Its first chip makes
// it answered, and it stays that way.
pub spec fn changes_only_chips(spelling: SpellingId, before: Speaker, after: Speaker) -> Bool {
  differ_only_in(spelling, after, before)
    and after.has_answered(spelling) == (before.has_answered(spelling) or after.knows(spelling))
    and every chip: Chip { after.saw(spelling, chip) == before.saw(spelling, chip) }
}

// Nothing differs but what was shown.
pub spec fn have_same_answers(a: Speaker, b: Speaker) -> Bool {
  a.spellings() == b.spellings() and every spelling: SpellingId {
    a.best(spelling) == b.best(spelling)
      and every chip: Chip { a.gave(spelling, chip) == b.gave(spelling, chip) }
  }
}

// A loop may be drawn round chips that weren't shown, and those are passed over.
pub fn Speaker.add(edit self, spelling: SpellingId, chips: Set<Chip>) {
  claim every chip: Chip {
    @gave(spelling, chip)
      == (old @gave(spelling, chip) or (chips.has(chip) and @saw(spelling, chip)))
  }

  claim @best(spelling) == old @best(spelling)
  claim changes_only_chips(spelling, old self, self)

  before = @answer(spelling)
  added = chips.difference(before.unseen)
  if added.is_empty() { return }
  @answers[spelling] = Answer { ..before, chips: added.union(before.chips) }
}

pub fn Speaker.erase(edit self, spelling: SpellingId, chips: Set<Chip>) {
  claim every chip: Chip {
    @gave(spelling, chip) == (old @gave(spelling, chip) and not chips.has(chip))
  }

  // The star stays for as long as its chip does.
  claim every chip: Chip {
    (@best(spelling) == chip) == (old @best(spelling) == chip and not chips.has(chip))
  }

  claim changes_only_chips(spelling, old self, self)

  before = @answers.get(spelling) else return
  best = if before.best is some(chip) and not chips.has(chip) { chip } else { none }
  @answers[spelling] = Answer {
    chips: before.chips.difference(chips),
    best,
    unseen: copy before.unseen,
  }
}

// Starring a chip adds it to the word, and starring it again takes only the star away.
pub fn Speaker.toggle_star(edit self, spelling: SpellingId, chip: Chip) {
  claim if @saw(spelling, chip) {
    @best(spelling) == if old @best(spelling) == chip { none } else { some(chip) }
  } else {
    identical(self, old self)
  }

  claim every other: Chip {
    @gave(spelling, other)
      == (old @gave(spelling, other) or (other == chip and @saw(spelling, chip)))
  }

  claim changes_only_chips(spelling, old self, self)

  if not @saw(spelling, chip) { return }
  before = @answer(spelling)
  var chips = copy before.chips
  chips.add(chip)
  @answers[spelling] = Answer {
    ..before,
    chips,
    best: if before.best == chip { none } else { chip },
  }
}

// How far a change to what was shown goes. `this_word` takes in the spellings that have yet to be
// answered, as well as the one on screen.
pub type Scope = this_word | all_words

// Whether such a change, made with `spelling` on screen, applies to `other`.
pub spec fn Speaker.follows(self, scope: Scope, spelling: SpellingId, other: SpellingId) -> Bool {
  scope == :all_words or other == spelling or not @has_answered(other)
}

// A chip that they gave was evidently shown, so it can't be marked as not shown for that spelling.
pub fn Speaker.must_have_seen(self, scope: Scope, spelling: SpellingId, chip: Chip) -> Bool {
  claim result == any other: SpellingId { @follows(scope, spelling, other) and @gave(other, chip) }

  match scope {
    :this_word => @gave(spelling, chip)
    :all_words => @answers.any((_, answer) => answer.chips.has(chip))
  }
}

pub fn Speaker.mark_unseen(edit self, scope: Scope, spelling: SpellingId, chips: Set<Chip>) {
  claim every other: SpellingId {
    every chip: Chip {
      is_hidden = chips.has(chip)
        and old @follows(scope, spelling, other)
        and not old @must_have_seen(scope, spelling, chip)
      @saw(other, chip) == (old @saw(other, chip) and not is_hidden)
    }
  }

  claim have_same_answers(self, old self)

  hidden = chips.filter(chip => not @must_have_seen(scope, spelling, chip))
  @unseen.add_all(hidden)
  match scope {
    :this_word => if edit @answers.get(spelling) is some(answer) { answer.hide(hidden) }
    :all_words => for _, edit answer in @answers { answer.hide(hidden) }
  }

  prove every other: SpellingId {
    every chip: Chip {
      @saw(other, chip)
        == (old @saw(other, chip)
          and not (hidden.has(chip) and old @follows(scope, spelling, other)))
    }
  }
}

pub fn Speaker.mark_seen(edit self, scope: Scope, spelling: SpellingId, chips: Set<Chip>) {
  claim every other: SpellingId {
    every chip: Chip {
      @saw(other, chip)
        == (old @saw(other, chip) or (chips.has(chip) and old @follows(scope, spelling, other)))
    }
  }

  claim have_same_answers(self, old self)

  @unseen.remove_all(chips)
  match scope {
    :this_word => if edit @answers.get(spelling) is some(answer) { answer.show(chips) }
    :all_words => for _, edit answer in @answers { answer.show(chips) }
  }
}

// An answer moves whole, with its own chips, star and unshown chips.
pub fn Speaker.set_answer(edit self, spelling: SpellingId, answer: Answer) {
  claim identical(@recorded(spelling), some(answer)) and differ_only_in(spelling, self, old self)
  claim every other: SpellingId {
    other == spelling or identical(@recorded(other), old @recorded(other))
  }

  claim @best(spelling) == answer.best and every chip: Chip {
    @gave(spelling, chip) == answer.chips.has(chip)
      and @saw(spelling, chip) == not answer.unseen.has(chip)
  }

  @answers[spelling] = answer
}

pub fn Speaker.without_answers(self) -> Speaker { Speaker { unseen: @unseen } }

pub fn Speaker.forget(edit self, spelling: SpellingId) {
  claim not @knows(spelling) and not @spellings().has(spelling)
  claim differ_only_in(spelling, self, old self)

  @answers.retain((id, _) => id != spelling)
}
