// How two words lie against each other. Each speaker's pair of territories is compared by itself,
// since words can overlap across a community without overlapping for any one person.
import ./agreement { Territory, tally }
import ./chart { Chip, all_chips, chip_count }
import ./lexicon { Word }
import ./speaker { Speaker }
import ./study { Survey }

part proofs/relations

// How the first word lies against the second, for one speaker.
pub type Fit = inside | around | same | overlapping | apart

// How many of the chart's chips pass the test.
spec fn on_chart(passes: fn(Chip) -> Bool) -> Int {
  range_list(0, chip_count).count(number => Chip.of(number) is some(chip) and passes(chip))
}

// The rule, for two words of these sizes that have `shared` chips in common.
spec fn fit_by_sizes(first: Int, second: Int, shared: Int) -> Fit {
  opaque

  is_first_within = 10 * (first - shared) <= first
  is_second_within = 10 * (second - shared) <= second
  if shared == 0 { return :apart }
  if is_first_within and is_second_within { return :same }
  if is_first_within { return :inside }
  if is_second_within { :around } else { :overlapping }
}

spec fn includes(speaker: Speaker, word: Word, chip: Chip) -> Bool {
  word.spellings.any(id => speaker.gave(id, chip))
}

// How many chips the speaker gave for both words. For a word and itself, that's its size.
spec fn in_common(speaker: Speaker, first: Word, second: Word) -> Int {
  opaque

  on_chart(chip => includes(speaker, first, chip) and includes(speaker, second, chip))
}

// Most of those who were asked about the chip include it.
fn is_usual(survey: Survey, word: Word, chip: Chip) -> Bool {
  spec speakers = survey.speakers.values()
  claim result
    == (speakers.count(speaker => includes(speaker, word, chip)) > speakers.count(
      speaker => word.spellings.any(id => speaker.knows(id) and speaker.saw(id, chip))
        and not includes(speaker, word, chip)
    ))

  votes = tally(survey.speakers, word.spellings, chip)
  votes.yes > votes.no
}

// The speaker gave the chip, or wasn't shown it for this word and might well have.
spec fn might_include(survey: Survey, speaker: Speaker, word: Word, chip: Chip) -> Bool {
  includes(speaker, word, chip)
    or (not speaker.saw_for(word.spellings, chip) and is_usual(survey, word, chip))
}

spec fn might_share(survey: Survey, speaker: Speaker, first: Word, second: Word) -> Int {
  opaque

  on_chart(
    chip => might_include(survey, speaker, first, chip)
      and might_include(survey, speaker, second, chip)
  )
}

// The speaker gave the chip for this word, or gave it for the other and wasn't shown it for this.
spec fn might_borrow(speaker: Speaker, word: Word, other: Word, chip: Chip) -> Bool {
  includes(speaker, word, chip)
    or (not speaker.saw_for(word.spellings, chip) and includes(speaker, other, chip))
}

fn gave_each(speaker: Speaker, first: Word, second: Word) -> Bool {
  claim result
    == ((any chip: Chip { includes(speaker, first, chip) })
      and (any chip: Chip { includes(speaker, second, chip) }))

  first.spellings.any(id => speaker.knows(id)) and second.spellings.any(id => speaker.knows(id))
}

spec fn fit_as_given(speaker: Speaker, first: Word, second: Word) -> Fit {
  opaque

  fit_by_sizes(
    in_common(speaker, first, first),
    in_common(speaker, second, second),
    in_common(speaker, first, second),
  )
}

spec fn fit_if_shown(survey: Survey, speaker: Speaker, first: Word, second: Word) -> Fit {
  opaque

  fit_by_sizes(
    might_share(survey, speaker, first, first),
    might_share(survey, speaker, second, second),
    might_share(survey, speaker, first, second),
  )
}

spec fn fit_if_borrowed(speaker: Speaker, first: Word, second: Word) -> Fit {
  opaque

  fit_by_sizes(
    on_chart(chip => might_borrow(speaker, first, second, chip)),
    on_chart(chip => might_borrow(speaker, second, first, chip)),
    on_chart(
      chip => might_borrow(speaker, first, second, chip)
        and might_borrow(speaker, second, first, chip)
    ),
  )
}

// The rule for one speaker's answers, which is none unless they gave both words. It's also none if
// the chips that they might have included would change it, since it then rests on taking those as
// rejected. That's tried with each word's usual chips, and again with their own for the other word.
spec fn fit_for(survey: Survey, speaker: Speaker, first: Word, second: Word) -> Fit? {
  opaque

  given = fit_as_given(speaker, first, second)
  is_sure = given == fit_if_shown(survey, speaker, first, second)
    and given == fit_if_borrowed(speaker, first, second)
  if gave_each(speaker, first, second) and is_sure { given } else { none }
}

// A word with its usual chips, which are found once since it's compared with every other word.
data Usage { word: Word, usual: Set<Chip> }

spec fn is_usage(survey: Survey, it: Usage) -> Bool {
  every chip: Chip { it.usual.has(chip) == is_usual(survey, it.word, chip) }
}

fn usage(survey: Survey, word: Word) -> Usage {
  claim identical(result.word, word) and is_usage(survey, result)

  Usage { word, usual: Set.of(all_chips().filter(chip => is_usual(survey, word, chip))) }
}

// Borders are drawn by hand, so a word may stray outside another by a tenth of its chips.
fn fit(first: Set<Chip>, second: Set<Chip>) -> Fit {
  claim result == fit_by_sizes(first.size, second.size, first.count(chip => second.has(chip)))

  // A word is never put inside one that's no larger, or apart from one that it shares a chip with.
  claim if result == :inside { first.size < second.size }
  claim if result == :around { first.size > second.size }
  claim (result == :apart) == every chip in first { not second.has(chip) }
  claim if not first.is_empty() and first.has_all(second) and second.has_all(first) {
    result == :same
  }

  proof same_chips_same_size(first, second)
  shared = first.count(chip => second.has(chip))
  if shared == 0 { return :apart }
  match (10 * shared >= 9 * first.size, 10 * shared >= 9 * second.size) {
    (true, true) => :same
    (true, false) => :inside
    (false, true) => :around
    (false, false) => :overlapping
  }
}

// The chips that the speaker gave for the word, with the likely ones that they weren't shown for
// it.
fn widened(speaker: Speaker, word: Word, given: Set<Chip>, likely: Set<Chip>) -> Set<Chip> {
  claim every chip: Chip {
    result.has(chip)
      == (given.has(chip) or (likely.has(chip) and not speaker.saw_for(word.spellings, chip)))
  }

  claim if likely.all(chip => speaker.saw_for(word.spellings, chip)) { identical(result, given) }

  var chips = copy given
  for chip in likely {
    if not speaker.saw_for(word.spellings, chip) { chips.add(chip) }
  }

  chips
}

fn speaker_fit(survey: Survey, speaker: Speaker, first: Usage, second: Usage) -> Fit? {
  proved require is_usage(survey, first) and is_usage(survey, second)
  claim result == fit_for(survey, speaker, first.word, second.word)

  // Nobody is said to keep two words apart if they weren't shown a chip where those usually meet.
  claim if result == some(:apart) {
    every chip in first.usual {
      not second.usual.has(chip)
        or speaker.saw_for(first.word.spellings, chip)
        or speaker.saw_for(second.word.spellings, chip)
    }
  }

  // Nobody is said to tell two words apart if those agree wherever both were shown.
  claim if result is some(it) and it != :same {
    any chip: Chip {
      speaker.saw_for(first.word.spellings, chip)
        and speaker.saw_for(second.word.spellings, chip)
        and includes(speaker, first.word, chip) != includes(speaker, second.word, chip)
    }
  }

  // Someone who gave both words is always counted, if for each they were shown its usual chips and
  // those that they gave for the other.
  claim if gave_each(speaker, first.word, second.word) and result is none {
    any chip: Chip {
      ((first.usual.has(chip) or includes(speaker, second.word, chip))
          and not speaker.saw_for(first.word.spellings, chip))
        or ((second.usual.has(chip) or includes(speaker, first.word, chip))
          and not speaker.saw_for(second.word.spellings, chip))
    }
  }

  if not gave_each(speaker, first.word, second.word) { return none }
  (a, b) = (speaker.territory(first.word.spellings), speaker.territory(second.word.spellings))
  (wider_a, wider_b) =
    (widened(speaker, first.word, a, first.usual), widened(speaker, second.word, b, second.usual))
  (a_with_b, b_with_a) = (widened(speaker, first.word, a, b), widened(speaker, second.word, b, a))
  proof is_fit_as_given(speaker, first.word, second.word, a, b)
  proof is_fit_if_shown(survey, speaker, first.word, second.word, wider_a, wider_b)
  proof is_fit_if_borrowed(speaker, first.word, second.word, a_with_b, b_with_a)
  (given, if_shown, if_borrowed) = (fit(a, b), fit(wider_a, wider_b), fit(a_with_b, b_with_a))
  prove given == fit_as_given(speaker, first.word, second.word)
  prove if_shown == fit_if_shown(survey, speaker, first.word, second.word)
  prove if_borrowed == fit_if_borrowed(speaker, first.word, second.word)
  prove not a_with_b.is_empty()
  prove if if_borrowed != :same {
    any chip: Chip { a_with_b.has(chip) != b_with_a.has(chip) }
  }

  if given == if_shown and given == if_borrowed { given } else { none }
}

spec fn compared(survey: Survey, first: Word, second: Word) -> Int {
  survey.speakers.values().count(speaker => fit_for(survey, speaker, first, second) is not none)
}

spec fn speakers_for(wanted: Fit, survey: Survey, first: Word, second: Word) -> Int {
  survey.speakers.values().count(speaker => fit_for(survey, speaker, first, second) == wanted)
}

// Has a fit for each speaker who gave both words, and saw enough to tell.
fn fits(survey: Survey, first: Usage, second: Usage) -> List<Fit> {
  proved require is_usage(survey, first) and is_usage(survey, second)
  claim result.size == compared(survey, first.word, second.word)
  claim every wanted: Fit {
    result.count(it => it == wanted) == speakers_for(wanted, survey, first.word, second.word)
  }

  var found = List<Fit>()
  for _, speaker in survey.speakers {
    if speaker_fit(survey, speaker, first, second) is some(it) { found.push(it) }
  }

  found
}

pub table Relation | phrase: Str {
  inside           | "seems to sit inside"
  around           | "seems to contain"
  same             | "covers the same chips as"
  overlaps         | "overlaps"
  brushes          | "sometimes overlaps"
  apart            | "never overlaps"
  unknown          | "can't yet be compared with"
}

// `support` of the `speakers` who could be compared bear the relation out.
pub data Verdict { relation: Relation, support: Int, speakers: Int }

// The rule for the community, where so many of the speakers have each fit.
spec fn is_verdict(
  it: Verdict,
  speakers: Int,
  inside: Int,
  around: Int,
  same: Int,
  apart: Int,
) -> Bool {
  sharing = speakers - apart
  has_no_pattern = 2 * max(inside, max(around, same)) <= speakers
  it.speakers == speakers and (it.relation == :unknown) == (speakers < 2) and match it.relation {
    :inside => it.support == inside and 2 * inside > speakers
    :around => it.support == around and 2 * around > speakers
    :same => it.support == same and 2 * same > speakers
    :overlaps => it.support == sharing and 2 * sharing > speakers and has_no_pattern
    :brushes => it.support == sharing and 0 < 2 * sharing <= speakers
    :apart => it.support == speakers and sharing == 0
    :unknown => it.support == 0
  }
}

pub fn verdict(each: [Fit]) -> Verdict {
  claim is_verdict(
    result,
    each.size,
    each.count(it => it == :inside),
    each.count(it => it == :around),
    each.count(it => it == :same),
    each.count(it => it == :apart),
  )

  claim (result.relation == :inside)
    == (each.size >= 2 and 2 * each.count(it => it == :inside) > each.size)
  claim (result.relation == :around)
    == (each.size >= 2 and 2 * each.count(it => it == :around) > each.size)

  // Nothing is said about the community on one person's word, or against anyone's evidence of
  // overlap.
  claim if result.relation is :inside | :around | :same | :overlaps { result.support >= 2 }
  claim if result.relation == :apart { each.size >= 2 and each.all(it => it == :apart) }

  speakers = each.size
  if speakers < 2 { return Verdict { relation: :unknown, support: 0, speakers } }
  inside = each.count(it => it == :inside)
  around = each.count(it => it == :around)
  same = each.count(it => it == :same)
  sharing = each.count(it => it != :apart)
  if 2 * inside > speakers {
    return Verdict { relation: :inside, support: inside, speakers }
  }

  if 2 * around > speakers {
    return Verdict { relation: :around, support: around, speakers }
  }

  if 2 * same > speakers { return Verdict { relation: :same, support: same, speakers } }
  if 2 * sharing > speakers {
    return Verdict { relation: :overlaps, support: sharing, speakers }
  }

  if sharing > 0 {
    return Verdict { relation: :brushes, support: sharing, speakers }
  }

  Verdict { relation: :apart, support: speakers, speakers }
}

// `gave_both` also counts the speakers who didn't see enough to be in the verdict.
pub data Finding { first: Word, second: Word, verdict: Verdict, gave_both: Int }

// One word seems to sit inside another if it does for most of those who could be compared, and
// two at least.
spec fn seems_inside(survey: Survey, inner: Word, outer: Word) -> Bool {
  opaque

  support = speakers_for(:inside, survey, inner, outer)
  support >= 2 and 2 * support > compared(survey, inner, outer)
}

// The finding's relation and its figures are the ones that the speakers' answers give.
spec fn is_borne_out(survey: Survey, finding: Finding) -> Bool {
  opaque

  (first, second) = (finding.first, finding.second)
  finding.gave_both == survey.speakers.values().count(speaker => gave_each(speaker, first, second))
    and is_verdict(
      finding.verdict,
      compared(survey, first, second),
      speakers_for(:inside, survey, first, second),
      speakers_for(:around, survey, first, second),
      speakers_for(:same, survey, first, second),
      speakers_for(:apart, survey, first, second),
    )
}

fn compare(survey: Survey, first: Usage, second: Usage) -> Finding {
  proved require is_usage(survey, first) and is_usage(survey, second)
  claim identical(result.first, first.word) and identical(result.second, second.word)
  claim is_borne_out(survey, result)
  claim (result.verdict.relation == :inside) == seems_inside(survey, first.word, second.word)
  claim (result.verdict.relation == :around) == seems_inside(survey, second.word, first.word)

  proof turning_round(survey, first.word, second.word)
  gave_both = survey.speakers.count((_, speaker) => gave_each(speaker, first.word, second.word))
  Finding {
    first: first.word,
    second: second.word,
    verdict: verdict(fits(survey, first, second)),
    gave_both,
  }
}

// How a word lies against each of the others, with the closest relations first.
pub fn findings_about(survey: Survey, word: Word) -> List<Finding> {
  claim every it in result {
    it.first == word and it.second.id != word.id and is_borne_out(survey, it)
  }

  claim if survey.lexicon.words() returns words {
    every other in words { other.id == word.id or result.any(it => it.second == other) }
  }

  others = survey.lexicon.words().filter(other => other.id != word.id)
  own = usage(survey, word)
  others
    .map(other => compare(survey, own, usage(survey, other)))
    .sorted_by(it => Int(it.verdict.relation))
}

spec fn has_nesting(findings: [Finding], inner: Word, outer: Word) -> Bool {
  findings.any(it => it.first == inner and it.second == outer and it.verdict.relation == :inside)
}

// Each pair that most speakers nest or overlap, given once, with the inner word first.
pub fn main_findings(survey: Survey) -> List<Finding> {
  claim every it in result {
    is_borne_out(survey, it) and it.verdict.relation is :inside | :same | :overlaps
  }

  // Every nesting is reported, and none is reported the wrong way round.
  claim every it in result { not seems_inside(survey, it.second, it.first) }
  claim if survey.lexicon.words() returns listed {
    every i, inner in listed {
      every j, outer in listed {
        if i != j and seems_inside(survey, inner, outer) { has_nesting(result, inner, outer) }
      }
    }
  }

  words = survey.lexicon.words()
  usages = words.map(word => usage(survey, word))
  var found = List<Finding>()
  for at, first in usages {
    // Each earlier word has been compared with all that come after it.
    invariant every i in 0..at {
      every j in i + 1..words.size { covers(found, survey, words[i], words[j]) }
    }

    for second in usages[at + 1..] {
      finding = compare(survey, first, second)
      match finding.verdict.relation {
        :inside | :same | :overlaps => found.push(finding)
        :around => found.push(compare(survey, second, first))
        :brushes | :apart | :unknown => {}
      }
    }
  }

  found.sorted_by(it => Int(it.verdict.relation))
}

// Of the chips that most speakers give for either word, the percentage that they give for both. A
// chip is left out unless someone was asked about it for each word.
pub fn likeness(first: Territory, second: Territory) -> Int {
  var both = 0, either = 0
  for chip in all_chips() {
    (a, b) = (first.votes(chip), second.votes(chip))
    if a.asked() == 0 or b.asked() == 0 { continue }
    if a.yes > a.no and b.yes > b.no { both += 1 }
    if a.yes > a.no or b.yes > b.no { either += 1 }
  }

  if either == 0 { 0 } else { 100 * both / either }
}

const striking_likeness = 60

// Pairs that may be two spellings of one word, since they cover much the same ground and aren't
// told apart by speakers who use both.
pub fn lookalikes(survey: Survey, territories: [Territory]) -> List<(Word, Word)> {
  var found = List<(Word, Word)>()
  for at, first in territories {
    for second in territories[at + 1..] {
      if likeness(first, second) < striking_likeness { continue }
      finding = compare(survey, usage(survey, first.word), usage(survey, second.word))
      if finding.verdict.relation is :unknown | :same { found.push((first.word, second.word)) }
    }
  }

  found
}
