// How two words lie against each other. Each speaker's pair of territories is compared by itself,
// since words can overlap across a community without overlapping for any one person.
import ./agreement { Territory }
import ./chart { Chip, all_chips, chip_count }
import ./lexicon { Word }
import ./speaker { Speaker }
import ./study { Survey }

part proofs/relations

// How the first word lies against the second, for one speaker.
pub type Fit = inside | around | same | overlapping | apart

// How many of the chart's chips pass the test.
spec fn on_chart(passes: fn(Chip) -> Bool) -> Int {
  range_list(0, chip_count).count(number => Chip.of(number) is some(chip) and passes(chip))
}

// The rule, for two words of these sizes that have `shared` chips in common.
spec fn fit_by_sizes(first: Int, second: Int, shared: Int) -> Fit {
  opaque

  is_first_within = 10 * (first - shared) <= first
  is_second_within = 10 * (second - shared) <= second
  if shared == 0 { return :apart }
  if is_first_within and is_second_within { return :same }
  if is_first_within { return :inside }
  if is_second_within { :around } else { :overlapping }
}

spec fn includes(speaker: Speaker, word: Word, chip: Chip) -> Bool {
  word.spellings.any(id => speaker.gave(id, chip))
}

// How many chips the speaker gave for both words. For a word and itself, that's its size.
spec fn in_common(speaker: Speaker, first: Word, second: Word) -> Int {
  opaque

  on_chart(chip => includes(speaker, first, chip) and includes(speaker, second, chip))
}

// The rule for one speaker's answers, which is none unless they gave both words.
spec fn fit_for(speaker: Speaker, first: Word, second: Word) -> Fit? {
  opaque

  if not first.spellings.any(id => speaker.knows(id)) { return none }
  if not second.spellings.any(id => speaker.knows(id)) { return none }
  fit_by_sizes(
    in_common(speaker, first, first),
    in_common(speaker, second, second),
    in_common(speaker, first, second),
  )
}

// Borders are drawn by hand, so a word may stray outside another by a tenth of its chips.
fn fit(first: Set<Chip>, second: Set<Chip>) -> Fit {
  claim result == fit_by_sizes(first.size, second.size, first.count(chip => second.has(chip)))

  // A word is never put inside one that's no larger, or apart from one that it shares a chip with.
  claim if result == :inside { first.size < second.size }
  claim if result == :around { first.size > second.size }
  claim (result == :apart) == every chip in first { not second.has(chip) }

  shared = first.count(chip => second.has(chip))
  if shared == 0 { return :apart }
  match (10 * shared >= 9 * first.size, 10 * shared >= 9 * second.size) {
    (true, true) => :same
    (true, false) => :inside
    (false, true) => :around
    (false, false) => :overlapping
  }
}

fn speaker_fit(speaker: Speaker, first: Word, second: Word) -> Fit? {
  claim result == fit_for(speaker, first, second)

  (a, b) = (speaker.territory(first.spellings), speaker.territory(second.spellings))
  proof counts_shared(speaker, first, first, a, a)
  proof counts_shared(speaker, second, second, b, b)
  proof counts_shared(speaker, first, second, a, b)
  if a.is_empty() or b.is_empty() { none } else { fit(a, b) }
}

spec fn gave_both(survey: Survey, first: Word, second: Word) -> Int {
  survey.speakers.values().count(speaker => fit_for(speaker, first, second) is not none)
}

spec fn speakers_for(wanted: Fit, survey: Survey, first: Word, second: Word) -> Int {
  survey.speakers.values().count(speaker => fit_for(speaker, first, second) == wanted)
}

// Has a fit for each speaker who gave both words.
pub fn fits(survey: Survey, first: Word, second: Word) -> List<Fit> {
  claim result.size == gave_both(survey, first, second)
  claim every wanted: Fit {
    result.count(it => it == wanted) == speakers_for(wanted, survey, first, second)
  }

  var found = List<Fit>()
  for _, speaker in survey.speakers {
    if speaker_fit(speaker, first, second) is some(it) { found.push(it) }
  }

  found
}

pub table Relation | phrase: Str {
  inside           | "seems to sit inside"
  around           | "seems to contain"
  same             | "covers the same chips as"
  overlaps         | "overlaps"
  brushes          | "sometimes overlaps"
  apart            | "never overlaps"
  unknown          | "can't yet be compared with"
}

// `support` of the `speakers` who gave both words bear the relation out.
pub data Verdict { relation: Relation, support: Int, speakers: Int }

// The rule for the community, where so many of the speakers who gave both words have each fit.
spec fn is_verdict(
  it: Verdict,
  speakers: Int,
  inside: Int,
  around: Int,
  same: Int,
  apart: Int,
) -> Bool {
  sharing = speakers - apart
  has_no_pattern = 2 * max(inside, max(around, same)) <= speakers
  it.speakers == speakers and (it.relation == :unknown) == (speakers < 2) and match it.relation {
    :inside => it.support == inside and 2 * inside > speakers
    :around => it.support == around and 2 * around > speakers
    :same => it.support == same and 2 * same > speakers
    :overlaps => it.support == sharing and 2 * sharing > speakers and has_no_pattern
    :brushes => it.support == sharing and 0 < 2 * sharing <= speakers
    :apart => it.support == speakers and sharing == 0
    :unknown => it.support == 0
  }
}

pub fn verdict(each: [Fit]) -> Verdict {
  claim is_verdict(
    result,
    each.size,
    each.count(it => it == :inside),
    each.count(it => it == :around),
    each.count(it => it == :same),
    each.count(it => it == :apart),
  )

  claim result.speakers == each.size
  claim (result.relation == :inside)
    == (each.size >= 2 and 2 * each.count(it => it == :inside) > each.size)
  claim if result.relation == :inside { result.support == each.count(it => it == :inside) }

  // Nothing is said about the community on one person's word, or against anyone's evidence of
  // overlap.
  claim if result.relation is :inside | :around | :same | :overlaps { result.support >= 2 }
  claim if result.relation == :apart { each.size >= 2 and each.all(it => it == :apart) }

  speakers = each.size
  if speakers < 2 { return Verdict { relation: :unknown, support: 0, speakers } }
  inside = each.count(it => it == :inside)
  around = each.count(it => it == :around)
  same = each.count(it => it == :same)
  sharing = each.count(it => it != :apart)
  if 2 * inside > speakers {
    return Verdict { relation: :inside, support: inside, speakers }
  }

  if 2 * around > speakers {
    return Verdict { relation: :around, support: around, speakers }
  }

  if 2 * same > speakers { return Verdict { relation: :same, support: same, speakers } }
  if 2 * sharing > speakers {
    return Verdict { relation: :overlaps, support: sharing, speakers }
  }

  if sharing > 0 {
    return Verdict { relation: :brushes, support: sharing, speakers }
  }

  Verdict { relation: :apart, support: speakers, speakers }
}

pub data Finding { first: Word, second: Word, verdict: Verdict }

// One word seems to sit inside another if it does for most of those who gave both, and two at
// least.
spec fn seems_inside(survey: Survey, inner: Word, outer: Word) -> Bool {
  opaque

  support = speakers_for(:inside, survey, inner, outer)
  support >= 2 and 2 * support > gave_both(survey, inner, outer)
}

// The finding's relation and its figures are the ones that the speakers' answers give.
spec fn is_borne_out(survey: Survey, finding: Finding) -> Bool {
  opaque

  (first, second) = (finding.first, finding.second)
  is_verdict(
    finding.verdict,
    gave_both(survey, first, second),
    speakers_for(:inside, survey, first, second),
    speakers_for(:around, survey, first, second),
    speakers_for(:same, survey, first, second),
    speakers_for(:apart, survey, first, second),
  )
}

fn compare(survey: Survey, first: Word, second: Word) -> Finding {
  claim identical(result.first, first) and identical(result.second, second)
  claim is_borne_out(survey, result)
  claim (result.verdict.relation == :inside) == seems_inside(survey, first, second)
  claim (result.verdict.relation == :around) == seems_inside(survey, second, first)

  proof turning_round(survey, first, second)
  Finding { first, second, verdict: verdict(fits(survey, first, second)) }
}

// How a word lies against each of the others, with the closest relations first.
pub fn findings_about(survey: Survey, word: Word) -> List<Finding> {
  claim every it in result {
    it.first == word and it.second.id != word.id and is_borne_out(survey, it)
  }

  claim if survey.lexicon.words() returns words {
    every other in words { other.id == word.id or result.any(it => it.second == other) }
  }

  others = survey.lexicon.words().filter(other => other.id != word.id)
  others.map(other => compare(survey, word, other)).sorted_by(it => Int(it.verdict.relation))
}

spec fn has_nesting(findings: [Finding], inner: Word, outer: Word) -> Bool {
  findings.any(it => it.first == inner and it.second == outer and it.verdict.relation == :inside)
}

// Each pair that most speakers nest or overlap, given once, with the inner word first.
pub fn main_findings(survey: Survey) -> List<Finding> {
  claim every it in result {
    is_borne_out(survey, it) and it.verdict.relation is :inside | :same | :overlaps
  }

  // Every nesting is reported, and none is reported the wrong way round.
  claim every it in result { not seems_inside(survey, it.second, it.first) }
  claim if survey.lexicon.words() returns listed {
    every i, inner in listed {
      every j, outer in listed {
        if i != j and seems_inside(survey, inner, outer) { has_nesting(result, inner, outer) }
      }
    }
  }

  words = survey.lexicon.words()
  var found = List<Finding>()
  for at, first in words {
    // Each earlier word has been compared with all that come after it.
    invariant every i in 0..at {
      every j in i + 1..words.size { covers(found, survey, words[i], words[j]) }
    }

    for second in words[at + 1..] {
      finding = compare(survey, first, second)
      match finding.verdict.relation {
        :inside | :same | :overlaps => found.push(finding)
        :around => found.push(compare(survey, second, first))
        :brushes | :apart | :unknown => {}
      }
    }
  }

  found.sorted_by(it => Int(it.verdict.relation))
}

// Of the chips that most speakers give for either word, the percentage that they give for both. A
// chip is left out unless someone was asked about it for each word.
pub fn likeness(first: Territory, second: Territory) -> Int {
  var both = 0, either = 0
  for chip in all_chips() {
    (a, b) = (first.votes(chip), second.votes(chip))
    if a.asked() == 0 or b.asked() == 0 { continue }
    if a.yes > a.no and b.yes > b.no { both += 1 }
    if a.yes > a.no or b.yes > b.no { either += 1 }
  }

  if either == 0 { 0 } else { 100 * both / either }
}

const striking_likeness = 60

// Pairs that may be two spellings of one word, since they cover much the same ground and aren't
// told apart by speakers who use both.
pub fn lookalikes(survey: Survey, territories: [Territory]) -> List<(Word, Word)> {
  var found = List<(Word, Word)>()
  for at, first in territories {
    for second in territories[at + 1..] {
      if likeness(first, second) < striking_likeness { continue }
      if compare(survey, first.word, second.word).verdict.relation is :unknown | :same {
        found.push((first.word, second.word))
      }
    }
  }

  found
}
