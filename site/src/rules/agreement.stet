// Counts the speakers for each chip of a word, to find its shared core and its disputed edge.
import ./chart { Chip, all_chips, chip_count }
import ./lexicon { Word }
import ./speaker { Speaker, SpellingId }
import ./study { SpeakerId, Survey }

// What one speaker says about one chip. Only the first two are votes.
pub type Stance = includes | leaves_out | not_shown | no_answer

pub fn stance(speaker: Speaker, spellings: [SpellingId], chip: Chip) -> Stance {
  spec gave_chip = spellings.any(id => speaker.gave(id, chip))
  spec gave_word = spellings.any(id => speaker.knows(id))
  spec was_shown = spellings.any(id => speaker.knows(id) and speaker.saw(id, chip))
  claim (result == :includes) == gave_chip
  claim (result == :leaves_out) == (was_shown and not gave_chip)
  claim (result == :not_shown) == (gave_word and not was_shown)
  claim (result == :no_answer) == not gave_word

  // Nobody is said to have taken a side on a chip that they weren't shown for this word.
  claim if result is :includes | :leaves_out { spellings.any(id => speaker.saw(id, chip)) }

  if spellings.any(id => speaker.gave(id, chip)) { return :includes }
  if not spellings.any(id => speaker.knows(id)) { return :no_answer }
  if speaker.saw_for(spellings, chip) { :leaves_out } else { :not_shown }
}

// A Map holds no more speakers than this, so a percentage of them can't overflow.
pub type Votes = Int where 0 <= it <= 0xffff_ffff

pub data Tally { yes: Votes, no: Votes }

pub fn Tally.asked(self) -> Int { @yes + @no }

pub fn tally(speakers: Map<SpeakerId, Speaker>, spellings: [SpellingId], chip: Chip) -> Tally {
  claim result.yes
    == speakers.values().count(speaker => spellings.any(id => speaker.gave(id, chip)))
  claim result.no == speakers.values().count(
    speaker => spellings.any(id => speaker.knows(id) and speaker.saw(id, chip))
      and not spellings.any(id => speaker.gave(id, chip))
  )

  // However many spellings there are, there are never more votes than people who saw the chip.
  claim result.yes + result.no
    <= speakers.values().count(speaker => spellings.any(id => speaker.saw(id, chip)))

  var yes = 0, no = 0
  for _, speaker in speakers {
    match stance(speaker, spellings, chip) {
      :includes => yes += 1
      :leaves_out => no += 1
      :not_shown | :no_answer => {}
    }
  }

  Tally { yes, no }
}

// Someone who gave a chip under both spellings is one speaker, and not two.
pub proof fn combining_counts_once(
  speakers: Map<SpeakerId, Speaker>,
  a: SpellingId,
  b: SpellingId,
  chip: Chip,
) {
  spec gave_both =
    speakers.values().count(speaker => speaker.gave(a, chip) and speaker.gave(b, chip))
  claim tally(speakers, [a, b], chip).yes
    == tally(speakers, [a], chip).yes + tally(speakers, [b], chip).yes - gave_both
}

// The percentage of those asked who have to include a chip for it to be in the core.
pub type Threshold = Int where 51 <= it <= 100

pub const usual_threshold: Threshold = 75

// A chip is `lone` if the only speaker who was asked about it included it.
pub type Standing = core | disputed | lone | outside | unseen

pub fn standing(votes: Tally, threshold: Threshold) -> Standing {
  spec asked = votes.yes + votes.no
  claim (result == :core) == (votes.yes >= 2 and 100 * votes.yes >= threshold * asked)
  claim (result == :disputed) == (votes.yes > 0 and 100 * votes.yes < threshold * asked)
  claim (result == :lone) == (votes.yes == 1 and votes.no == 0)
  claim (result == :unseen) == (asked == 0)
  claim never panics

  // The page never reports an agreement that most people oppose, or a dispute that nobody has.
  claim if result == :core { votes.yes > votes.no }
  claim if result == :disputed { votes.yes > 0 and votes.no > 0 }
  claim if result == :outside { votes.yes == 0 and votes.no > 0 }

  if votes.asked() == 0 { return :unseen }
  if votes.yes == 0 { return :outside }
  if votes.asked() == 1 { return :lone }
  if 100 * votes.yes >= threshold * votes.asked() { :core } else { :disputed }
}

// A word as the whole community uses it.
pub type Territory { pub readonly word: Word, tallies: List<Tally>, threshold: Threshold }
  claim @tallies.size == chip_count

pub fn Territory.new(survey: Survey, word: Word, threshold: Threshold) -> Territory {
  claim every chip: Chip {
    result.votes(chip) == tally(survey.speakers, word.spellings, chip)
  }

  claim result.threshold == threshold and result.word == word

  tallies = all_chips().map(chip => tally(survey.speakers, word.spellings, chip))
  Territory { word, tallies, threshold }
}

pub fn Territory.votes(self, chip: Chip) -> Tally { @tallies[chip] }

pub fn Territory.standing(self, chip: Chip) -> Standing { standing(@votes(chip), @threshold) }

pub fn Territory.chips(self, wanted: Standing) -> Set<Chip> {
  claim every chip: Chip {
    result.has(chip) == (standing(@votes(chip), @threshold) == wanted)
  }

  var found = Set<Chip>()
  for chip in 0..chip_count {
    if @standing(chip) == wanted { found.add(chip) }
  }

  found
}

// The chips that anyone includes.
pub fn Territory.reach(self) -> Set<Chip> {
  claim every chip: Chip { result.has(chip) == (@votes(chip).yes > 0) }

  Set.of(all_chips().filter(chip => @votes(chip).yes > 0))
}

// What to draw for the word: its core, or until it has one, all that anyone includes.
pub fn Territory.heart(self) -> Set<Chip> {
  core = @chips(:core)
  if core.is_empty() { @reach() } else { core }
}

// The disputed chips, beginning with those that have the most speakers on their smaller side.
pub fn Territory.sharpest_disputes(self) -> List<Chip> {
  @chips(:disputed).into_list().sorted_by(chip => -min(@votes(chip).yes, @votes(chip).no))
}

// The speakers who gave any chip for the word.
pub fn users(survey: Survey, word: Word) -> List<SpeakerId> {
  claim every id: SpeakerId {
    result.has(id)
      == (survey.speakers.get(id) is some(speaker)
        and word.spellings.any(spelling => speaker.knows(spelling)))
  }

  // Nobody is listed twice, however many of its spellings they gave.
  claim result.size == survey.speakers.values()
    .count(speaker => word.spellings.any(spelling => speaker.knows(spelling)))

  var found = List<SpeakerId>()
  for id, speaker in survey.speakers {
    if word.spellings.any(spelling => speaker.knows(spelling)) { found.push(id) }
  }

  found
}

pub fn speakers_with(wanted: Stance, survey: Survey, word: Word, chip: Chip) -> List<SpeakerId> {
  claim every id: SpeakerId {
    result.has(id)
      == (survey.speakers.get(id) is some(speaker)
        and stance(speaker, word.spellings, chip) == wanted)
  }

  claim result.size
    == survey.speakers.values().count(speaker => stance(speaker, word.spellings, chip) == wanted)

  var found = List<SpeakerId>()
  for id, speaker in survey.speakers {
    if stance(speaker, word.spellings, chip) == wanted { found.push(id) }
  }

  found
}

// The codes that are listed for a chip add up to the figures beside them, and miss nobody.
pub proof fn lists_match_counts(survey: Survey, word: Word, chip: Chip) {
  spec votes = tally(survey.speakers, word.spellings, chip)
  claim speakers_with(:includes, survey, word, chip).size == votes.yes
  claim speakers_with(:leaves_out, survey, word, chip).size == votes.no
  claim votes.yes + votes.no + speakers_with(:not_shown, survey, word, chip).size
    == users(survey, word).size
  claim users(survey, word).size + speakers_with(:no_answer, survey, word, chip).size
    == survey.speakers.size
}

// A speaker has a best example for each spelling, but a chip that's starred twice is one chip.
pub fn best_examples(speaker: Speaker, word: Word) -> Set<Chip> {
  claim every chip: Chip {
    result.has(chip) == word.spellings.any(id => speaker.best(id) == chip)
  }

  Set.of(word.spellings.filter_map(spelling => speaker.best(spelling)))
}

// How many speakers starred each chip, for those that anyone did.
pub fn stars(survey: Survey, word: Word) -> Map<Chip, Int> {
  claim every chip: Chip {
    (result.get(chip) else 0) == survey.speakers.values()
      .count(speaker => word.spellings.any(id => speaker.best(id) == chip))
  }

  // No star is drawn for nobody, or for more speakers than include its chip.
  claim every chip, count in result {
    1 <= count <= tally(survey.speakers, word.spellings, chip).yes
  }

  var counts = Map<Chip, Int>()
  for _, speaker in survey.speakers {
    invariant every chip: Chip {
      (counts.get(chip) else 0)
        == survey.speakers.values()[..survey.speakers.size - _rest.size()]
          .count(it => word.spellings.any(id => it.best(id) == chip))
    }

    invariant every _, count in counts { count >= 1 }

    spec before = counts
    starred = best_examples(speaker, word)
    for chip in starred {
      invariant every it: Chip {
        (counts.get(it) else 0)
          == (before.get(it) else 0) + Int(starred.has(it) and not _rest.has(it))
      }

      invariant every _, count in counts { count >= 1 }

      counts.get_or_insert(chip, 0) += 1
    }
  }

  counts
}

// The chip that stands for the word: the most starred, and then the most included.
pub fn Territory.focus(self, survey: Survey) -> Chip? {
  starred = stars(survey, @word)
  @reach().into_list().max_by(chip => (starred.get(chip) else 0, @votes(chip).yes))
}
