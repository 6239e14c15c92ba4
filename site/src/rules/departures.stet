// How far each speaker's use of a word is from its core, to know whom to ask about it again.
import ./agreement { Territory, stance, users }
import ./chart { Chip, all_chips }
import ./speaker { Speaker }
import ./study { SpeakerId, Survey }

pub data Departure { drops: Size, adds: Size }

pub fn Departure.total(self) -> Int { @drops + @adds }

// A core chip that they weren't shown isn't one that they rejected, so it isn't dropped.
fn departure(speaker: Speaker, territory: Territory) -> Departure {
  spec spellings = territory.word.spellings
  claim result.drops == all_chips().count(
    chip => territory.standing(chip) == :core
      and spellings.any(id => speaker.knows(id) and speaker.saw(id, chip))
      and not spellings.any(id => speaker.gave(id, chip))
  )

  claim result.adds == all_chips().count(
    chip => territory.standing(chip) != :core and spellings.any(id => speaker.gave(id, chip))
  )

  // Nobody is said to differ if they agree with the core on every chip that they were shown, and
  // nobody else is said not to.
  claim (result.total() == 0) == every chip: Chip {
    if spellings.any(id => speaker.knows(id) and speaker.saw(id, chip)) {
      spellings.any(id => speaker.gave(id, chip)) == (territory.standing(chip) == :core)
    }
  }

  var drops = 0, adds = 0
  for chip in all_chips() {
    is_core = territory.standing(chip) == :core
    match stance(speaker, territory.word.spellings, chip) {
      :leaves_out => if is_core { drops += 1 }
      :includes => if not is_core { adds += 1 }
      :not_shown | :no_answer => {}
    }
  }

  Departure { drops, adds }
}

// There's one for each speaker who gave chips for the word, as long as it has a core.
pub fn departures(survey: Survey, territory: Territory) -> Map<SpeakerId, Departure> {
  spec has_core = any chip: Chip { territory.standing(chip) == :core }
  claim every id: SpeakerId {
    result.has(id) == (has_core and users(survey, territory.word).has(id))
  }

  claim every id, figures in result {
    survey.speakers.get(id) is some(speaker) and figures == departure(speaker, territory)
  }

  var found = Map<SpeakerId, Departure>()
  if territory.chips(:core).is_empty() { return found }
  for id, speaker in survey.speakers {
    if territory.word.spellings.any(spelling => speaker.knows(spelling)) {
      found[id] = departure(speaker, territory)
    }
  }

  found
}

pub table Order  | label: Str {
  by_code        | "By code"
  most_different | "Most different first"
}

pub fn Order.arrange(
  self,
  speakers: [SpeakerId],
  figures: Map<SpeakerId, Departure>,
) -> List<SpeakerId> {
  claim is_permutation(result, speakers)
  claim every at in 1..result.size { may_precede(self, result[at - 1], result[at], figures) }

  match self {
    :by_code => speakers.sorted_by(id => Int(id))
    :most_different => speakers.sorted_by(id => (rank(figures.get(id)), Int(id)))
  }
}

spec fn may_precede(
  order: Order,
  a: SpeakerId,
  b: SpeakerId,
  figures: Map<SpeakerId, Departure>,
) -> Bool {
  is_by_code = Int(a) <= Int(b)
  if order == :by_code { return is_by_code }
  first = figures.get(a) else return not figures.has(b) and is_by_code
  second = figures.get(b) else return true
  lead = first.drops + first.adds - (second.drops + second.adds)
  lead > 0 or (lead == 0 and is_by_code)
}

// The lowest comes first. Someone with no figures follows even those who don't differ at all.
fn rank(figures: Departure?) -> Int {
  if figures is some(it) { -it.total() } else { 1 }
}
