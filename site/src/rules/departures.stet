// How far each speaker's use of a word is from its core, to know whom to ask about it again.
import ./agreement { Territory, stance }
import ./chart { all_chips }
import ./speaker { Speaker }
import ./study { SpeakerId, Survey }

pub data Departure { drops: Size, adds: Size }

pub fn Departure.total(self) -> Int { @drops + @adds }

// A core chip that they weren't shown isn't one that they rejected, so it isn't dropped.
fn departure(speaker: Speaker, territory: Territory) -> Departure {
  var drops = 0, adds = 0
  for chip in all_chips() {
    is_core = territory.standing(chip) == :core
    match stance(speaker, territory.word.spellings, chip) {
      :leaves_out => if is_core { drops += 1 }
      :includes => if not is_core { adds += 1 }
      :not_shown | :no_answer => {}
    }
  }

  Departure { drops, adds }
}

// There's one for each speaker who gave chips for the word, as long as it has a core.
pub fn departures(survey: Survey, territory: Territory) -> Map<SpeakerId, Departure> {
  var found = Map<SpeakerId, Departure>()
  if territory.chips(:core).is_empty() { return found }
  for id, speaker in survey.speakers {
    if territory.word.spellings.any(spelling => speaker.knows(spelling)) {
      found[id] = departure(speaker, territory)
    }
  }

  found
}

pub table Order  | label: Str {
  by_code        | "By code"
  most_different | "Most different first"
}

pub fn Order.arrange(
  self,
  speakers: [SpeakerId],
  figures: Map<SpeakerId, Departure>,
) -> List<SpeakerId> {
  match self {
    :by_code => speakers.sorted_by(id => Int(id))
    :most_different => speakers.sorted_by(id => (rank(figures.get(id)), Int(id)))
  }
}

// The lowest comes first. Someone with no figures follows even those who don't differ at all.
fn rank(figures: Departure?) -> Int {
  if figures is some(it) { -it.total() } else { 1 }
}
