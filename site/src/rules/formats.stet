// How a study is saved, and how those that earlier releases saved are read.
part of study

// The version keeps an earlier release from reading this, and saving it without its identities.
pub Study is Json {
  is_saved = true
  version = 2

  fn upgrade(take old: StudyV1) -> Study {
    Study {
      survey: old.survey,
      notes: old.notes,
      next_speaker: old.next_speaker,
      is_example: old.is_example,
    }
  }
}

// A study as earlier releases saved one.
type StudyV1 {
  survey: Survey,
  notes: Map<SpeakerId, Notes> = Map(),
  next_speaker: Int = 1,
  is_example: Bool = false,
}
  claim every id, _ in @survey.speakers { Int(id) < @next_speaker }
  claim every id, _ in @notes { @survey.speakers.has(id) }
  claim every _, speaker in @survey.speakers {
    every id in speaker.spellings() { @survey.lexicon.spellings.has(id) }
  }
  claim every _, notes in @notes {
    every id, _ in notes.comments { @survey.lexicon.spellings.has(id) }
  }

pub StudyV1 is Json

// A Study's fields, without its claims. It must have them all, or a study that's read through it
// would silently lose one.
data Unchecked {
  survey: Survey,
  notes: Map<SpeakerId, Notes> = Map(),
  next_speaker: Int = 1,
  is_example: Bool = false,
  identities: Map<SpeakerId, Identity> = Map(),
  removed: Set<Identity> = Set(),
}

Unchecked is Json {
  is_saved = true
  version = 2

  fn upgrade(take old: UncheckedV1) -> Unchecked {
    Unchecked {
      survey: old.survey,
      notes: old.notes,
      next_speaker: old.next_speaker,
      is_example: old.is_example,
    }
  }
}

// The same for a StudyV1.
data UncheckedV1 {
  survey: Survey,
  notes: Map<SpeakerId, Notes> = Map(),
  next_speaker: Int = 1,
  is_example: Bool = false,
}

UncheckedV1 is Json

// `had_strays` says that chips or comments were dropped, for a word that isn't in the study.
pub data Reading { study: Study, had_strays: Bool }

// Reads a backup or the browser's own copy. The first release could save chips or a comment for a
// word that another tab had just removed. Nobody could see those, so they're dropped.
pub fn read_saved(text: Str) -> Reading? {
  if json.try_decode<Study>(text) is some(study) { return Reading { study, had_strays: false } }
  var found = try json.try_decode<Unchecked>(text)
  known = copy found.survey.lexicon.spellings
  for _, edit speaker in found.survey.speakers {
    for id in speaker.spellings().filter(it => not known.has(it)) { speaker.forget(id) }
  }

  for _, edit notes in found.notes { notes.comments.retain((id, _) => known.has(id)) }
  Reading { study: try json.try_decode<Study>(json.encode(found)), had_strays: true }
}

// Ids count up from 1, a click at a time, so only a damaged file has a count outside this range.
// Near the largest Int, one would leave no id for the next speaker or word.
pub fn read_backup(text: Str) -> Reading? {
  reading = try read_saved(text)
  counts = [reading.study.next_speaker, reading.study.survey.lexicon.next_id]
  if counts.all(count => 1 <= count <= 1_000_000_000) { reading } else { none }
}
