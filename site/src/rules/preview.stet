// What bringing in a file would do. It's read off a trial, so that the two can't disagree.
import unicode
import ./lexicon { is_unwritten }
import ./speaker { SpellingId }
import ./study { Choices, Content, Entry, SpeakerId, Study }

// `mine` is the code that they'd get, and is none if they're left out.
pub data NewSpeaker { key theirs: SpeakerId, mine: SpeakerId?, namesakes: List<SpeakerId> }

// `word` is the label of the word that it would be in, if that has other spellings.
pub data NewSpelling { key theirs: SpellingId, text: Text, gloss: Text, word: Text? }

pub data Meaning { key text: Text, gloss: Text }
pub data Difference { key entry: Entry, mine: Content, theirs: Content }

pub data Preview {
  speakers: List<NewSpeaker>,
  spellings: List<NewSpelling>,
  meanings: List<Meaning>,  // For my spellings that had none.
  additions: List<Entry>,   // For my speakers, where nothing was recorded.
  differences: List<Difference>,
  removed_here: Int,
  removed_there: List<SpeakerId>,
  // The study as it would be, if mine were kept wherever the two differ.
  trial: Study,
}

pub fn Preview.new(
  study: Study,
  file: Study,
  speakers_left_out: Set<SpeakerId>,
  spellings_left_out: Set<SpellingId>,
) -> Preview {
  var trial = copy study
  trial.bring_in(file, Choices { speakers_left_out, spellings_left_out })
  var differences = List<Difference>()
  for entry, theirs in study.offers(file) {
    if study.content(entry) is some(mine) and mine != theirs {
      differences.push(Difference { entry, mine, theirs })
    }
  }

  Preview {
    speakers: study.newcomers(file).map(theirs => NewSpeaker {
      theirs,
      mine: if file.identity(theirs) is some(identity) {
        trial.speaker_with(identity)
      } else {
        none
      },
      namesakes: namesakes(study, file.name(theirs)),
    }),
    spellings: new_spellings(study, file, trial),
    meanings: new_meanings(study, trial),
    additions: trial.entries().filter(
      it => study.survey.speakers.has(it.speaker())
        and study.content(it) is none
        and trial.content(it) is not none
    ),
    differences,
    removed_here: removed_by(study, file).size,
    removed_there: removed_by(file, study),
    trial,
  }
}

pub fn Preview.has_nothing(self) -> Bool {
  @speakers.is_empty()
    and @spellings.is_empty()
    and @meanings.is_empty()
    and @additions.is_empty()
    and @differences.is_empty()
}

fn namesakes(study: Study, name: Str) -> List<SpeakerId> {
  if is_unwritten(name) { return [] }
  study.survey.speakers.keys()
    .filter(id => unicode.name_key(study.name(id)) == unicode.name_key(name))
}

fn new_spellings(study: Study, file: Study, trial: Study) -> List<NewSpelling> {
  lexicon = trial.survey.lexicon
  var found = List<NewSpelling>()
  for theirs, it in file.survey.lexicon.spellings {
    if study.survey.lexicon.find(it.text) is not none { continue }
    word: Text? = if lexicon.find(it.text) is some(id)
        and lexicon.word(id) is some(joined)
        and joined.spellings.size > 1 {
      joined.label
    } else {
      none
    }

    found.push(NewSpelling { theirs, text: it.text, gloss: it.gloss, word })
  }

  found
}

fn new_meanings(study: Study, trial: Study) -> List<Meaning> {
  var found = List<Meaning>()
  for id, was in study.survey.lexicon.spellings {
    if trial.survey.lexicon.spellings.get(id) is some(now) and now.gloss != was.gloss {
      found.push(Meaning { text: now.text, gloss: now.gloss })
    }
  }

  found
}

// The speakers of `keeper` whom `remover` has removed.
fn removed_by(remover: Study, keeper: Study) -> List<SpeakerId> {
  keeper.survey.speakers.keys()
    .filter(id => keeper.identity(id) is some(identity) and remover.has_removed(identity))
}
