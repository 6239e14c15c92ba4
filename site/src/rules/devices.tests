// Passes backups between three devices, and compares each with a plain model. That's written from
// README.md, knows people by identity and spellings by letter, and shares no code with bringing in.
import json
import ./fixtures { chip, person }
import ./marking { Tool }
import ./speaker { Speaker, SpellingId }
import ./study { Choices, Entry, Identity, SpeakerId, Study, read_backup }

// With so few of each, steps often meet.
type Few = Int where 0 <= it <= 2
type Letter = Int where 0 <= it <= 5

const letters = ["a", "A", "b", "B", "c", "d"]
const texts = [" ", "one", "two"]
const spots = ["F1", "F2", "A0"]

// Which of the file's speakers and spellings are unticked, and whose entries are replaced.
data Ticks { speaker: Few?, spelling: Few?, names: Few, answers: Few, comments: Few }

type Step =
  | add_speaker
  | remove_speaker(Few)
  | add_spelling(Letter, Few)
  | remove_spelling(Few)
  | combine(Few, Few)
  | click(Few, Few, Tool, Few)
  | name(Few, Few)
  | comment(Few, Few, Few)
  | bring_in(Few, Ticks)

type Steps = List<(Few, Step)> where it.size <= 40

data Person {
  identity: Identity,
  code: Int,
  origin: Text?,
  unanswered: Text,
  // The keys are "name", or such as "answer a" and "comment a". Nothing blank is here.
  said: Map<Text, Text>,
}

// `word` is the letter of its word's first spelling.
data Term { letter: Text, text: Text, gloss: Text, word: Text }
data Model { title: Text, people: List<Person>, terms: List<Term> }

fn describe(speaker: Speaker, id: SpellingId) -> Text {
  spots
    .map(chip)
    .map(it => "{speaker.gave(id, it)} {speaker.saw(id, it)} {speaker.best(id) == it}")
    .join(",")
}

fn model_of(study: Study) -> Model {
  spellings = study.survey.lexicon.spellings
  terms = spellings.map((_, it) => {
    first = spellings.values().first_where(other => other.group == it.group) else it
    Term {
      letter: it.text.lower_ascii(),
      text: it.text,
      gloss: it.gloss,
      word: first.text.lower_ascii(),
    }
  })

  people = study.survey.speakers.map((id, speaker) => {
    var said = Map<Text, Text>()
    said["name"] = study.name(id)
    for spelling, it in spellings {
      said["comment {it.text.lower_ascii()}"] = study.comment(id, spelling)
      if speaker.has_answered(spelling) {
        said["answer {it.text.lower_ascii()}"] = describe(speaker, spelling)
      }
    }

    said.retain((_, text) => not text.is_blank())
    Person {
      identity: study.identity(id) else panic("everyone here has an identity"),
      code: Int(id),
      origin: study.origin(id).map(it => "{Int(it.speaker)} in {it.title}"),
      unanswered: describe(speaker, SpellingId(0)),
      said,
    }
  })

  Model { title: study.survey.title, people, terms }
}

fn Model.bring_in_terms(edit self, file: Model, ticks: Ticks) {
  mine = copy @terms
  for at, theirs in file.terms {
    if mine.find_where(it => it.letter == theirs.letter) is some(known) {
      if mine[known].gloss == "" { @terms[known].gloss = theirs.gloss }
    } else if ticks.spelling != at {
      mates = file.terms.filter(it => it.word == theirs.word)
      among_mine = mates.flat_map(mate => mine.filter(it => it.letter == mate.letter))
      among_all = mates.flat_map(mate => @terms.filter(it => it.letter == mate.letter))
      @terms.push(Term {
        ..theirs,
        word: (among_mine + among_all).first()?.word else theirs.letter,
      })
    }
  }
}

// A study, and what the model remembers of its past.
data Device { study: Study, last_code: Int = 0, removed: List<Identity> = [] }

fn Device.expected(edit self, file: Model, ticks: Ticks) -> Model {
  var model = model_of(@study)
  model.bring_in_terms(file, ticks)
  for at, theirs in file.people {
    if not model.people.any(it => it.identity == theirs.identity) {
      if @removed.has(theirs.identity) or ticks.speaker == at { continue }
      @last_code += 1
      model.people.push(Person {
        ..theirs,
        code: @last_code,
        origin: "{theirs.code} in {file.title}",
        said: Map(),
      })
    }

    place = model.people.find_where(it => it.identity == theirs.identity)
      else panic("they're here by now")
    for key, text in theirs.said {
      (kind, letter) = key.cut(' ')
      if letter is some(wanted) and not model.terms.any(it => it.letter == wanted) { continue }
      chosen = match kind {
        "name" => ticks.names
        "answer" => ticks.answers
        else => ticks.comments
      }

      if chosen == place or not model.people[place].said.has(key) {
        model.people[place].said[key] = text
      }
    }
  }

  model
}

// Steps go by position, and one that's past the end gets an id that nothing has.
fn speaker_at(study: Study, at: Few?) -> SpeakerId {
  study.survey.speakers.keys().get(at else return SpeakerId(0)) else SpeakerId(0)
}

fn spelling_at(study: Study, at: Few?) -> SpellingId {
  study.survey.lexicon.spellings.keys().get(at else return SpellingId(0)) else SpellingId(0)
}

fn Device.bring_in(edit self, backup: Str, ticks: Ticks) {
  file = read_backup(backup)?.study else panic("a backup reads back")
  var choices = Choices {
    speakers_left_out: Set.of([speaker_at(file, ticks.speaker)]),
    spellings_left_out: Set.of([spelling_at(file, ticks.spelling)]),
    replaced: Set.of([Entry.name(speaker_at(@study, ticks.names))]),
  }

  for id, _ in @study.survey.lexicon.spellings {
    choices.replaced.add(:answer(speaker_at(@study, ticks.answers), id))
    choices.replaced.add(:comment(speaker_at(@study, ticks.comments), id))
  }

  wanted = @expected(model_of(file), ticks)
  @study.bring_in(file, choices)
  expect model_of(@study) == wanted
  once = json.encode(@study)
  @study.bring_in(file, choices)
  expect json.encode(@study) == once
}

fn follow(edit devices: List<Device>, seat: Few, step: Step) {
  if step is :bring_in(from, ticks) {
    backup = json.encode(devices[from].study)
    return devices[seat].bring_in(backup, ticks)
  }

  edit device = devices[seat]
  was = copy device.study
  match step {
    :add_speaker => {
      device.last_code += 1
      _ = device.study.add_speaker(person(device.last_code, device: u64(seat)))
    }
    :remove_speaker(who) => if was.identity(speaker_at(was, who)) is some(identity) {
      device.removed.push(identity)
      device.study.remove_speaker(speaker_at(was, who))
    }
    :add_spelling(letter, gloss) => _ = device.study.add_spelling(
      letters[letter],
      texts[gloss],
    ) catch _ {
      return
    }
    :remove_spelling(which) => device.study.remove_spelling(spelling_at(was, which))
    :combine(a, b) => device.study.combine(spelling_at(was, a), spelling_at(was, b))
    :click(who, which, tool, spot) =>
      device.study.click(speaker_at(was, who), spelling_at(was, which), tool, chip(spots[spot]))
    :name(who, text) => device.study.set_name(speaker_at(was, who), texts[text])
    :comment(who, which, text) =>
      device.study.set_comment(speaker_at(was, who), spelling_at(was, which), texts[text])
    :bring_in(_, _) => {}
  }
}

test "however backups go round, each comes in as the model says, and only once" (
  steps: Steps,
  last: Ticks,
) {
  set_time_limit(120s)
  var devices = ["Downriver", "Upriver", "Lake"].map(title => Device { study: Study(title) })

  // Two devices begin with the same speaker, and differ over all that they said.
  ticks = Ticks { speaker: none, spelling: none, names: 2, answers: 2, comments: 2 }
  start: List<(Few, Step)> = [
    (0, :add_speaker),
    (0, :add_spelling(0, 0)),
    (0, :click(0, 0, :star, 0)),
    (0, :name(0, 1)),
    (0, :comment(0, 0, 1)),
    (1, :add_speaker),
    (1, :add_spelling(2, 1)),
    (1, :bring_in(0, ticks)),
    (1, :click(1, 1, :unseen, 1)),
    (1, :name(1, 2)),
    (1, :comment(1, 1, 2)),
  ]
  for (seat, step) in start + steps { follow(edit devices, seat, step) }
  for seat in 0..3 {
    for from in 0..3 { follow(edit devices, seat, :bring_in(from, last)) }
  }
}
