// Helpers that let tests name chips as the chart does, and write out a small study.
import ./chart { Chip, all_chips, chip_name, hue_count }
import ./lexicon { Word }
import ./speaker { SpellingId }
import ./study { Identity, SpeakerId, Study }

pub fn chip(name: Str) -> Chip {
  all_chips().first_where(it => chip_name(it) == name) else panic("no chip has that name")
}

// Takes one chip's name, or two corners such as "E16-G25".
fn block(name: Str) -> List<Chip> {
  (start, some(end)) = name.cut('-') else return [chip(name)]
  (first, last) = (chip(start), chip(end))
  all_chips()
    .filter(it => first <= it <= last and first % hue_count <= it % hue_count <= last % hue_count)
}

// Takes chips and blocks with spaces between them, such as "F40 E1-G2".
pub fn chips(names: Str) -> Set<Chip> { Set.of(names.words().list().flat_map(name => block(name))) }

pub fn names(found: Set<Chip>) -> Text { found.keys().sorted().map(it => chip_name(it)).join(" ") }

// The identity that `study_of` gives the speaker with this number.
pub fn person(number: Int, device: u64 = 1) -> Identity {
  Identity { high: device, low: u64(number) }
}

// Gives a study from an earlier release the identities that `study_of` would.
pub fn identified(found: Study?) -> Study? {
  var study = try found
  for id in study.unidentified() { study.identify(id, person(Int(id))) }
  study
}

// Makes a study from a line for each speaker, such as "kira: F1 *F2; unseen: F3". A * is a star,
// and the unseen chips are for all of their words.
pub fn study_of(lines: [Str], device: u64 = 1) -> Study {
  var study = Study("Test")
  for at, line in lines {
    speaker = study.add_speaker(person(at + 1, device: device))
    for part in line.split(';') {
      (label, some(listed)) = part.trim().cut(':') else continue
      given = chips(listed.replace("*", ""))
      if label == "unseen" {
        first = study.survey.lexicon.spellings.keys().first() else panic("a word comes first")
        study.mark(speaker, first, :unseen, given, scope: :all_words)
        continue
      }

      spelling = find_spelling(study, label) else study.add_spelling(label, "")
      study.mark(speaker, spelling, :include, given)
      for name in listed.words() {
        if name.strip_prefix("*") is some(best) {
          study.click(speaker, spelling, :star, chip(best))
        }
      }
    }
  }

  study
}

// S03 gave kira without seeing hues 21 to 30, and nobody has been asked about suki yet.
pub fn first_visit() -> Study {
  study_of(["kira: E16-G25; suki:", "kira: E16-G25", "unseen: B21-I30; kira: E16-G20"])
}

// Two speakers agree on kira, and S03 has given nothing yet.
pub fn agreed_kira() -> Study {
  var study = study_of(["kira: E16-G25 *G24", "kira: E16-G25", ""])
  study.set_comment(SpeakerId(1), spelling(study, "kira"), "like annatto")
  study
}

// kira is the same as quira and partly overlaps wana. Only S03 gave suki, and S04 has given
// nothing.
pub fn four_words() -> Study {
  var study = study_of([
    "kira: F1 F2; quira: F1 F2; wana: F2 F3",
    "kira: F1 F2; quira: F1 F2; wana: F3 F4",
    "suki: F20 F21; unseen: F22",
    "",
  ])
  study.set_title("Upriver")
  study
}

fn numbers(listed: [Chip]) -> Text { listed.map(it => "{it}").join(",") }

// The same study as the page saved it when what was shown was kept once for each speaker.
pub fn first_visit_in_old_format() -> Text {
  speakers = [(1, "", "E16-G25"), (2, "", "E16-G25"), (3, "B21-I30", "E16-G20")].map(
    ((id, unseen, given)) => {
      hidden = chips(unseen)
      `[ID,{"shown":[SHOWN],"answers":[[1,{"chips":[GIVEN]}]]}]`
        .replace("ID", "{id}")
        .replace("SHOWN", numbers(all_chips().filter(it => not hidden.has(it))))
        .replace("GIVEN", numbers(block(given)))
    }
  )

  `{"survey":{"title":"Test","lexicon":{"spellings":[[1,{"text":"kira","gloss":"","group":1}],`
    + `[2,{"text":"suki","gloss":"","group":2}]],"next_id":3},"speakers":[`
    + speakers.join(",")
    + `]},"notes":[],"next_speaker":4,"is_example":false}`
}

// As the last release before identities saved it.
pub const backup_without_identities = `{"survey":{"title":"Upriver","lexicon":{"spellings":[[1,{"text":"kira","gloss":"red","group":1}]],"next_id":2},"speakers":[[1,{"stet_version":2,"unseen":[],"answers":[[1,{"chips":[1],"unseen":[]}]]}]]},"notes":[[1,{"name":"Rosa","comments":[[1,"Like annatto"]]}]],"next_speaker":2,"is_example":false}`

fn find_spelling(study: Study, text: Str) -> SpellingId? {
  spellings = study.survey.lexicon.spellings
  spellings.keys().first_where(id => spellings.get(id)?.text == text)
}

pub fn spelling(study: Study, text: Str) -> SpellingId {
  find_spelling(study, text) else panic("no such spelling")
}

pub fn word(study: Study, text: Str) -> Word {
  study.survey.lexicon.word(spelling(study, text)) else panic("every spelling is in a word")
}
