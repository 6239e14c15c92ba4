// Helpers that let tests name chips as the chart does, and write out a small study.
import ./chart { Chip, all_chips, chip_name }
import ./lexicon { Word }
import ./speaker { SpellingId }
import ./study { Study }

pub fn chip(name: Str) -> Chip {
  all_chips().first_where(it => chip_name(it) == name) else panic("no chip has that name")
}

// Takes names with spaces between them, such as "F40 F1".
pub fn chips(names: Str) -> Set<Chip> { Set.of(names.words().list().map(name => chip(name))) }

pub fn names(found: Set<Chip>) -> Text { found.keys().sorted().map(it => chip_name(it)).join(" ") }

// Makes a study from a line for each speaker, such as "kira: F1 *F2; unseen: F3". A * is a star.
pub fn study_of(lines: [Str]) -> Study {
  var study = Study("Test")
  for line in lines {
    speaker = study.add_speaker()
    for part in line.split(';') {
      (label, some(listed)) = part.trim().cut(':') else continue
      given = chips(listed.replace("*", ""))
      if label == "unseen" {
        first = study.survey.lexicon.spellings.keys().first() else panic("a word comes first")
        study.mark(speaker, first, :unseen, given)
        continue
      }

      spelling = find_spelling(study, label) else study.add_spelling(label, "")
      study.mark(speaker, spelling, :include, given)
      for name in listed.words() {
        if name.strip_prefix("*") is some(best) {
          study.click(speaker, spelling, :star, chip(best))
        }
      }
    }
  }

  study
}

fn find_spelling(study: Study, text: Str) -> SpellingId? {
  spellings = study.survey.lexicon.spellings
  spellings.keys().first_where(id => spellings.get(id)?.text == text)
}

pub fn spelling(study: Study, text: Str) -> SpellingId {
  find_spelling(study, text) else panic("no such spelling")
}

pub fn word(study: Study, text: Str) -> Word {
  study.survey.lexicon.word(spelling(study, text)) else panic("every spelling is in a word")
}
