// The answers as a table, for a spreadsheet or a statistics program.
import csv
import ../drawing/paint { color_of, hex }
import ../rules/agreement { best_examples, stance, users }
import ../rules/chart { all_chips, chip_name }
import ../rules/study { Survey, code }

// Has a row for each chip, for each word that each speaker gave. Combined spellings are one word.
pub fn answers_csv(survey: Survey) -> Text {
  var table = csv.Writer.for_people(',')
  table.write_row(["speaker", "word", "chip", "color", "answer", "best_example"])
  for word in survey.lexicon.words() {
    for id in users(survey, word) {
      speaker = survey.speakers.get(id) else panic("a user is a speaker")
      best = best_examples(speaker, word)
      for chip in all_chips() {
        answer = stance(speaker, word.spellings, chip).name
        is_best = if best.has(chip) { "yes" } else { "no" }
        table.write_row([
          code(id),
          word.label,
          chip_name(chip),
          hex(color_of(chip)),
          answer,
          is_best,
        ])
      }
    }
  }

  // Without this mark, Excel garbles letters such as ɨ.
  "\u{feff}{table.take_text()}"
}
