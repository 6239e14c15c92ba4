// An invented study for a first visit. No real language or person is in it.
import random
import ./rules/chart { Chip, all_chips, hue_count, hue_of, row_of }
import ./rules/speaker { SpellingId }
import ./rules/study { Identity, SpeakerId, Study }

// An oval on the chart. `play` is how far speakers differ about it.
data Oval {
  hue: F64,
  row: F64,
  half_width: F64,
  half_height: F64,
  play: F64,
  has_grays: Bool = false,
}

// `speakers` has a digit for each speaker who gives the word.
table InventedWord | text: Str | gloss: Str           | speakers: Str | oval: Oval {
  red              | "kirá"    | "red, annatto"       | "12345"       | Oval { hue: 0.4, row: 5.1, half_width: 4.8, half_height: 2.5, play: 1.0 }
  red_again        | "quirá"   | "red, annatto"       | "5678"        | Oval { hue: 0.4, row: 5.1, half_width: 4.8, half_height: 2.5, play: 1.0 }
  yellow           | "tsomi"   | "ripe, yellow"       | "12345678"    | Oval { hue: 6.8, row: 2.8, half_width: 4.8, half_height: 2.3, play: 1.0 }
  grue             | "wenko"   | "green and blue"     | "12345678"    | Oval { hue: 19.5, row: 4.4, half_width: 9.0, half_height: 3.2, play: 1.2 }
  leaf             | "ñaipa"   | "new leaf"           | "124568"      | Oval { hue: 15.0, row: 3.6, half_width: 2.6, half_height: 1.5, play: 0.5 }
  purple           | "mɨtsá"   | "palm fruit, purple" | "23468"       | Oval { hue: 32.0, row: 5.4, half_width: 4.0, half_height: 2.3, play: 1.5 }
  dark             | "yorɨ"    | "dark, night"        | "12345678"    | Oval { hue: 26.0, row: 8.6, half_width: 11.0, half_height: 2.3, play: 1.1, has_grays: true }
  pale             | "pashe"   | "white, pale"        | "12345678"    | Oval { hue: 33.0, row: 0.4, half_width: 8.0, half_height: 2.3, play: 1.1, has_grays: true }
}

const names = ["Rosa", "Elías", "Delia", "Mateo", "Irene", "Julio", "Noemí", "Abel"]

const comments: List<(Int, InventedWord, Text)> = [
  (1, :red, "The color of the paste for painting faces. The pink ones are “kirá, but washed”."),
  (5, :red_again, "Asked again in a second session, and written down by another of the team."),
  (1, :grue, "The river and the forest are both wenko, “one far and one near”."),
  (4, :grue, "Says that younger people use the Spanish word for the sky."),
  (7, :grue, "Rain ended the session before the blues and purples."),
  (2, :leaf, "“All ñaipa is wenko, but it's wenko that's still a child.”"),
  (3, :purple, "Hesitated. Said that it's the name of the fruit, and not quite a color."),
  (6, :yellow, "Plantains are tsomi first, and some go on to be quirá."),
  (8, :dark, "Includes deep water."),
]

// How far a chip is from the oval's middle, where 1 is on its rim.
fn Oval.distance(self, chip: Chip) -> F64 {
  down = (F64(row_of(chip)) - @row) / @half_height
  hue = hue_of(chip) else return if @has_grays { down.abs() - 0.2 } else { 9.0 }
  gap = (F64(hue) - @hue).abs()
  across = min(gap, F64(hue_count) - gap) / @half_width
  (across * across + down * down).sqrt()
}

fn Oval.varied(self, edit rng: random.Rng) -> Oval {
  Oval {
    ..self,
    hue: @hue + @play * (2.0 * rng.float() - 1.0),
    row: @row + @play * (0.7 * rng.float() - 0.35),
    half_width: @half_width + @play * (2.4 * rng.float() - 1.2),
    half_height: @half_height + @play * (0.8 * rng.float() - 0.4),
  }
}

fn circle(edit study: Study, id: SpeakerId, spelling: SpellingId, oval: Oval) {
  study.mark(id, spelling, :include, Set.of(all_chips().filter(chip => oval.distance(chip) <= 1.0)))
  speaker = study.survey.speakers.get(id) else panic("the example has that speaker")
  best = speaker.territory([spelling]).into_list().min_by(chip => oval.distance(chip)) else return
  study.click(id, spelling, :star, best)
}

// The invented speakers have the first codes, and nobody who is added later gets one of those.
pub fn has_invented_speakers(study: Study) -> Bool {
  study.is_example and study.survey.speakers.any((id, _) => Int(id) <= names.size)
}

pub fn example_study() -> Study {
  var study = Study("Río Imaginario")
  var rng = random.new(7)
  study.is_example = true
  for at, name in names {
    id = study.add_speaker(Identity { high: 0, low: u64(at) })
    study.set_name(id, name)
  }

  unseen = Set.of(all_chips().filter(chip => hue_of(chip) is some(24..=35)))
  for word in InventedWord.all {
    spelling = study.add_spelling(word.text, word.gloss) catch _ { panic("the spellings differ") }

    // As on the page, what wasn't shown is marked once there's a word to record.
    if word == InventedWord.all[0] { study.mark(SpeakerId(7), spelling, :unseen, unseen) }
    for digit in word.speakers.bytes {
      circle(edit study, SpeakerId(Int(digit - '0')), spelling, word.oval.varied(edit rng))
    }

    for (number, about, comment) in comments {
      if about == word { study.set_comment(SpeakerId(number), spelling, comment) }
    }
  }

  study
}
