import ./fixtures { chip, names, spelling, study_of, word }

test "a chip that wasn't shown isn't rejected, and nor is a word that wasn't given" {
  study = study_of([
    "kira: F1 F2 F3 F4; unseen: F9",
    "kira: F1 F2; unseen: F4 F9",
    "kira: F1; unseen: F2 F4 F9",
    "tsoma: F20",
  ])
  kira = Territory(study.survey, word(study, "kira"), 100)
  expect kira.votes(chip("F2")) == Tally { yes: 2, no: 0 }
  expect names(kira.chips(:core)) == "F1 F2"
  expect names(kira.chips(:disputed)) == "F3"
  expect names(kira.chips(:lone)) == "F4"
  expect names(kira.chips(:unseen)) == "F9"
  expect users(study.survey, kira.word).size == 3
}

test "combined spellings count a speaker once, for chips and for stars" {
  var study = study_of(["kira: *F1 F2; quira: *F1 F3", "quira: F1 *F3", "kira: F2"])
  study.combine(spelling(study, "kira"), spelling(study, "quira"))
  kira = Territory(study.survey, word(study, "kira"), 60)
  expect ["F1", "F2", "F3"].all(name => kira.votes(chip(name)) == Tally { yes: 2, no: 1 })
  expect stars(study.survey, kira.word).get(chip("F1")) == 1
}

test "the threshold itself is enough" {
  expect standing(Tally { yes: 3, no: 1 }, 75) == :core
  expect standing(Tally { yes: 3, no: 1 }, 76) == :disputed
  expect standing(Tally { yes: 2, no: 2 }, 51) == :disputed
}

test "the most even split comes first, and a star outweighs a vote" {
  study = study_of(["kira: F1 F2 *F3", "kira: F1 F3", "kira: F1", "kira: F1"])
  kira = Territory(study.survey, word(study, "kira"), 75)
  expect kira.sharpest_disputes() == [chip("F3"), chip("F2")]
  expect kira.focus(study.survey) == chip("F3")
}
