import ./fixtures { chips, spelling, study_of, word }
import ./study { Study }

// What each speaker drops and adds for kira.
fn figures(study: Study) -> List<(Int, Int)> {
  found = departures(study.survey, Territory(study.survey, word(study, "kira"), 75))
  found.values().map(it => (Int(it.drops), Int(it.adds)))
}

test "a core chip that wasn't shown isn't dropped, but one that was left out is" {
  all = "kira: F1-F4"
  expect figures(study_of([all, all, all, "kira: F1; unseen: F3 F4"]))
    == [(0, 0), (0, 0), (0, 0), (1, 0)]
}

test "a chip that nobody else was asked about is outside the core, and so is added" {
  expect figures(study_of(["kira: F1 F2", "kira: F1; unseen: F2"])) == [(0, 1), (0, 0)]
}

test "a chip under two spellings is added once, and is dropped if it was shown under either" {
  all = "kira: F1-F3"
  var study = study_of([all, all, all, "quira: F1 F9; unseen: F2 F3; kira: F1 F9"])
  study.mark(SpeakerId(4), spelling(study, "quira"), :seen, chips("F2"))
  expect figures(study)[3] == (0, 1)
  study.combine(spelling(study, "kira"), spelling(study, "quira"))
  expect figures(study)[3] == (1, 1)
}

test "someone whose chips were all erased drops nothing" {
  var study = study_of(["kira: F1", "kira: F1", "kira: F2"])
  study.mark(SpeakerId(3), spelling(study, "kira"), :erase, chips("F2"))
  expect figures(study) == [(0, 0), (0, 0)]
}

test "a word that only one speaker gave, or nobody, has no core to differ from" {
  expect figures(study_of([each("kira: F1", "kira:")])).is_empty()
}

test "codes go by their numbers, whatever order they come in" {
  speakers = [100, 9, 99].map(number => SpeakerId(number))
  tied = Map.of(speakers, id => (id, Departure { drops: 1, adds: 1 }))
  expect each(Order.all).arrange(speakers, tied).map(id => Int(id)) == [9, 99, 100]
}
