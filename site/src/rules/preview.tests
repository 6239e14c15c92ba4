import ./fixtures { spelling, study_of }

const first = SpeakerId(1)
const second = SpeakerId(2)

test "a new speaker is paired with a code, and with each of mine who has their name" {
  var mine = study_of(["", "", ""]), file = study_of(["", "", ""], device: 2)
  mine.set_name(first, "Rosa")
  mine.set_name(second, "ROSA")
  file.set_name(second, "rosa")
  expect Preview(mine, file, Set.of([first]), Set()).speakers == [
    NewSpeaker { theirs: first, mine: none, namesakes: [] },
    NewSpeaker { theirs: second, mine: SpeakerId(4), namesakes: [first, second] },
    NewSpeaker { theirs: SpeakerId(3), mine: SpeakerId(5), namesakes: [] },
  ]
}

test "a known speaker's entries are new or differ, unless they're the same or left out" {
  var mine = study_of(["a: F1; b: F2; c:"]), file = study_of(["e: F5; d: F4; c: F3; b: *F2; a: F1"])
  mine.set_name(first, "Rosa")
  file.set_name(first, "Ana")
  file.set_comment(first, spelling(file, "a"), "Like annatto")
  found = Preview(mine, file, Set(), Set.of([spelling(file, "e")]))
  expect found.differences.map(it => it.entry)
    == [Entry.name(first), :answer(first, spelling(mine, "b"))]
  expect found.additions == [
    Entry.comment(first, spelling(mine, "a")),
    :answer(first, spelling(mine, "c")),
    :answer(first, spelling(found.trial, "d")),
  ]
}

test "a meaning alone is something to bring in, but only where mine is blank" {
  plain = study_of(["a: F1"])
  var glossed = copy plain
  glossed.respell(spelling(plain, "a"), "A", "red")
  found = Preview(plain, glossed, Set(), Set())
  expect found.meanings == [Meaning { text: "a", gloss: "red" }] and not found.has_nothing()
  expect Preview(glossed, plain, Set(), Set()).has_nothing()
}

test "only those removed speakers are counted whom the other study has" {
  var mine = study_of(["", "", ""])
  for id in [second, SpeakerId(3)] { mine.remove_speaker(id) }
  other = study_of(["", ""])
  expect Preview(mine, other, Set(), Set()).removed_here == 1
  expect Preview(other, mine, Set(), Set()).removed_there == [second]
}

test "the order in which chips were marked isn't a difference" {
  (mine, file) = (study_of(["a: F1 F2; unseen: F3 F4"]), study_of(["A: F2 F1; unseen: F4 F3"]))
  expect Preview(mine, file, Set(), Set()).has_nothing()
}
