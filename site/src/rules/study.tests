import json
import ./fixtures {
  backup_without_identities, chips, first_visit, first_visit_in_old_format, identified, person,
  study_of,
}

fn small_study() -> Study {
  var study = Study("Upriver")
  (speaker, red) = (study.add_speaker(person(1)), study.add_spelling("kira", "red"))
  study.mark(speaker, red, :include, chips("B2"))
  study.set_name(speaker, "Rosa")
  study.set_comment(speaker, red, "Like annatto")
  study
}

test "a removed speaker leaves no notes, and their code isn't used again" {
  var study = small_study()
  expect json.encode(study).contains("Rosa")
  study.remove_speaker(SpeakerId(1))
  expect not json.encode(study).contains("Rosa") and not json.encode(study).contains("annatto")
  expect code(study.add_speaker(person(2))) == "S02"
}

test "a removal is remembered, until it's undone or a backup that has the speaker is opened" {
  (older, before) = (study_of(["kira: F1"]), study_of(["kira: F1", "kira: F2"]))
  var study = copy before
  study.remove_speaker(SpeakerId(2))
  study.restore_backup(older)
  expect read_saved(json.encode(study))?.study.removed == Set.of([person(2)])
  if each(false, true) { study.restore_backup(before) } else { study.restore(before) }
  expect study == before
}

test "a study that has someone whom it removed isn't read" {
  var study = study_of(["kira: F1", "kira: F2"])
  study.remove_speaker(SpeakerId(2))
  expect read_saved(json.encode(study).replace("{person(2)}", "{person(1)}")) is none
}

test "a removed spelling takes its answers and comments with it" {
  var study = small_study()
  study.remove_spelling(SpellingId(1))
  expect study.survey.speakers.all((_, speaker) => not speaker.knows(SpellingId(1)))
  expect study.comment(SpeakerId(1), SpellingId(1)) == "" and study.name(SpeakerId(1)) == "Rosa"
}

test "a study reads back, unless it has been edited to break a rule" {
  text = json.encode(small_study())
  expect json.try_decode<Study>(text) == small_study()
  expect json.try_decode<Study>(text.replace(`"unseen":[]`, `"unseen":[1]`)) is none
  expect json.try_decode<Study>(text.replace(`"chips":[1]`, `"chips":[1],"best":2`)) is none
  expect json.try_decode<Study>(text.replace(`"chips":[1]`, `"chips":[330]`)) is none
}

test "a study in the old format is read, and is held to the same rules" {
  text = first_visit_in_old_format()
  expect identified(read_backup(text)?.study) == first_visit()
  expect read_backup(text.replace(`"chips":[135,`, `"chips":[20,135,`)) is none
  expect read_backup(text.replace(`"chips":[135,`, `"best":2,"chips":[135,`)) is none
  expect identified(
    read_backup(text.replace(`"answers":[`, `"answers":[[3,{"chips":[1]}],`))?.study
  ) == first_visit()
}

test "a study without identities is read, and keeps the first that it's given" {
  expect read_backup(backup_without_identities)?.study.unidentified() == [SpeakerId(1)]
  var study =
    identified(read_backup(backup_without_identities)?.study) else panic("it was just read")
  study.identify(SpeakerId(1), person(2))
  expect study == small_study()
}

test "a study that has an identity twice isn't read" {
  text = json.encode(study_of(["kira: F1", "kira: F2"]))
  expect read_saved(text.replace("{person(2)}", "{person(3)}")) is not none
  expect read_saved(text.replace("{person(2)}", "{person(1)}")) is none
}

test "a study with a blank spelling, or the same spelling twice, isn't read" {
  text = json.encode(study_of(["kirá: F1; wenko: F20"]))
  expect json.try_decode<Study>(text.replace("wenko", "kira")) is not none
  for bad in ["", " \u{a0}", "kirá", " KIRA\u{301}"] {
    expect json.try_decode<Study>(text.replace("wenko", bad)) is none
  }
}

// The study has spellings 1 and 2, and this moves S01's chips or comment for 2 to another id.
fn with_stray(what: Str, id: Int) -> Text {
  var study = study_of(["kira: F1; wenko: B2"])
  study.set_comment(SpeakerId(1), SpellingId(2), "Leaves")
  json.encode(study).replace("[2,{what}", "[{id},{what}")
}

test "chips or a comment for a spelling that isn't in the study aren't read" {
  what = each(`{"chips"`, `"Leaves"`)
  expect json.try_decode<Study>(with_stray(what, 2)) is not none
  expect json.try_decode<Study>(with_stray(what, each(0, 3, 4))) is none
}

test "a saved study loses those, and nothing else" {
  id = each(0, 3, 4)
  var without_chips = study_of(["kira: F1; wenko:"])
  without_chips.set_comment(SpeakerId(1), SpellingId(2), "Leaves")
  expect read_saved(with_stray(`{"chips"`, id))
    == Reading { study: without_chips, had_strays: true }
  expect read_saved(with_stray(`"Leaves"`, id))?.study.survey
    == study_of(["kira: F1; wenko: B2"]).survey
  expect read_saved(with_stray(`"Leaves"`, id).replace(`"next_speaker":2`, `"next_speaker":1`))
    is none
}

// The pattern stops compiling when a Study gets another field.
test "Unchecked has every field of a Study, and saves it in the same way" {
  Study { survey, notes, next_speaker, is_example, identities, removed } = small_study()
  unchecked = Unchecked { survey, notes, next_speaker, is_example, identities, removed }
  expect json.encode(unchecked) == json.encode(small_study())
}

test "a comment on a spelling that's gone isn't kept" {
  var study = small_study()
  study.set_comment(SpeakerId(1), SpellingId(2), "Too late")
  expect study == small_study()
}

test "a backup that opens can take more speakers and words, whatever its counts" (count: Int) {
  field = each("next_speaker", "next_id")
  text = json.encode(study_of(["kira: F1"])).replace("\"{field}\":2", "\"{field}\":{count}")
  var study = read_backup(text)?.study else {
    expect count < 2 or count > 1_000_000_000
    return
  }

  (speaker, spelling) = (study.add_speaker(person(2)), study.add_spelling("wenko", ""))
  study.separate(spelling)
  expect study.survey.speakers.has(speaker)
    and read_saved(json.encode(study)) == Reading { study, had_strays: false }
}

test "new speakers come in the order of their codes, however the file lists them" {
  text = json.encode(study_of(["a: F1", "a: F2"], device: 2))
    .replace(`[1,{"stet`, `[100,{"stet`)
    .replace(`[1,"0000`, `[100,"0000`)
    .replace(`"next_speaker":3`, `"next_speaker":101`)
  var study = Study("Downriver")
  study.bring_in(read_backup(text)?.study else panic("it's still a backup"), Choices {})
  expect [1, 2].map(it => study.origin(SpeakerId(it))?.speaker) == [SpeakerId(2), SpeakerId(100)]
}

test "an answer that I erased isn't filled in again unless I choose that" {
  file = study_of(["a: *F1"])
  var study = copy file
  study.mark(SpeakerId(1), SpellingId(1), :erase, chips("F1"))
  erased = copy study
  study.bring_in(file, Choices {})
  expect study == erased
  study.bring_in(file, Choices { replaced: Set.of([Entry.answer(SpeakerId(1), SpellingId(1))]) })
  expect study == file
}
