// The study that's open. It's saved in the browser at each change, and each change can be undone.
import json
import ../rules/study { Choices, SpeakerId, Study }
import ./history
import ./identities { identify_backup, identify_open_study, new_identity }
import ./saving

pub live study = saving.store.value
pub live survey = @study.survey
pub live words = @survey.lexicon.words()

// `field` names the field that the change was typed in, if it was.
pub fn change<R: Owned, E>(make_change: pure fn(edit Study) -> R fails E, field: Str = "") -> R
    fails E {
  saving.store.read_again()
  identify_open_study()
  before = copy @study
  outcome = saving.store.change(make_change)
  if @study != before { history.record(before, field) }
  outcome
}

pub fn add_speaker() -> SpeakerId {
  identity = new_identity()
  change(study => study.add_speaker(identity))
}

pub fn make_backup() -> Text {
  identify_open_study()
  json.encode(@study)
}

pub fn replace_study(next: Study) {
  change(study => study = copy next)
  history.note_other_study()
}

// A backup with the open study's title is taken to be a version of it.
pub fn load_backup(take backup: Study) {
  identify_backup(edit backup)
  if backup.survey.title == @survey.title {
    change(study => study.restore_backup(backup))
  } else {
    replace_study(backup)
  }
}

// Returns false, and brings in nothing, if the study is no longer the one that was previewed.
pub fn bring_in(file: Study, choices: Choices, previewed: Study) -> Bool {
  saving.store.read_again()
  if @study != previewed { return false }
  change(study => study.bring_in(file, choices))
  true
}
