// The study that's open. It's saved in the browser at each change, and each change can be undone.
import json
import storage
import uuid
import extra/undo
import ../example { example_study }
import ../rules/study { Choices, Identity, SpeakerId, Study, read_saved }

// Goes up when one study replaces another. Undo keeps a study's codes used, but not the next one's.
var study_number = 0

data Version { study: Study, study_number: Int }

var history = undo.History<Version>.new(200)

// The field that the latest change was typed in, so that a run of typing is one step to undo.
var typing_in = ""

// Undoing past another tab's change would erase it, so the history starts again there.
live store = storage.slot(
  "study",
  example_study(),
  from_text: text => read_saved(text)?.study,
  area: :unsent,
  shows_notice: false,
  on.outside_change: forget_history(),
)

pub live study = @store.value
pub live survey = @study.survey
pub live words = @survey.lexicon.words()
pub live can_undo = @history.can_undo()
pub live can_redo = @history.can_redo()
pub live has_save_failed = @store.has_failed
pub live is_unreadable = @store.is_unreadable

pub fn saved_text() -> Text { Storage.get(:unsent, "study") else "" }

// Call it when a field is entered or typed over, so that Undo can bring its text back.
pub fn end_typing() { @typing_in = "" }

fn forget_history() {
  @history.clear()
  end_typing()
}

pub fn change<R: Owned, E>(make_change: pure fn(edit Study) -> R fails E, field: Str = "") -> R
    fails E {
  @store.read_again()
  identify_speakers()
  before = current_version()
  outcome = @store.change(make_change)
  if @study != before.study {
    if field.is_empty() or field != @typing_in { @history.record(before) }
    @typing_in = field
  }

  outcome
}

fn new_identity() -> Identity { uuid.v4(Random.bytes(16)) }

pub fn add_speaker() -> SpeakerId {
  identity = new_identity()
  change(study => study.add_speaker(identity))
}

// An earlier release's speakers get identities before any backup or step to undo could lack them.
// Saving those as the page opens could write over work that's still being recovered from a crash.
fn identify_speakers() {
  fresh = @study.unidentified().map(id => (id, new_identity()))
  if fresh.is_empty() { return }
  @store.change(study => {
    for (id, identity) in fresh { study.identify(id, identity) }
  })
}

pub fn make_backup() -> Text {
  identify_speakers()
  json.encode(@study)
}

pub fn replace_study(next: Study) {
  change(study => study = copy next)
  @study_number += 1
}

// A backup with the open study's title is taken to be a version of it.
pub fn load_backup(take backup: Study) {
  for id in backup.unidentified() { backup.identify(id, new_identity()) }
  if backup.survey.title == @survey.title {
    change(study => study.restore_backup(backup))
  } else {
    replace_study(backup)
  }
}

// Returns false, and brings in nothing, if the study is no longer the one that was previewed.
pub fn bring_in(file: Study, choices: Choices, previewed: Study) -> Bool {
  @store.read_again()
  if @study != previewed { return false }
  change(study => study.bring_in(file, choices))
  true
}

fn current_version() -> Version { Version { study: @study, study_number: @study_number } }

// The slot's `set` would write over another tab's work, which this tab doesn't hear of while its
// own save has failed.
fn go_to(version: Version) {
  if version.study_number == @study_number {
    @store.change(study => study.restore(version.study))
  } else {
    @store.change(study => study = copy version.study)
    @study_number = version.study_number
  }
}

pub fn go_back() {
  @store.read_again()
  var earlier = current_version()
  if @history.undo(edit earlier) { go_to(earlier) }
  end_typing()
}

pub fn go_forward() {
  @store.read_again()
  var later = current_version()
  if @history.redo(edit later) { go_to(later) }
  end_typing()
}
