// Undo and Redo.
import extra/undo
import ../rules/study { Study }
import ./saving

// Goes up when one study replaces another. Undo keeps a study's codes used, but not the next one's.
var study_number = 0

data Version { study: Study, study_number: Int }

var versions = undo.History<Version>.new(200)

// The field that the latest change was typed in, so that a run of typing is one step to undo.
var typing_in = ""

pub live can_undo = @versions.can_undo()
pub live can_redo = @versions.can_redo()

// Call it after a change, with the study as it was. `field` is empty unless the change was typed.
pub fn record(take before: Study, field: Str) {
  if field.is_empty() or field != @typing_in { @versions.record(as_version(before)) }
  @typing_in = field
}

// Call it when a field is entered or typed over, so that Undo can bring its text back.
pub fn end_typing() { @typing_in = "" }

// Call it once another study has replaced the open one.
pub fn note_other_study() { @study_number += 1 }

pub fn forget() {
  @versions.clear()
  end_typing()
}

pub fn go_back() {
  saving.store.read_again()
  var earlier = as_version(saving.store.value)
  if @versions.undo(edit earlier) { go_to(earlier) }
  end_typing()
}

pub fn go_forward() {
  saving.store.read_again()
  var later = as_version(saving.store.value)
  if @versions.redo(edit later) { go_to(later) }
  end_typing()
}

fn as_version(take study: Study) -> Version { Version { study, study_number: @study_number } }

// The slot's `set` would write over another tab's work, which this tab doesn't hear of while its
// own save has failed.
fn go_to(version: Version) {
  if version.study_number == @study_number {
    saving.store.change(study => study.restore(version.study))
  } else {
    saving.store.change(study => study = copy version.study)
    @study_number = version.study_number
  }
}
