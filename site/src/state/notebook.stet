// The study that's open. It's saved in the browser at each change, and each change can be undone.
import storage
import extra/undo
import ../example { example_study }
import ../rules/study { Study, read_saved }

var history = undo.History<Study>.new(200)

// The field that the latest change was typed in, so that a run of typing is one step to undo.
var typing_in = ""

// Undoing past another tab's change would erase it, so the history starts again there.
live store = storage.slot(
  "study",
  example_study(),
  from_text: read_saved,
  area: :unsent,
  shows_notice: false,
  on.outside_change: forget_history(),
)

// Before a slot saves over text that it can't read, it copies that text to this key.
const unread_key = "study.unread"

live unread = storage.slot(
  unread_key,
  "",
  from_text: text => some(Text(text)),
  to_text: text => text,
  area: :unsent,
)

pub live study = @store.value
pub live survey = @study.survey
pub live words = @survey.lexicon.words()
pub live can_undo = @history.can_undo()
pub live can_redo = @history.can_redo()
pub live has_save_failed = @store.has_failed
pub live is_unreadable = @store.is_unreadable
pub live unread_text = @unread.found

pub fn saved_text() -> Text { Storage.get(:unsent, "study") else "" }

pub fn delete_unread() { _ = Storage.set(:unsent, unread_key, none) }

// Call it when a field is entered or its text is selected, so that Undo can bring that text back.
pub fn end_typing() { @typing_in = "" }

fn forget_history() {
  @history.clear()
  end_typing()
}

pub fn change<R: Owned, E>(make_change: pure fn(edit Study) -> R fails E, field: Str = "") -> R
    fails E {
  @store.read_again()
  before = copy @study
  outcome = @store.change(make_change)
  if @study != before {
    if field.is_empty() or field != @typing_in { @history.record(before) }
    @typing_in = field
  }

  outcome
}

// The slot's `set` would write over another tab's work, which this tab doesn't hear of while its
// own save has failed.
fn save(version: Study) { @store.change(study => study = copy version) }

pub fn go_back() {
  @store.read_again()
  var earlier = copy @study
  if @history.undo(edit earlier) { save(earlier) }
  end_typing()
}

pub fn go_forward() {
  @store.read_again()
  var later = copy @study
  if @history.redo(edit later) { save(later) }
  end_typing()
}
