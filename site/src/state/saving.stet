// The browser's own copy of the study, which all of its tabs share.
import storage
import ../example { example_study }
import ../rules/study { read_saved }
import ./history

const study_key = "study"

// Undoing past another tab's change would erase it, so the history starts again there.
pub live store = storage.slot(
  study_key,
  example_study(),
  from_text: text => read_saved(text)?.study,
  area: :unsent,
  shows_notice: false,
  on.outside_change: history.forget(),
)

pub fn saved_text() -> Text { Storage.get(:unsent, study_key) else "" }
