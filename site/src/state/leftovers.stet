// The copies of a study that saving leaves in the browser. Each is offered until it's deleted.
import storage
import ../rules/study { read_saved }
import ./saving

pub type Leftover = unreadable | older

// Stet's storage chooses these two keys. Before it saves over text that it can't read, it copies
// that to the first. When a save drops any field, as converting an early release's study does, it
// keeps the text that it saved over under the second.
const unreadable_key = "study.unread"
const older_key = "study.replaced"

// Whether the older copy was ever the only one that could be read. What's saved after that isn't
// a later version of it, so it stays until it's deleted.
const only_copy_key = "study.replaced-is-only-copy"

live unreadable =
  storage.slot(unreadable_key, "", from_text: read_bare, to_text: write_bare, area: :unsent)

live older = storage.slot(older_key, "", from_text: read_bare, to_text: write_bare, area: :unsent)
live is_only_copy = storage.slot(only_copy_key, false, area: :unsent, shows_notice: false)

// A copy is kept as bare text, and not as JSON.
fn read_bare(text: Str) -> Text? { Text(text) }

fn write_bare(text: Text) -> Text { text }

// An older copy may have a speaker who has since been removed, so it goes unless it's the only one.
task clear_older_copy {
  restart on @older.found, saving.store.value

  if @older.found is none { return }
  if @is_only_copy.value or read_saved(saving.saved_text()) is none {
    @is_only_copy.set(true)
  } else {
    delete(:older)
  }
}

// It's none unless the browser has such a copy to offer.
pub fn text_of(leftover: Leftover) -> Text? {
  match leftover {
    :unreadable => @unreadable.found
    :older => if @is_only_copy.value { @older.found } else { none }
  }
}

pub fn delete(leftover: Leftover) {
  keys: List<Str> = match leftover {
    :unreadable => [unreadable_key]
    :older => [older_key, only_copy_key]
  }

  for key in keys { _ = Storage.set(:unsent, key, none) }
}
