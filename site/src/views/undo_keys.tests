// The browser's own Undo and Redo keys in a field, beside the page's buttons.
import json
import test_tabs { BrowserTab, css }
import ../page_helpers { open_saved, saved_study }
import ../rules/fixtures { agreed_kira }
import ../rules/speaker { SpellingId }
import ../rules/study { SpeakerId }

with test_tabs

const comment = "What S01 said"
const name = "Name of S01"

fn open_record() -> BrowserTab {
  tab = open_saved(json.encode(agreed_kira()), "/?screen=record")

  // The simulated browser's fields have no Undo, and measuring moves a test to Chromium.
  _ = tab.bounding_box(css("main"))
  tab
}

test "after the page's Undo, the Undo keys don't double a comment or a name" {
  set_time_limit(120s)
  tab = open_record()
  for key in ["ctrl+a", "backspace"] { tab.press_in(comment, key) }
  tab.click("Undo")
  tab.click(comment)
  for key in ["ctrl+z", "ctrl+shift+z"] {
    for _ in 0..3 {
      tab.press(key)
      expect "like annatto".starts_with(tab.value(comment))
      expect saved_study(tab)?.comment(SpeakerId(1), SpellingId(1)) == tab.value(comment)
    }
  }

  tab.type(name, "Ana")
  for target in ["Undo", "Redo", name] { tab.click(target) }
  for key in ["ctrl+z", "ctrl+shift+z"] {
    tab.press(key)
    expect "Ana".starts_with(tab.value(name))
    expect saved_study(tab)?.name(SpeakerId(1)) == tab.value(name)
  }
}
