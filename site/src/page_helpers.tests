// Helpers for the tests that open the page.
import json
import test_tabs { BrowserTab, open_tab }
import ./rules/fixtures { study_of }

// Opens the page on a study that's written as `study_of` takes it.
pub fn open_study(lines: [Str], address: Str = "/") -> BrowserTab {
  tab = open_tab("/")
  tab.store(:unsent, "study", json.encode(study_of(lines)))
  tab.visit(address)
  tab
}
