import test_tabs { BrowserTab, css, open_tab }
import ../page_helpers { open_study, saved_study }

with test_tabs

test "Undo after a failed save doesn't erase what another tab has saved since" {
  tab = open_study(["kira: F1"], address: "/?screen=record")
  tab.set_storage_full(true)
  tab.type("What S01 said", "Like annatto")
  tab.set_storage_full(false)
  other = open_tab("/?screen=record")
  other.click("Add speaker")
  tab.click("Undo")
  expect other.texts(css(".pill")) == ["S01", "S02", "kira"]
}
