// What the browser keeps of a study that an earlier release saved.
import json
import test_tabs { BrowserTab, TabStorageArea, css, open_tab }
import ../page_helpers { click_each, download_backup, open_backup, readout }
import ../rules/fixtures { backup_without_identities, first_visit, first_visit_in_old_format }
import ../rules/study { SpeakerId }

with test_tabs

fn with_rosa() -> Text {
  first_visit_in_old_format()
    .replace(`"notes":[]`, `"notes":[[1,{"name":"Rosa","comments":[[1,"like annatto"]]}]]`)
}

fn without_rosa() -> Text {
  var study = first_visit()
  study.remove_speaker(SpeakerId(1))
  json.encode(study)
}

fn open_with(stored: [(Str, Text)]) -> BrowserTab {
  tab = open_tab("/")
  for (key, text) in stored { tab.store(:unsent, key, text, is_heard: false) }
  tab.visit("/?screen=record")
  tab
}

// The keys, in any area, whose text has her name or her comment.
fn keys_with_rosa(tab: BrowserTab) -> List<Text> {
  TabStorageArea.all.flat_map(area => tab.stored_keys(area).filter(key => {
    text = tab.stored(area, key) else ""
    text.contains("Rosa") or text.contains("annatto")
  }))
}

test "nothing is left of a speaker who is removed from an early release's study" {
  set_time_limit(120s)
  is_removed_already = each(false, true)
  tab = open_with(
    if is_removed_already {
      [("study", without_rosa()), ("study.replaced", with_rosa())]
    } else {
      [("study", with_rosa())]
    }
  )

  if not is_removed_already {
    expect keys_with_rosa(tab) == ["study"]
    click_each(tab, ["Remove speaker", "Remove"])
    tab.reload()
  }

  expect keys_with_rosa(tab).is_empty()
  tab.click("S02")
  expect readout(tab) == "30 chips in 1 region · no best example"
}

// Each way in which a study comes to be saved.
type Save = removing | typing | undoing | backing_up | opening_backup | other_tab

fn save_by(how: Save, tab: BrowserTab) {
  match how {
    :removing => click_each(tab, ["Remove speaker", "Remove"])
    :typing => tab.type("Name of S01", "A")
    :undoing => click_each(tab, ["Add speaker", "Undo"])
    :backing_up => _ = download_backup(tab)
    :opening_backup => open_backup(tab, without_rosa())
    :other_tab => open_tab("/?screen=record").click("Add speaker")
  }
}

test "whatever form a study was in, once it's saved the browser has no other copy" {
  set_time_limit(120s)
  text = each(
    with_rosa(),
    backup_without_identities,
    backup_without_identities.replace(`[[1,{"chips"`, `[[2,{"chips"`),  // Chips for no word.
    backup_without_identities.replace(`"name"`, `"age":61,"name"`),     // A field that isn't known.
  )
  tab = open_with([("study", text)])
  save_by(each(Save.all), tab)
  expect tab.stored(:unsent, "study") != text and tab.stored_keys(:unsent) == ["study"]
}

test "a copy is cleared wherever it comes from, and nothing else is" {
  study = each(without_rosa(), first_visit_in_old_format())
  tab = open_with([("study", study), ("study.unread", "half a study")])
  tab.store(:unsent, "study.replaced", with_rosa())
  expect tab.stored_keys(:unsent) == ["study", "study.unread"]
  expect tab.stored(:unsent, "study") == study
  tab.click("Download what was saved")
  expect tab.downloads()[0].text() == "half a study"
}

test "a study that can't be saved in today's form stays in its old one" {
  tab = open_with([("study", with_rosa())])
  tab.set_storage_full(true)
  tab.type("Name of S01", "Ana")
  tab.reload()
  expect tab.value("Name of S01") == "Rosa"
}

test "a copy that's the only readable one is offered until it's deleted, whatever is saved" {
  set_time_limit(120s)
  tab = open_with([("study.replaced", with_rosa())])
  if each(false, true) { tab.store(:unsent, "study", "half a study") }
  tab.click("Download the older copy")
  save_by(each(Save.all), tab)
  tab.reload()
  click_each(tab, ["Delete the older copy", "Cancel", "Download the older copy"])
  expect tab.downloads().count(file => file.text() == with_rosa()) == 2
  click_each(tab, ["Delete the older copy", "Delete"])
  expect not tab.is_visible("Download the older copy")
  expect tab.stored_keys(:unsent).all(key => key is "study" | "study.unread")
}
