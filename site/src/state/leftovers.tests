// What the browser keeps of a study that couldn't be read, or that an earlier release saved.
import json
import test_tabs { BrowserTab, TabStorageArea, css, open_tab }
import ../page_helpers {
  click_each, download_backup, open_backup, open_saved, readout, record_screen, saved_study,
}
import ../rules/fixtures {
  backup_without_identities, first_visit, first_visit_in_old_format, study_of,
}
import ../rules/study { SpeakerId }

with test_tabs

fn with_rosa() -> Text {
  first_visit_in_old_format()
    .replace(`"notes":[]`, `"notes":[[1,{"name":"Rosa","comments":[[1,"like annatto"]]}]]`)
}

fn without_rosa() -> Text {
  var study = first_visit()
  study.remove_speaker(SpeakerId(1))
  json.encode(study)
}

// The keys, in any area, whose text has her name or her comment.
fn keys_with_rosa(tab: BrowserTab) -> List<Text> {
  TabStorageArea.all.flat_map(area => tab.stored_keys(area).filter(key => {
    text = tab.stored(area, key) else ""
    text.contains("Rosa") or text.contains("annatto")
  }))
}

test "nothing is left of a speaker who is removed from an early release's study" {
  set_time_limit(120s)
  is_removed_already = each(false, true)
  tab = if is_removed_already {
    open_saved(without_rosa(), record_screen, beside: [("study.replaced", with_rosa())])
  } else {
    open_saved(with_rosa(), record_screen)
  }

  if not is_removed_already {
    expect keys_with_rosa(tab) == ["study"]
    click_each(tab, ["Remove speaker", "Remove"])
    tab.reload()
  }

  expect keys_with_rosa(tab).is_empty()
  tab.click("S02")
  expect readout(tab) == "30 chips in 1 region · no best example"
}

// Each way in which a study comes to be saved.
type Save =
  | removing
  | typing
  | adding
  | undoing
  | backing_up
  | opening_backup
  | starting
  | other_tab

fn save_by(how: Save, tab: BrowserTab) {
  match how {
    :removing => click_each(tab, ["Remove speaker", "Remove"])
    :typing => tab.type("Name of S01", "Ana")
    :adding => tab.click("Add speaker")
    :undoing => click_each(tab, ["Add speaker", "Undo"])
    :backing_up => _ = download_backup(tab)
    :opening_backup => open_backup(tab, without_rosa())
    :starting => {
      click_each(tab, ["Study", "Start a new study…"])
      tab.type("Community or language", "Upriver")
      tab.click("Start")
    }
    :other_tab => open_tab(record_screen).click("Add speaker")
  }
}

test "whatever form a study was in, once it's saved the browser has no other copy" {
  set_time_limit(120s)
  text = each(
    with_rosa(),
    backup_without_identities,
    backup_without_identities.replace(`[[1,{"chips"`, `[[2,{"chips"`),  // Chips for no word.
    backup_without_identities.replace(`"name"`, `"age":61,"name"`),     // A field that isn't known.
  )
  tab = open_saved(text, record_screen)
  save_by(each(Save.all), tab)
  expect tab.stored(:unsent, "study") != text and tab.stored_keys(:unsent) == ["study"]
}

test "a copy is cleared wherever it comes from, and nothing else is" {
  study = each(without_rosa(), first_visit_in_old_format())
  tab = open_saved(study, record_screen, beside: [("study.unread", "half a study")])
  tab.store(:unsent, "study.replaced", with_rosa())
  expect tab.stored_keys(:unsent) == ["study", "study.unread"]
  expect tab.stored(:unsent, "study") == study
  tab.click("Download what was saved")
  expect tab.downloads()[0].text() == "half a study"
}

test "a study that can't be saved in today's form stays in its old one" {
  tab = open_saved(with_rosa(), record_screen)
  tab.set_storage_full(true)
  tab.type("Name of S01", "Ana")
  tab.reload()
  expect tab.value("Name of S01") == "Rosa"
}

test "a copy that's the only readable one is offered until it's deleted, whatever is saved" {
  set_time_limit(120s)
  tab = open_saved(none, record_screen, beside: [("study.replaced", with_rosa())])
  if each(false, true) { tab.store(:unsent, "study", "half a study") }
  tab.click("Download the older copy")
  save_by(each(Save.all), tab)
  tab.reload()
  click_each(tab, ["Delete the older copy", "Cancel", "Download the older copy"])
  expect tab.downloads().count(file => file.text() == with_rosa()) == 2
  click_each(tab, ["Delete the older copy", "Delete"])
  expect not tab.is_visible("Download the older copy")
  expect tab.stored_keys(:unsent).all(key => key is "study" | "study.unread")
}

test "a saved study that can't be read is offered as a file" {
  tab = open_saved("half a study", "/")
  tab.click("Download what was saved")
  expect tab.downloads()[0].text() == "half a study"
}

test "an unreadable study is still offered once a new one has been saved in its place" {
  tab = open_saved("half a study", "/")
  tab.click("Start your own study")
  tab.type("Community or language", "Upriver")
  tab.click("Start")
  tab.click("Download what was saved")
  expect tab.downloads()[0].text() == "half a study"
}

test "whatever is saved over an unreadable study, its text can be had, even after a reload" {
  set_time_limit(120s)
  text = each("half a study", json.encode(study_of(["kira: F1; mɨtsá: F2"])).replace("kira", ""))
  tab = open_saved(text, record_screen)

  // Backing up saves only a study whose speakers need identities, and the example's have theirs.
  save_by(each(Save.all.filter(it => it != :backing_up)), tab)
  expect saved_study(tab) is not none
  tab.click("Download what was saved")
  tab.reload()
  tab.click("Download what was saved")
  expect tab.downloads().map(file => file.text()) == [text, text]
}

test "an unreadable study is deleted only if that's confirmed" {
  tab = open_saved("half a study", record_screen)
  tab.click("Add speaker")
  tab.click("Delete it")
  tab.click("Cancel")
  tab.click("Delete it")
  tab.click("Delete")
  expect not tab.is_visible("Download what was saved") and tab.stored_keys(:unsent) == ["study"]
}

const download_buttons: List<Text> = ["Download what was saved", "Download the older copy"]

fn offered(tab: BrowserTab) -> List<Text> { download_buttons.filter(it => tab.is_visible(it)) }

test "an unreadable study and an older copy are each offered, and are deleted one at a time" {
  set_time_limit(120s)
  tab = open_saved("half a study", record_screen, beside: [("study.replaced", with_rosa())])
  tab.click("Add speaker")
  tab.reload()
  for button in download_buttons { tab.click(button) }
  expect tab.downloads().map(file => (file.name, file.text()))
    == [("unreadable-study.json", "half a study"), ("older-study.json", with_rosa())]
  click_each(tab, ["Delete it", "Delete"])
  tab.reload()
  expect offered(tab) == ["Download the older copy"]
  click_each(tab, ["Delete the older copy", "Delete"])
  tab.reload()
  expect offered(tab).is_empty() and tab.stored_keys(:unsent) == ["study"]
}
