import json
import test_tabs { BrowserTab, css, open_tab }
import ../page_helpers {
  click_each, download_backup, open_backup, open_saved, open_study, record_screen, saved_study,
}
import ../rules/fixtures { backup_without_identities, study_of }
import ../rules/speaker { SpellingId }
import ../rules/study { Identity, SpeakerId, read_saved }

with test_tabs

test "Undo after a failed save doesn't erase what another tab has saved since" {
  tab = open_study(["kira: F1"], address: record_screen)
  tab.set_storage_full(true)
  tab.type("What S01 said", "Like annatto")
  tab.set_storage_full(false)
  other = open_tab(record_screen)
  other.click("Add speaker")
  tab.click("Undo")
  expect other.texts(css(".pill")) == ["S01", "S02", "kira"]
}

type Move = write | undo | redo

// Each of the two tabs is sitting with the speaker of its own number.
type Seat = Int where 1 <= it <= 2

data Turn { seat: Seat, move: Move, is_full: Bool }
type Turns = List<Turn> where it.size <= 8

fn click_if_enabled(tab: BrowserTab, button: Str) {
  if tab.is_enabled(button) { tab.click(button) }
}

fn saved_comment(tab: BrowserTab, speaker: Int) -> Text? {
  saved_study(tab)?.comment(SpeakerId(speaker), SpellingId(1))
}

test "nothing that one tab does changes what the other has saved" (turns: Turns) {
  set_time_limit(120s)
  tabs = [
    open_study(["kira: F1", "kira: F2"], address: "/?screen=record&speaker=1"),
    open_tab("/?screen=record&speaker=2"),
  ]
  for at, turn in turns {
    tab = tabs[turn.seat - 1]
    theirs = saved_comment(tab, 3 - turn.seat)
    tab.set_storage_full(turn.is_full)
    match turn.move {
      :write => tab.type("What S0{turn.seat} said", "{at}")
      :undo => click_if_enabled(tab, "Undo")
      :redo => click_if_enabled(tab, "Redo")
    }

    expect saved_comment(tab, 3 - turn.seat) == theirs
  }
}

fn codes(tab: BrowserTab) -> List<Text> { tab.texts(css(".pill:not(.term)")) }

test "a code isn't given again after Add speaker is undone" {
  tab = open_study(["kira: F1"], address: record_screen)
  click_each(tab, ["Add speaker", "Undo", "Add speaker"])
  expect codes(tab) == ["S01", "S03"]
}

type Rewind = undo | redo | older_backup

test "however a study is taken back, the next speaker gets a code that nobody has had" {
  set_time_limit(120s)
  tab = open_study(["kira: F1"], address: record_screen)
  for _ in 0..2 { tab.click("Add speaker") }
  for _ in 0..3 {
    match each(Rewind.all) {
      :undo => click_if_enabled(tab, "Undo")
      :redo => click_if_enabled(tab, "Redo")
      :older_backup => open_backup(tab, json.encode(study_of(["kira: F1"])))
    }
  }

  tab.reload()
  tab.click("Add speaker")
  expect codes(tab).last() == "S04"
}

test "another study has its own codes, even after Undo and Redo have gone between the two" {
  set_time_limit(120s)
  tab = open_study(["kira: F1", "kira: F2", "kira: F3"], address: record_screen)
  var other = study_of(["wenko: F20"])
  other.set_title("Downriver")
  open_backup(tab, json.encode(other))
  click_each(tab, ["Undo", "Redo", "Add speaker"])
  expect codes(tab) == ["S01", "S02"]
  for _ in 0..4 { tab.click("Add speaker") }
  for _ in 0..6 { tab.click("Undo") }
  tab.click("Add speaker")
  expect codes(tab) == ["S01", "S02", "S03", "S04"]
}

fn identity_in_backup(tab: BrowserTab, speaker: Int) -> Identity {
  read_saved(download_backup(tab))?.study.identity(SpeakerId(speaker))
    else panic("they have no identity")
}

test "an earlier release's speakers get identities that last, and so does one who is added" {
  set_time_limit(120s)
  is_backup = each(false, true)
  tab = if is_backup { open_tab("/") } else { open_saved(backup_without_identities, record_screen) }

  if is_backup { open_backup(tab, backup_without_identities) }
  tab.click("Add speaker")
  (first, second) = (identity_in_backup(tab, 1), identity_in_backup(tab, 2))
  expect first != second
  tab.click("Undo")
  expect identity_in_backup(tab, 1) == first and tab.is_enabled("Undo") == is_backup
  tab.click("Redo")
  tab.reload()
  expect (identity_in_backup(tab, 1), identity_in_backup(tab, 2)) == (first, second)
}

test "two tabs that hear of an earlier release's study agree on its identities" {
  set_time_limit(120s)
  tabs = [open_tab(record_screen), open_tab(record_screen)]
  tabs[0].store(:unsent, "study", backup_without_identities)
  expect identity_in_backup(tabs[0], 1) == identity_in_backup(tabs[1], 1)
}
