import json
import test_tabs { BrowserTab, css, open_tab, role }
import ../page_helpers {
  add_word, click_each, open_saved, open_study, readout, record_screen, saved_study,
}
import ../rules/fixtures { four_words, person, study_of }
import ../rules/speaker { SpellingId }
import ../rules/study { Choices, Origin, SpeakerId, Study }

with test_tabs

test "a new study replaces the example, and is empty" {
  tab = open_tab("/")
  tab.click("Start your own study")
  expect tab.is_disabled("Start")
  tab.type("Community or language", " Upriver ")
  tab.click("Start")
  expect tab.is_visible("Who are you sitting with?") and not tab.is_visible("Start your own study")
  tab.click("Atlas")
  expect tab.texts(css("hgroup > *")) == ["Upriver", "0 color words from 0 speakers"]
  tab.click("Undo")
  expect tab.texts(css("h1")) == ["Río Imaginario"]
}

test "Back it up first downloads the whole study, and leaves the question open" {
  tab = open_saved(json.encode(four_words()), "/")
  click_each(tab, ["Study", "Start a new study…", "Back it up first"])
  expect tab.downloads().map(file => file.name) == ["upriver-private-backup.json"]
  expect tab.downloads()[0].text() == json.encode(four_words())
  expect tab.texts(css("dialog[open] h2")) == ["Start a new study"]
  tab.click("Cancel")
  expect tab.count(css("dialog[open]")) == 0 and saved_study(tab) == four_words()
  expect tab.texts(css("hgroup > *")) == ["Upriver", "4 color words from 4 speakers"]
}

test "a backup brings everything back in another browser" {
  set_time_limit(120s)
  tab = open_study(["kira: F1 *F2; unseen: F3"], address: record_screen)
  tab.type("Name of S01", "Rosa")
  tab.type("What S01 said", "Like annatto")
  click_each(tab, ["Study", "Rename…"])
  tab.type("Community or language", "Upriver")
  tab.click("Rename")
  click_each(tab, ["Study", "Download a backup, with names"])
  backup = tab.downloads()[0]
  expect backup.name == "upriver-private-backup.json"

  other = open_tab("/", browser: "tablet")
  other.add_file(backup.name, "application/json", backup.body)
  click_each(other, ["Study", "Open a backup…"])
  other.drop_files(css(".drop-zone"), [backup.name])
  expect other.texts(css("h1")) == ["Upriver"]
  other.click("Record")
  expect other.texts(css(".summary")) == ["2 chips in 1 region · best example F2 · 1 not shown"]
  expect other.value("Name of S01") == "Rosa" and other.value("What S01 said") == "Like annatto"
}

test "a file that isn't a backup changes nothing" {
  tab = open_study(["kira: F1"])
  tab.add_file("other.json", "application/json", "\{}".bytes)
  click_each(tab, ["Study", "Open a backup…"])
  tab.drop_files(css(".drop-zone"), ["other.json"])
  expect tab.has_text(role(:alert), "other.json isn't a backup")
  tab.click("Cancel")
  expect tab.texts(css(".word-card .term")) == ["kira"]
}

test "a backup whose count of codes is at the largest number is refused" {
  set_time_limit(120s)
  tab = open_study(["tsomi: F1"])
  text = json.encode(study_of(["kira: F1"]))
    .replace(`"next_speaker":2`, "\"next_speaker\":{Int.max_value()}")
  tab.add_file("edited.json", "application/json", text.bytes)
  click_each(tab, ["Study", "Open a backup…"])
  tab.drop_files(css(".drop-zone"), ["edited.json"])
  expect saved_study(tab) == study_of(["tsomi: F1"])
}

// S01 has chips under spelling 3, which would be the next one added.
fn with_stray_chips() -> Text {
  json.encode(study_of(["kira: F1; wenko: F20"])).replace(`[2,{"chips"`, `[3,{"chips"`)
}

test "a backup with chips for a word that isn't in it opens without them, and says so" {
  set_time_limit(120s)
  tab = open_study(["tsomi: F1"])
  tab.add_file("edited.json", "application/json", with_stray_chips().bytes)
  click_each(tab, ["Study", "Open a backup…"])
  tab.drop_files(css(".drop-zone"), ["edited.json"])
  expect saved_study(tab) == study_of(["kira: F1; wenko:"])
  expect tab.is_visible("Opened Test, without the chips or comments for a word that isn't in it.")
}

// It has brought in Upriver's S03 as its S01, and has removed its S02.
fn lake() -> Study {
  var upriver = study_of(["", "", "kira: F1"])
  upriver.set_title("Upriver")
  upriver.set_name(SpeakerId(3), "Rosa")
  upriver.set_comment(SpeakerId(3), SpellingId(1), "like annatto")
  var study = Study("Lake")
  study.bring_in(upriver, Choices { speakers_left_out: Set.of([SpeakerId(1), SpeakerId(2)]) })
  removed = study.add_speaker(person(4))
  study.remove_speaker(removed)
  study
}

test "a backup that loses such chips keeps its notes, identities, origins and removals" {
  set_time_limit(120s)
  tab = open_tab("/")
  stray = `[9,{"chips":[1],"unseen":[]}]`
  page_helpers.open_backup(tab, json.encode(lake()).replace(`"answers":[`, "\"answers\":[{stray},"))
  expect tab.is_visible("Opened Lake, without the chips or comments for a word that isn't in it.")
  backup = page_helpers.download_backup(tab)
  expect backup == json.encode(lake())
  (study, rosa) = (json.decode<Study>(backup), SpeakerId(1))
  expect study.name(rosa) == "Rosa" and study.comment(rosa, SpellingId(1)) == "like annatto"
  expect study.identity(rosa) == person(3) and study.has_removed(person(4))
  expect study.origin(rosa) == Origin { speaker: SpeakerId(3), title: "Upriver" }
}

test "a study that was saved with such chips still opens, and a new word doesn't get them" {
  tab = open_saved(with_stray_chips(), record_screen)
  add_word(tab, "tsomi")
  expect readout(tab) == "No chips"
  expect saved_study(tab) == study_of(["kira: F1; wenko:; tsomi:"])
}

test "the example replaces a study only if that's confirmed" {
  tab = open_study(["kira: F1"])
  click_each(tab, ["Study", "Open the example…"])
  tab.click("Cancel")
  expect tab.count(css(".word-card")) == 1
  click_each(tab, ["Study", "Open the example…"])
  tab.click("Replace")
  expect tab.count(css(".word-card")) == 8
}

test "work that can't be saved stays on the page, and can be backed up" {
  tab = open_study(["kira: F1"], address: record_screen)
  tab.set_storage_full(true)
  tab.type("What S01 said", "Like annatto")
  tab.click("Add speaker")
  tab.click("Download a backup now")
  expect tab.downloads()[0].text().contains("Like annatto")
  tab.set_storage_full(false)
  tab.click("Add speaker")
  expect not tab.is_visible("Download a backup now")
  tab.reload()
  expect tab.texts(css(".pill")) == ["S01", "S02", "S03", "kira"]
}

test "the warning is in sight of someone who is typing a comment that can't be saved" {
  tab = open_study(["kira: F1"], address: record_screen)
  tab.resize(1024, 600)
  tab.set_storage_full(true)
  tab.type("What S01 said", "Like annatto")
  expect tab.bounding_box(role(:alert)).y >= 0.0
}

test "the browser asks before a reload loses work that couldn't be saved" {
  tab = open_study(["kira: F1"], address: record_screen)
  tab.set_storage_full(true)
  tab.type("What S01 said", "Like annatto")
  tab.reload()
  expect tab.browser_messages() == ["Leave site?"]
}

test "on any screen, the page warns and asks before it's left just while there's work to be saved" {
  set_time_limit(120s)
  (screen, is_saved_later) = (each("Atlas", "Words", "Record", "Share"), each(false, true))
  tab = open_study(["kira: F1; wenko: F20"], address: record_screen)
  (width, height) = each((1024, 500), (360, 640))
  tab.resize(width, height)
  tab.set_storage_full(true)
  tab.click("Add speaker")
  if is_saved_later {
    tab.set_storage_full(false)
    tab.click("Add speaker")
  }

  // Moving between screens loses nothing, so that isn't asked about.
  tab.click(screen)
  expect tab.browser_messages().is_empty() and tab.count(role(:alert)) == Int(not is_saved_later)
  if not is_saved_later {
    tab.scroll_by(css("main"), 0.0, 5000.0)
    expect tab.bounding_box(css("main")).y < 0.0
    warning = tab.bounding_box(role(:alert))
    expect warning.y >= 0.0 and warning.y + warning.height <= F64(height)
    expect tab.bounding_boxes(css(".shell > header, header > nav"))
      .all(bar => not warning.overlaps(bar))
  }

  tab.reload()
  expect tab.browser_messages() == if is_saved_later { [] } else { ["Leave site?"] }
}
