import json
import test_tabs { BrowserTab, css, open_tab, role }
import ../page_helpers {
  add_word, click_each, open_backup, open_saved, open_study, readout, record_chart, record_screen,
  saved_study,
}
import ../rules/fixtures { first_visit, study_of }
import ../rules/study { Study }

with test_tabs

fn chosen(tab: BrowserTab) -> List<Text> { tab.texts(css(".pill[aria-pressed=true]")) }

test "a study is begun with a speaker and a word" {
  tab = open_study([])
  tab.click("Record")
  expect tab.is_visible("Who are you sitting with?")
  tab.click("Add speaker")
  tab.click("Add word")
  tab.click("Save word")
  expect tab.texts(role(:alert)) == ["Write the word as you heard it."]
  tab.type("Spelling", " kira ")
  tab.click("Save word")
  expect chosen(tab) == ["S01", "kira"]
  tab.click("Add word")
  tab.type("Spelling", "Kira")
  tab.press("enter")
  expect tab.texts(role(:alert)) == ["That spelling is already in the study."]
  tab.click("Cancel")
  expect tab.texts(css(".pill.unanswered")) == ["kira"]
}

test "a comment belongs to one speaker and one word, and outlasts a reload" {
  tab = open_study(["kira: F1; wenko: F20", "kira: F2"], record_screen)
  tab.click("S02")
  tab.type("What S02 said", "Like annatto")
  tab.click("wenko")
  expect tab.value("What S02 said") == ""
  tab.reload()
  expect chosen(tab) == ["S02", "wenko"]
  tab.click("kira")
  expect tab.value("What S02 said") == "Like annatto"
  tab.click("S01")
  expect tab.value("What S01 said") == ""
}

test "a run of typing is undone as one step" {
  tab = open_study(["kira: F1"], record_screen)
  tab.type("Name of S01", "Rosa")
  tab.type("What S01 said", "Like annatto")
  tab.click("Undo")
  expect tab.value("What S01 said") == "" and tab.value("Name of S01") == "Rosa"
}

test "a comment that's typed over on a later visit comes back with Undo" {
  tab = open_study(["kira: F1; wenko: F20"], record_screen)
  tab.type("What S01 said", "Like annatto")
  tab.click("wenko")
  tab.click("kira")
  tab.type("What S01 said", "x")
  tab.click("Undo")
  expect tab.value("What S01 said") == "Like annatto"
}

type Pause = other_field | other_speaker | other_screen | selecting

test "after any pause in typing, Undo and Redo reach both what was there and what replaced it" {
  set_time_limit(120s)
  field = each("What S01 said", "Name of S01")
  tab = open_study(["kira: F1", "kira: F2"], record_screen)
  tab.type(field, "Rosa")
  match each(Pause.all) {
    :other_field => tab.focus(record_chart)
    :other_speaker => click_each(tab, ["S02", "S01"])
    :other_screen => click_each(tab, ["Atlas", "Record"])
    :selecting => tab.press("ctrl+a")
  }

  for key in ["backspace", "x"] { tab.press_in(field, key) }
  typed = tab.value(field)
  expect typed != "Rosa"
  tab.click("Undo")
  expect tab.value(field) == "Rosa"
  tab.click("Redo")
  expect tab.value(field) == typed
}

test "the last 200 changes can be undone, and redone by the keys" {
  set_time_limit(120s)
  tab = open_study(["kira: F1"], record_screen)
  tab.press_in(record_chart, "right")
  for _ in 0..201 { tab.press("space") }
  for _ in 0..199 { tab.press("ctrl+z") }
  expect tab.is_enabled("Undo")
  tab.press("ctrl+z")
  expect tab.is_disabled("Undo") and readout(tab) == "No chips"
  tab.press("ctrl+shift+z")
  expect readout(tab) == "1 chip in 1 region · no best example"
}

test "removing asks first, and can be undone" {
  tab = open_study(["kira: F1; wenko: F20", "kira: F2"], "/?screen=record&speaker=2&word=2")
  tab.click("Remove speaker")
  tab.click("Cancel")
  expect chosen(tab) == ["S02", "wenko"]
  tab.click("Remove speaker")
  tab.click("Remove")
  tab.click("S01")
  tab.click("Remove word")
  tab.click("Remove")
  expect tab.texts(css(".pill")) == ["S01", "kira"]
  tab.click("Undo")
  tab.click("Undo")
  expect tab.texts(css(".pill")) == ["S01", "S02", "kira", "wenko"]
}

fn other_study() -> Study {
  var study = study_of(["tsomi: F7"])
  study.set_title("Downriver")
  study
}

test "a yes to removing a word doesn't remove one from a study that another tab has opened" {
  tab = open_study(["kira: F1"], record_screen)
  tab.click("Remove word")
  tab.store(:unsent, "study", json.encode(other_study()))
  if tab.is_visible(role(:button, "Remove")) { tab.click("Remove") }
  expect saved_study(tab) == other_study()
}

test "no question about one study stays open over another" {
  set_time_limit(120s)
  tab = open_study(["kira: F1"], record_screen)
  steps: List<Str> = each(
    ["Remove word"],
    ["Remove speaker"],
    ["Edit spelling"],
    ["Add word"],
    ["Study", "Rename…"],
    ["Study", "Open the example…"],
  )
  click_each(tab, steps)

  // Another tab's work on the same study doesn't interrupt.
  tab.store(:unsent, "study", json.encode(study_of(["kira: F1 F2"])))
  expect tab.count(css("dialog[open]")) == 1
  tab.store(:unsent, "study", json.encode(other_study()))
  expect tab.count(css("dialog[open]")) == 0 and saved_study(tab) == other_study()
}

test "a spelling is corrected" {
  tab = open_study(["kira: F1"], record_screen)
  tab.click("Edit spelling")
  expect tab.value("Spelling") == "kira"
  tab.type("Spelling", "kirá")
  tab.type("Rough meaning (optional)", "red")
  tab.click("Save word")
  expect tab.texts(css(".details p")) == ["kirá red"]
}

test "a look at the atlas doesn't lose the session's speaker" {
  tab = open_study(["kira: F1; wenko: F20", "kira: F2"], address: record_screen)
  tab.click("S02")
  tab.click("wenko")
  tab.click("Atlas")
  tab.click("Record")
  expect chosen(tab) == ["S02", "wenko"]
}

test "Record it, on a word's screen, stays with the session's speaker" {
  tab = open_study(["kira:", "kira:"], address: record_screen)
  tab.click("S02")
  tab.click("Words")
  tab.click("Record it")
  expect chosen(tab) == ["S02", "kira"]
}

// The links are found on the page, so that one that's added later is tried too.
test "every link to Record that doesn't name a speaker goes on with the session" {
  set_time_limit(120s)
  lines = each(["", ""], ["kira:", "kira:"], ["kira: F1", "kira: F2"])
  tab = open_study(lines, address: record_screen)
  tab.click("S02")
  tab.click(each("Atlas", "Words", "Share"))
  if each(false, true) { tab.reload() }
  links = tab.texts(css(`a[href*="screen=record"]`))
  expect links.has("Record")
  for label in links {
    tab.click(label)
    expect chosen(tab)[0] == if label == "S01" { "S01" } else { "S02" }
    tab.click("S02")
    tab.back()
  }
}

// Whether there's anything to draw on or type in.
fn is_recording(tab: BrowserTab) -> Bool {
  tab.count(css(".drawable, main input, main textarea")) > 0
}

test "when the chosen speaker or word is gone, Record asks for another" {
  set_time_limit(120s)
  tab = open_saved(json.encode(first_visit()), record_screen)
  click_each(tab, ["Add speaker", "Undo"])
  expect chosen(tab) == ["kira"] and not is_recording(tab)
  expect tab.texts(css(".empty :is(h2, p)"))
    == ["Who are you sitting with?", "Choose a speaker above, or add one."]
  click_each(tab, ["S02", "suki", "Remove word", "Remove"])
  expect chosen(tab) == ["S02"] and not is_recording(tab)
  expect tab.texts(css(".empty :is(h2, p)"))
    == ["Which word are you asking about?", "Choose a word above, or add one."]
  tab.click("kira")
  expect is_recording(tab) and readout(tab) == "30 chips in 1 region · no best example"
}

// Each way in which the speaker or the word on screen can go.
type Loss = remove_speaker | remove_word | undo_speaker | undo_word | other_tab | older_backup

// Returns whichever of the two is left.
fn lose(loss: Loss, tab: BrowserTab) -> List<Text> {
  (who, word) = (chosen(tab)[0], chosen(tab)[1])
  match loss {
    :remove_speaker => click_each(tab, ["Remove speaker", "Remove"])
    :remove_word => click_each(tab, ["Remove word", "Remove"])
    :undo_speaker => click_each(tab, ["Add speaker", "Undo"])
    :undo_word => {
      add_word(tab, "wana")
      tab.click("Undo")
    }
    :other_tab => {
      other = open_tab(tab.address())
      click_each(other, ["Remove speaker", "Remove", "S03", "Remove word", "Remove"])
    }
    :older_backup => open_backup(tab, json.encode(study_of([])))
  }

  match loss {
    :remove_speaker | :undo_speaker => [word]
    :remove_word | :undo_word => [who]
    :other_tab | :older_backup => []
  }
}

test "however the chart's speaker or word goes, no other takes its place until it's chosen" {
  set_time_limit(120s)
  tab = open_study(["kira: F1; suki: F2; wenko: F3", "kira: F1", "kira: F1"])
  tab.click("Record")
  expect chosen(tab) == ["S01", "kira"] and is_recording(tab)
  if each(false, true) { click_each(tab, ["S02", "suki"]) }

  left = lose(each(Loss.all), tab)
  expect chosen(tab) == left and not is_recording(tab)
  other = open_tab(record_screen)
  other.click("Add speaker")
  add_word(other, "tsomi")
  expect chosen(tab) == left and not is_recording(tab)
  tab.click("Atlas")
  tab.reload()
  tab.click("Record")
  expect chosen(tab) == left and not is_recording(tab)
}
