import codec
import csv
import json
import sha256
import test_tabs { BrowserTab, css, open_tab, role }
import ../example { example_study }
import ../page_helpers {
  click_each, download_backup, open_backup, open_saved, readout, record_screen, saved_study,
}
import ../rules/fixtures { backup_without_identities, person, spelling }
import ./two_devices { bring_in, cards, downriver, pooled, preview, upriver }

with test_tabs

const nothing = "There's nothing to bring in."
const pooled_kira = "4 speakers · 21 core · 9 disputed"

fn roster(tab: BrowserTab) -> List<Text> {
  tab.click("Record")
  tab.texts(css(".pill:not(.term)")).map(it => {
    tab.click(it)
    "{it} {tab.value("Name of {it}")}"
  })
}

fn untick(tab: BrowserTab, section: Str, row: Int) {
  tab.click(css("{section} li:nth-child({row}) input"))
}

test "the preview says what's new, and canceling it changes nothing" {
  set_time_limit(120s)
  tab = open_saved(json.encode(downriver()), record_screen)
  other = open_saved(json.encode(upriver()), record_screen, browser: "tablet")
  preview(tab, download_backup(other))
  expect tab.texts(css(".preview :is(p, h3, li)")) == [
    "From Upriver into Downriver, which keeps its title.",
    "Screens differ in color, so a chip may not have looked the same on the other device.",
    "New speakers",
    "S01 becomes S03 · Name C · 1 answer",
    "S02 becomes S04 · Name D · 2 answers",
    "New spellings",
    "wana",
    "New for your speakers and spellings",
    "kira gets the meaning “red”",
  ]
  tab.click("Cancel")
  expect saved_study(tab) == downriver() and tab.is_disabled("Undo")
}

test "new speakers come with their answers, notes and what they were shown" {
  set_time_limit(120s)
  tab = pooled()
  alone = "1 speaker · 0 core · 0 disputed"
  expect cards(tab) == ["kira", "red", pooled_kira, "suki", alone, "wana", alone]
  expect tab.texts(css("h1")) == ["Downriver"]
  expect roster(tab) == ["S01 Name A", "S02 Name B", "S03 Name C", "S04 Name D"]
  tab.click("wana")
  expect readout(tab) == "12 chips in 1 region · no best example"
  click_each(tab, ["S03", "kira"])
  expect readout(tab) == "15 chips in 1 region · best example F18 · 80 not shown"
  expect tab.value("What S03 said") == "like annatto"
  expect tab.texts(css(".origin")) == ["They were S01 in Upriver."]
  tab.click("suki")
  expect readout(tab) == "No chips · 80 not shown"
  tab.click("S01")
  expect tab.count(css(".origin")) == 0
}

test "no sheet or CSV says who the new speakers are, or where they came from" {
  set_time_limit(120s)
  tab = pooled()
  tab.click("Share")
  click_each(tab, tab.texts(css(".desk .stack > button")))
  for secret in ["Upriver", "Name ", "annatto", "{person(1)}", "{person(1, device: 2)}"] {
    expect tab.downloads().all(file => not file.text().contains(secret))
  }

  rows = csv.rows(tab.downloads()[2].text(), ',')[1..]
  expect rows.size == 1980
  expect rows.filter(it => it[1..3] == ["kira", "F24"]).map(it => "{it[0]} {it[4]}")
    == ["S01 includes", "S02 includes", "S03 not_shown", "S04 leaves_out"]
}

test "it's one step to undo, which frees no code and doesn't count as removing" {
  set_time_limit(120s)
  tab = pooled()
  tab.click("Undo")
  expect cards(tab)[..3] == ["kira", "2 speakers · 30 core · 0 disputed", "suki"]
  expect tab.is_visible("2 color words from 2 speakers") and tab.is_disabled("Undo")
  bring_in(tab, json.encode(upriver()))
  expect roster(tab)[2..] == ["S05 Name C", "S06 Name D"] and cards(tab)[2] == pooled_kira
  tab.reload()
  preview(tab, json.encode(upriver()))
  expect tab.is_visible(nothing) and tab.is_disabled("Bring in")
}

test "a backup that goes there and back brings nobody in twice" {
  set_time_limit(120s)
  (a, b) = (pooled(), open_saved(json.encode(upriver()), record_screen, browser: "tablet"))
  bring_in(b, download_backup(a))
  expect roster(b) == ["S01 Name C", "S02 Name D", "S03 Name A", "S04 Name B"]
  expect cards(b)[4] == pooled_kira and b.texts(css(".word-card .term")) == ["wana", "Kira", "suki"]
  preview(a, download_backup(b))
  expect a.is_visible(nothing)
}

type Aftermath = reload | undo_and_redo | older_backup

test "a speaker whom I removed is only counted, and stays on the other device" {
  set_time_limit(120s)
  (a, b) = (pooled(), open_saved(json.encode(upriver()), record_screen, browser: "tablet"))
  click_each(a, ["S04", "Remove speaker", "Remove"])
  preview(b, download_backup(a))
  expect b.texts(css(".preview .alert"))
    == ["S02 was removed in the other study, and may have withdrawn consent. They stay in yours."]
  b.click("Bring in")
  expect cards(b)[4] == pooled_kira and b.is_visible("3 color words from 4 speakers")

  match each(Aftermath.all) {
    :reload => a.reload()
    :undo_and_redo => click_each(a, ["Undo", "Redo"])
    :older_backup => open_backup(a, json.encode(downriver()))
  }

  preview(a, download_backup(b))
  expect a.texts(css(".preview .alert"))
    == ["The file has 1 speaker whom you removed. They won't be brought back."]
  expect not a.screen().contains("Name D")
  a.click(if a.is_visible(nothing) { "Cancel" } else { "Bring in" })
  expect cards(a)[2] == "3 speakers · 30 core · 0 disputed"
}

test "a namesake is warned of, and whatever is unticked is left out and uses no code" {
  set_time_limit(120s)
  var file = upriver()
  for text in ["quira", "suki"] {
    added = file.add_spelling(text, "")
    file.combine(spelling(file, "Kira"), added)
  }

  file.set_name(SpeakerId(1), "name a")
  tab = open_saved(json.encode(downriver()), record_screen)
  preview(tab, json.encode(file))
  expect tab.texts(css(".new-speakers li:first-child .alert"))
    == ["This name matches that of your S01. If it's the same person, they'd be counted twice."]
  untick(tab, ".new-speakers", 1)
  untick(tab, ".new-spellings", 1)
  expect tab.texts(css(".preview label")) == [
    "S01 is left out · name a · 1 answer",
    "S02 becomes S03 · Name D · 2 answers",
    "wana",
    "quira · combined as kira / quira",
  ]
  tab.click("Bring in")
  expect cards(tab) == [
    "kira / quira",
    "red",
    "3 speakers · 21 core · 9 disputed",
    "suki",
    "1 speaker · 0 core · 0 disputed",
  ]
  click_each(tab, ["Record", "Add speaker"])
  expect roster(tab)[2..] == ["S03 Name D", "S04 "]
}

test "a file that can't be brought in is refused with its reason" {
  set_time_limit(120s)
  (mine, file, reason) = each(
    (downriver(), json.encode(example_study()), "That backup has the example's invented speakers"),
    (example_study(), json.encode(upriver()), "Your study has the example's invented speakers"),
    (downriver(), Text(backup_without_identities), "download it again"),
    (downriver(), json.encode(upriver()).replace(`"best":177`, `"best":0`), "it's damaged"),
  )
  tab = open_saved(json.encode(mine), record_screen)
  preview(tab, file)
  expect tab.has_text(role(:alert), reason) and not tab.is_visible(role(:button, "Bring in"))
  expect saved_study(tab) == mine
}

// The digest is of the CSV that the page made before there were identities.
test "an earlier release's study has the same CSV, and can be brought in once it's downloaded again" {
  set_time_limit(120s)
  is_backup = each(false, true)
  third = if is_backup { open_tab("/") } else { open_saved(backup_without_identities, "/") }
  if is_backup { open_backup(third, backup_without_identities) }
  click_each(third, ["Share", "Every answer (CSV)"])
  expect codec.hex(sha256.sha256(third.downloads()[0].body))
    == "86351fb25d2b46c5c6a03653ff2aa91b5e640fd15df80c79698ed626d74f26ac"
  first = download_backup(third)
  third.reload()
  tab = open_saved(json.encode(downriver()), record_screen, browser: "tablet")
  bring_in(tab, first)
  expect roster(tab)[2..] == ["S03 Rosa"]
  preview(tab, download_backup(third))
  expect tab.is_visible(nothing)
}

test "an earlier release's study can take a file, and the preview says if chips were dropped" {
  set_time_limit(120s)
  tab = open_saved(backup_without_identities, record_screen)
  preview(tab, json.encode(downriver()).replace(`[2,{"chips"`, `[3,{"chips"`))
  expect tab.has_text(css(".preview .alert"), "for a word that isn't in it")
  tab.click("Bring in")
  expect roster(tab) == ["S01 Rosa", "S02 Name A", "S03 Name B"]
}

test "the preview starts again if my study changes, even if this tab wasn't told" {
  set_time_limit(120s)
  tab = open_saved(json.encode(downriver()), record_screen)
  preview(tab, json.encode(upriver()))
  untick(tab, ".new-speakers", 1)
  untick(tab, ".new-spellings", 1)
  var changed = downriver()
  _ = changed.add_speaker(person(3))
  changed.set_title(each("Downriver", "The delta"))
  is_heard = each(true, false)
  tab.store(:unsent, "study", json.encode(changed), is_heard: is_heard)
  if not is_heard { tab.click("Bring in") }
  expect saved_study(tab) == changed and tab.has_text(css(".titles"), changed.survey.title)
  expect tab.texts(role(:alert)) == ["Your study changed, so this preview has started again."]
  tab.click("Bring in")
  expect roster(tab)[3..] == ["S04 Name C", "S05 Name D"] and tab.is_visible("wana")
}
