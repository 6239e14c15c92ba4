import csv
import json
import test_tabs { BrowserTab, css, open_tab }
import ../example { example_study }
import ../page_helpers { click_each, is_within, open_saved, open_study, record_screen }
import ../rules/fixtures { four_words, person, spelling, study_of }
import ../rules/study { SpeakerId, Study }

with test_tabs

test "no download has a name or a comment in it" {
  tab = open_study(["kira: F1 F2", "kira: F1"], address: record_screen)
  tab.type("Name of S01", "Rosalinda")
  tab.type("What S01 said", "Like annatto")
  tab.click("Share")
  for subject in ["All the words", "kira", "S01"] {
    tab.click(subject)
    expect tab.texts(css(".sheet > text"))[1].ends_with(subject)
    tab.click("Download this sheet (SVG)")
  }

  tab.click("Every sheet, to print (HTML)")
  tab.click("Every answer (CSV)")
  files = tab.downloads()
  expect files.map(file => file.name) == [
    "test-all-the-words.svg", "test-kira.svg", "test-speaker-s01.svg", "test-sheets.html",
    "test-answers.csv",
  ]
  for file in files {
    expect file.text().contains("S01")
    expect not file.text().contains("Rosalinda") and not file.text().contains("annatto")
  }
}

fn every_download(study: Study, browser: Str) -> List<(Text, Text)> {
  tab = open_saved(json.encode(study), "/?screen=share", browser: browser)
  for subject in ["All the words", "kira", "S02"] {
    tab.click(subject)
    tab.click("Download this sheet (SVG)")
  }

  tab.click("Every sheet, to print (HTML)")
  tab.click("Every answer (CSV)")
  tab.downloads().map(file => (file.name, file.text()))
}

// A search for the name wouldn't notice initials, or speakers who are sorted by name.
test "names and comments make no difference at all to a download" {
  plain = study_of(["kira: F1 F2", "kira: F1"])
  var named = copy plain
  for at, id in plain.survey.speakers.keys() {
    named.set_name(id, ["Rosa", "Abel"][at])
    named.set_comment(id, spelling(plain, "kira"), ["Like annatto", "Blood"][at])
  }

  files = every_download(plain, "laptop")
  expect files.size == 5 and every_download(named, "tablet") == files
}

test "the table tells a chip that wasn't shown from one that was left out" {
  tab = open_study(["kira: *A0; unseen: B0", "wenko: F20"], address: "/?screen=share")
  tab.click("Every answer (CSV)")
  text = tab.downloads()[0].text()
  rows = csv.rows(text, ',').map(cells => cells.join(","))
  expect rows.size == 1 + 2 * 330
  expect rows[321..324] == [
    "S01,kira,A0,#fcfcfc,includes,yes",
    "S01,kira,B0,#e4e4e4,not_shown,no",
    "S01,kira,C0,#cacaca,leaves_out,no",
  ]
}

test "a sheet follows the threshold, and says which it used" {
  tab = open_study(["kira: F1 F2", "kira: F1 F2", "kira: F1"], address: "/?screen=share")
  tab.click("kira")
  tab.type("Agreement needed for the core", "65")
  tab.click("Download this sheet (SVG)")
  tab.click("Every sheet, to print (HTML)")
  for text in [0, 1].map(at => tab.downloads()[at].text()) {
    expect text.contains("at least 65%") and text.contains("Core: 2 chips in 1 region · 0 disputed")
  }
}

test "the sheet of a speaker who has given nothing says so" {
  tab = open_saved(json.encode(four_words()), "/?screen=share")
  tab.click("S04")
  expect tab.texts(css(".sheet > text"))[..3]
    == ["Upriver", "Speaker S04", "No words have been recorded yet."]
}

const notice = "Includes invented example speakers"

test "the example's downloads say that it's invented, even after it's renamed" {
  set_time_limit(120s)
  tab = open_tab("/?screen=share")
  click_each(tab, ["Study", "Rename…"])
  tab.type("Community or language", "Test")
  tab.click("Rename")
  for subject in ["All the words", "wenko", "S03"] {
    tab.click(subject)
    expect tab.texts(css(".sheet > text")).has(notice)
    tab.click("Download this sheet (SVG)")
  }

  tab.click("Every sheet, to print (HTML)")
  tab.click("Every answer (CSV)")
  files = tab.downloads()
  expect files.map(file => file.text().split_text(notice).list().size - 1) == [1, 1, 1, 17, 0]
  expect files.map(file => file.name) == [
    "invented-test-all-the-words.svg", "invented-test-wenko.svg", "invented-test-speaker-s03.svg",
    "invented-test-sheets.html", "invented-test-answers.csv",
  ]
}

// The buttons are found on the page, so that a download that's added later is tried too.
test "every download is marked just while an invented speaker remains, whatever the title" {
  set_time_limit(120s)
  (is_example, kept) = each((true, 1), (true, 8), (true, 0), (false, 1))
  var study = if is_example { example_study() } else { study_of(["kira: F1"]) }
  for id in study.survey.speakers.keys().filter(it => Int(it) != kept) { study.remove_speaker(id) }
  study.set_name(SpeakerId(kept), "Ana")
  _ = study.add_speaker(person(2))
  study.set_title(each("Río Imaginario", "Upriver ".repeat(20)))
  is_invented = is_example and kept != 0

  tab = open_saved(json.encode(study), "/?screen=share")
  click_each(tab, tab.texts(css(".desk .stack > button")))
  expect tab.downloads().size >= 3
  for file in tab.downloads() {
    expect file.name.contains("invented") == is_invented
    sheets = file.text().split_text("<svg xmlns").list()[1..]
    expect sheets.is_empty() == file.name.ends_with(".csv")
    expect sheets.all(it => it.contains(notice) == is_invented)
  }
}

// Whether the browser draws all of the sheet's text within the sheet's edges.
fn is_text_on_sheet(tab: BrowserTab) -> Bool {
  page = tab.bounding_box(css(".sheet"))
  tab.bounding_boxes(css(".sheet text")).all(it => is_within(it, page))
}

test "a heading of three long spellings stays on its sheet" {
  set_time_limit(120s)
  var study = study_of(["mamawamomawa: F1; mamawamomaua: F1; mamawamomava: F1"])
  for text in ["mamawamomaua", "mamawamomava"] {
    study.combine(spelling(study, "mamawamomawa"), spelling(study, text))
  }

  tab = open_saved(json.encode(study), "/?screen=share")
  expect is_text_on_sheet(tab)
  expect is_within(
    tab.bounding_box(css(".place-name")),
    tab.bounding_box(css(".sheet g > rect:first-child")),
  )
  tab.click("mamawamomawa / mamawamomaua / mamawamomava")
  expect is_text_on_sheet(tab)
  expect tab.texts(css(`.sheet > text[font-size="44"]`)).join(" ")
    == "mamawamomawa / mamawamomaua / mamawamomava"
  expect not tab.overflows_horizontally(css(".pill"))
}

fn letters(texts: [Text]) -> Text { texts.join("").replace(" ", "") }

// The word is at the chart's edge, where its label on the community's map has the least room.
test "whatever is typed, every sheet shows all of it within its edges" {
  set_time_limit(120s)
  text =
    each("m", "W", "n", "r", "ɨ́", "Ж", "@", "😀", "mama wo ").repeat(70).first_bytes(280).trim()
  var study = study_of(["kira: {each("F1", "F40")}"])
  study.respell(spelling(study, "kira"), text, text)
  study.set_title(text)
  tab = open_saved(json.encode(study), "/?screen=share")

  map = tab.bounding_box(css(".sheet g > rect:first-child"))
  expect tab.bounding_boxes(css(".place-name")).all(it => is_within(it, map))
  expect letters(tab.texts(css(".place-name"))) == letters([text])
  for (subject, times) in [("All the words", 1), (text, 3), ("S01", 2)] {
    tab.click(subject)
    expect is_text_on_sheet(tab)
    shown = letters(tab.texts(css(".sheet > text")))
    expect shown.split_text(letters([text])).list().size - 1 == times
  }
}
