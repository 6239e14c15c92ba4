import json
import test_tabs { BrowserTab, css, role, wait }
import ../drawing/paint { hex }
import ../page_helpers { click_each, download_backup, is_within, open_saved, pieces, readout }
import ../rules/fixtures { chips, first_visit, spelling, study_of }
import ../rules/study { Study }

with test_tabs

const slider = "Agreement needed for the core"
const ranked = "Most different first"
const same = "No difference from the core"

// `more` has anything else that each of the four speakers gave.
fn village(more: [Str] = ["", "", "", ""]) -> Study {
  kira = ["E16-G25", "E16-G25 H20", "E16-G22", "E17-G28"]
  study_of(List.filled_by(4, at => "kira: {kira[at]}; {more[at]}").map(it => it[..]))
}

fn open_words(study: Study) -> BrowserTab { open_saved(json.encode(study), "/?screen=word") }

// Each speaker's code, line and comments, in the order that they're on the page.
fn listed(tab: BrowserTab) -> List<Text> {
  tab.texts(css(".speaker-maps :is(b, .departure, blockquote)"))
}

fn codes(tab: BrowserTab) -> Text { tab.texts(css(".speaker-maps b")).join(" ") }

// How many sides of chips the core's border runs along, on each speaker's map.
fn core_sides(tab: BrowserTab) -> List<Int> {
  List.filled_by(
    tab.count(css(".speaker-maps li")),
    at => pieces(tab, ".speaker-maps li:nth-child({at + 1}) .core-border .line:nth-child(2)"),
  )
}

const kira_by_code: List<Text> = [
  "S01", same,
  "S02", "Drops 0 core chips · adds 1",
  "S03", "Drops 9 core chips · adds 0",
  "S04", "Drops 3 core chips · adds 9",
]

test "each speaker's line says what they drop and add, and follows the slider" {
  tab = open_words(village())
  expect readout(tab) == "Core: 30 chips in 1 region · 10 disputed"
  expect listed(tab) == kira_by_code
  tab.type(slider, "100")
  expect readout(tab) == "Core: 18 chips in 1 region · 22 disputed"
  expect tab.texts(css(".departure")) == [12, 13, 3, 18].map(n => "Drops 0 core chips · adds {n}")
}

test "the core's border is on every speaker's map, and follows the slider and the turned chart" {
  tab = open_words(village())
  expect core_sides(tab) == [26, 26, 26, 26]
  tab.type(slider, "100")
  expect core_sides(tab) == [18, 18, 18, 18]
  tab.click("Turn left")

  // E17 is now in the 13th column, where its cell's top left corner is at 350, 134.
  border = css(".speaker-maps li:first-child .core-border .line:nth-child(2)")
  expect (tab.attribute(border, "d") else "").starts_with("M350 128")
}

test "a speaker who wasn't shown half of the core doesn't drop it" {
  expect listed(open_words(first_visit())) == ["S01", same, "S02", same, "S03", same]
}

test "the lines and the order follow combining, separating and Undo" {
  set_time_limit(120s)
  tab = open_words(village(more: ["", "", "quira: E22-G25", ""]))
  tab.click("Combine with…")
  tab.click(role(:menuitem, "quira"))
  combined = listed(tab)
  expect combined == kira_by_code[..5] + [same] + kira_by_code[6..]
  tab.click(ranked)
  expect codes(tab) == "S04 S02 S01 S03"
  tab.click("Separate quira")
  expect codes(tab) == "S04 S03 S02 S01"
  tab.click("By code")
  expect listed(tab) == kira_by_code
  tab.click("Undo")
  expect listed(tab) == combined
}

test "a comment alone has no line and comes last, and without a core all go by code" {
  var study = village(more: ["", "suki: B5 B6", "suki: B5 B6", ""])
  suki = spelling(study, "suki")
  study.set_comment(SpeakerId(1), suki, "Never heard it")
  tab = open_saved(json.encode(study), "/?screen=word&word=2")
  expect listed(tab) == ["S01", "Never heard it", "S02", same, "S03", same]
  expect core_sides(tab) == [6, 6, 6] and tab.is_visible("The core's border")
  tab.click(ranked)
  expect listed(tab) == ["S02", same, "S03", same, "S01", "Never heard it"]

  study.mark(SpeakerId(3), suki, :erase, chips("B5 B6"))
  study.mark(SpeakerId(3), suki, :include, chips("B7 B8"))
  tab.store(:unsent, "study", json.encode(study))
  expect listed(tab) == ["S01", "Never heard it", "S02", "S03"]
  expect tab.count(css(".core-border .line")) == 0 and not tab.is_visible("The core's border")
  tab.click("By code")
  expect codes(tab) == "S01 S02 S03"
}

test "the most different come first, by both figures together, and follow the slider" {
  tab = open_words(village())
  tab.click(ranked)
  expect listed(tab)
    == kira_by_code[6..] + kira_by_code[4..6] + kira_by_code[2..4] + kira_by_code[..2]
  tab.type(slider, "100")
  expect codes(tab) == "S04 S02 S01 S03"
  expect tab.texts(css(".departure")) == [18, 13, 12, 3].map(n => "Drops 0 core chips · adds {n}")
  tab.click("By code")
  expect codes(tab) == "S01 S02 S03 S04"
}

test "the order is kept between words and screens, until the page is reloaded" {
  set_time_limit(120s)
  wana = "wana: F39 F40 F1 F2"
  tab = open_words(village(more: [wana, "{wana} F3", wana, "wana: F40 F1 F2"]))
  click_each(tab, [ranked, "Atlas", "Words", css(".pill", text: "wana")])
  expect tab.texts(css(".segmented [aria-pressed=true]")) == [ranked]
  expect listed(tab) == [
    "S02", "Drops 0 core chips · adds 1",
    "S04", "Drops 1 core chip · adds 0",
    "S01", same,
    "S03", same,
  ]
  tab.reload()
  expect tab.texts(css(".segmented [aria-pressed=true]")) == ["By code"]
  expect tab.texts(css("h1")) == ["wana"] and codes(tab) == "S01 S02 S03 S04"
}

test "each speaker takes their own map and comments with them" {
  var study = village()
  study.set_comment(SpeakerId(1), spelling(study, "kira"), "Like leaves")
  study.set_comment(SpeakerId(3), spelling(study, "kira"), "Not the sky")
  tab = open_words(study)
  tab.click(ranked)
  rows = [1, 2, 3, 4].map(
    n => (
      tab.texts(css(".speaker-maps li:nth-child({n}) :is(b, blockquote)")).join(" "),
      tab.count(css(".speaker-maps li:nth-child({n}) .tile")),
    )
  )
  expect rows == [("S04", 36), ("S03 Not the sky", 21), ("S02", 31), ("S01 Like leaves", 30)]
}

// The backup, each sheet, all of them to print, and the CSV.
fn every_download(tab: BrowserTab) -> List<(Text, Text)> {
  wait(2s)  // A browser drops any more than ten downloads that come at once.
  earlier = tab.downloads().size
  _ = download_backup(tab)
  tab.click("Share")
  for subject in ["All the words", "kira", "S01", "S02", "S03", "S04"] {
    tab.click(subject)
    tab.click("Download this sheet (SVG)")
  }

  tab.click("Every sheet, to print (HTML)")
  tab.click("Every answer (CSV)")
  tab.downloads()[earlier..].map(file => (file.name, file.text()))
}

test "choosing an order changes no download, and isn't a step to undo" {
  set_time_limit(120s)
  tab = open_words(village())
  saved = tab.stored(:unsent, "study")
  files = every_download(tab)
  click_each(tab, ["Words", ranked])
  expect codes(tab) == "S04 S03 S02 S01" and tab.is_disabled("Undo")
  expect tab.stored(:unsent, "study") == saved
  expect files.size == 9 and every_download(tab) == files
  for (_, text) in files {
    expect ["Drops", same, hex(highlight)].all(it => not text.contains(it))
  }
}

test "on a phone the orders and lines fit, and the keyboard can choose an order" {
  tab = open_words(village())
  tab.resize(420, 800)
  expect not tab.overflows_horizontally(css("html"))
  section = tab.bounding_box(css("section:has(.speaker-maps)"))
  boxes = tab.bounding_boxes(css(".segmented button, .departure"))
  expect section.x + section.width <= 420.0
  expect boxes.size == 6 and boxes.all(box => is_within(box, section))
  expect not tab.overflows_horizontally(css(".segmented"))
  tab.focus("By code")
  for key in ["tab", "enter"] { tab.press(key) }
  expect codes(tab) == "S04 S03 S02 S01" and tab.is_focused(ranked)
  for key in ["shift+tab", "space"] { tab.press(key) }
  expect codes(tab) == "S01 S02 S03 S04"
}
