import json
import test_tabs { BrowserTab, css, role }
import ../page_helpers { open_saved, pieces }
import ../rules/fixtures { chips, first_visit, spelling, study_of }
import ../rules/study { Study }

with test_tabs

const slider = "Agreement needed for the core"
const same = "No difference from the core"

// `more` has anything else that each of the four speakers gave.
fn village(more: [Str] = ["", "", "", ""]) -> Study {
  kira = ["E16-G25", "E16-G25 H20", "E16-G22", "E17-G28"]
  study_of(List.filled_by(4, at => "kira: {kira[at]}; {more[at]}").map(it => it[..]))
}

fn open_words(study: Study) -> BrowserTab { open_saved(json.encode(study), "/?screen=word") }

// Each speaker's code, line and comments, in the order that they're on the page.
fn listed(tab: BrowserTab) -> List<Text> {
  tab.texts(css(".speaker-maps :is(b, .departure, blockquote)"))
}

// How many sides of chips the core's border runs along, on each speaker's map.
fn core_sides(tab: BrowserTab) -> List<Int> {
  List.filled_by(
    tab.count(css(".speaker-maps li")),
    at => pieces(tab, ".speaker-maps li:nth-child({at + 1}) .core-border .line:nth-child(2)"),
  )
}

const kira_by_code: List<Text> = [
  "S01", same,
  "S02", "Drops 0 core chips · adds 1",
  "S03", "Drops 9 core chips · adds 0",
  "S04", "Drops 3 core chips · adds 9",
]

test "each speaker's line says what they drop and add, and follows the slider" {
  tab = open_words(village())
  expect tab.texts(css(".summary")) == ["Core: 30 chips in 1 region · 10 disputed"]
  expect listed(tab) == kira_by_code
  tab.type(slider, "100")
  expect tab.texts(css(".summary")) == ["Core: 18 chips in 1 region · 22 disputed"]
  expect tab.texts(css(".departure")) == [12, 13, 3, 18].map(n => "Drops 0 core chips · adds {n}")
}

test "the core's border is on every speaker's map, and follows the slider and the turned chart" {
  tab = open_words(village())
  expect core_sides(tab) == [26, 26, 26, 26]
  tab.type(slider, "100")
  expect core_sides(tab) == [18, 18, 18, 18]
  tab.click("Turn left")

  // E17 is now in the 13th column, where its cell's top left corner is at 350, 134.
  border = css(".speaker-maps li:first-child .core-border .line:nth-child(2)")
  expect (tab.attribute(border, "d") else "").starts_with("M350 128")
}

test "a speaker who wasn't shown half of the core doesn't drop it" {
  expect listed(open_words(first_visit())) == ["S01", same, "S02", same, "S03", same]
}

test "the lines follow combining, separating and Undo" {
  set_time_limit(120s)
  tab = open_words(village(more: ["", "", "quira: E22-G25", ""]))
  tab.click("Combine with…")
  tab.click(role(:menuitem, "quira"))
  combined = listed(tab)
  expect combined == kira_by_code[..5] + [same] + kira_by_code[6..]
  tab.click("Separate quira")
  expect listed(tab) == kira_by_code
  tab.click("Undo")
  expect listed(tab) == combined
}

test "a comment alone has no line, and nobody has one once the core has gone" {
  var study = village(more: ["", "suki: B5 B6", "suki: B5 B6", ""])
  suki = spelling(study, "suki")
  study.set_comment(SpeakerId(1), suki, "Never heard it")
  tab = open_saved(json.encode(study), "/?screen=word&word=2")
  expect listed(tab) == ["S01", "Never heard it", "S02", same, "S03", same]
  expect core_sides(tab) == [6, 6, 6] and tab.is_visible("The core's border")

  study.mark(SpeakerId(3), suki, :erase, chips("B5 B6"))
  study.mark(SpeakerId(3), suki, :include, chips("B7 B8"))
  tab.store(:unsent, "study", json.encode(study))
  expect listed(tab) == ["S01", "Never heard it", "S02", "S03"]
  expect tab.count(css(".core-border .line")) == 0 and not tab.is_visible("The core's border")
}
