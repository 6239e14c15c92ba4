import json
import test_tabs { BrowserTab, css, open_tab }
import ../page_helpers {
  click_each, is_ring_in_sight, open_study, pieces, point, put_finger, readout, record_chart,
  record_screen, saved_study, slide_finger,
}
import ../rules/fixtures { chips, study_of }
import ../rules/speaker { SpellingId }
import ../rules/study { SpeakerId }

with test_tabs

fn open_board(lines: [Str]) -> BrowserTab { open_study(lines, address: record_screen) }

// How many chips are drawn at full size.
fn drawn(tab: BrowserTab) -> Int { tab.count(css(`.tile[width="24"]`)) }

// Each corner is just past its chip's middle, so a loop leaves out its top row and its left column.
fn begin_stroke(tab: BrowserTab, corners: [Str]) {
  for at, name in corners {
    point(tab, name, nudge: 5.0)
    if at == 0 { tab.pointer_down() }
  }
}

fn draw(tab: BrowserTab, corners: [Str]) {
  begin_stroke(tab, corners)
  tab.pointer_up()
}

test "a loop across the chart's edge is one region, and is one step to undo" {
  tab = open_board(["kira:"])
  expect readout(tab) == "No chips"
  draw(tab, ["D38", "D2 again", "F2 again", "F38"])
  expect readout(tab) == "8 chips in 1 region · no best example"
  expect tab.count(css(`.tile[data-chip=F1][width="24"]`)) == 2
  tab.click("Undo")
  expect readout(tab) == "No chips" and drawn(tab) == 0
}

test "a click adds a chip, a second removes it, and a star marks the best" {
  tab = open_board(["kira: F10"])
  draw(tab, ["F12"])
  expect readout(tab) == "2 chips in 2 regions · no best example"
  draw(tab, ["F10"])
  tab.click("Star")
  draw(tab, ["G12"])
  expect readout(tab) == "2 chips in 1 region · best example G12"
  expect tab.attribute(css(".star"), "data-chip") == "G12"
  tab.click("Erase")
  tab.click("Brush")
  draw(tab, ["G9", "G15"])
  tab.reload()
  expect readout(tab) == "1 chip in 1 region · no best example"
}

test "after the hues are turned, a click lands on the chip that's drawn there" {
  tab = open_board(["kira:"])
  tab.click("Turn right")
  tab.click("Star")
  draw(tab, ["F1"])  // That's where F1 was before the turn.
  expect readout(tab) == "1 chip in 1 region · best example F37"
}

test "chips that weren't shown are skipped, and those given for this word stay shown" {
  tab = open_board(["kira: F10; wenko: E12"])
  tab.click("Box")
  tab.click("Not shown")
  draw(tab, ["E10", "F12"])
  expect tab.is_visible("Skipped 1 chip that this speaker gave for a word.")
  tab.click("Include")
  draw(tab, ["F10", "F13"])
  expect tab.is_visible("Skipped 2 chips that this speaker wasn't shown.")
  expect readout(tab)
    == "2 chips in 2 regions, which may join where chips weren't shown · no best example · 5 not shown"
  tab.click("Shown")
  draw(tab, ["E10", "F12"])
  expect readout(tab) == "2 chips in 2 regions · no best example"
}

test "a stroke shows as it's drawn, and Escape drops it" {
  tab = open_board(["kira:"])
  begin_stroke(tab, ["D10", "D12", "F12", "F10"])
  expect drawn(tab) == 4
  tab.press("escape")
  tab.pointer_up()
  expect drawn(tab) == 0 and tab.is_disabled("Undo")
}

test "an interrupted touch changes nothing, and nor does one that a second finger joins" {
  tab = open_board(["kira:"])
  tab.click("Brush")
  put_finger(tab, "F10")
  slide_finger(tab, "F12")
  tab.cancel_touch()
  expect readout(tab) == "No chips"
  put_finger(tab, "F10")
  put_finger(tab, "F27", finger: 2)
  slide_finger(tab, "F31", finger: 2)
  tab.finger_up(finger: 2)
  slide_finger(tab, "F12")
  tab.finger_up()
  expect readout(tab) == "No chips"
  put_finger(tab, "F10")
  slide_finger(tab, "F12")
  tab.finger_up()
  expect readout(tab) == "3 chips in 1 region · no best example"
}

test "the next word starts with Include, and may overlap the last" {
  tab = open_board(["kira: F10; wenko:"])
  tab.click("Erase")
  tab.click("wenko")
  draw(tab, ["F10"])
  expect drawn(tab) == 1
  tab.click("kira")
  expect drawn(tab) == 1
}

test "two tabs add to one study, and neither can undo the other's work" {
  first = open_board(["kira:"])
  second = open_tab(record_screen)
  draw(first, ["F10"])
  begin_stroke(first, ["F21"])
  draw(second, ["F11"])
  expect first.is_disabled("Undo")
  first.pointer_up()
  expect readout(second) == "3 chips in 2 regions · no best example"
  first.click("Undo")
  expect readout(second) == "2 chips in 1 region · no best example"
}

test "the keyboard marks chips, round the edge and in the grays" {
  tab = open_board(["kira:"])
  tab.press_in(record_chart, "right")
  tab.press("shift+left")
  expect tab.texts(css("p.sr-only")) == ["F40, included"]
  expect readout(tab) == "2 chips in 1 region · no best example"
  tab.press("home")
  for _ in 0..6 { tab.press("up") }
  tab.press("space")
  expect tab.texts(css("p.sr-only")) == ["A0, included"]
  tab.press("right")
  expect tab.texts(css("p.sr-only")) == ["B1"]
}

test "a chip that wasn't shown has a slash in place of its color" {
  tab = open_board(["kira: F10; unseen: F11 F12"])
  expect pieces(tab, ".hatching") == 2
  expect tab.count(css(".tile[data-chip=F11]")) == 0 and tab.count(css(".tile[data-chip=F13]")) == 1
}

test "strokes and clicks are saved for the chosen speaker and spelling, and no other" {
  set_time_limit(120s)
  tab = open_board(["kira: F10; wenko: F10", "kira: F10; wenko: F10", "kira: F10"])
  tab.click("S02")
  tab.click("wenko")
  draw(tab, ["E10", "E12", "F12", "F10"])
  draw(tab, ["F10"])
  tab.press_in(record_chart, "right")
  tab.press("shift+right")
  tab.click("Star")
  tab.press_in(record_chart, "space")
  tab.click("Not shown")
  draw(tab, ["F20"])
  var wanted = study_of(["kira: F10; wenko: F10", "kira: F10; wenko: F1 *F2 F11 F12", "kira: F10"])
  wanted.mark(SpeakerId(2), SpellingId(2), :unseen, chips("F20"))
  expect saved_study(tab) == wanted
}

test "nothing is recorded for a word that another tab has just removed" {
  tab = open_board(["kira: F10; wenko: F20"])
  var study = study_of(["kira: F10; wenko: F20"])
  study.remove_spelling(SpellingId(1))
  tab.press_in(record_chart, "right")
  tab.store(:unsent, "study", json.encode(study), is_heard: false)
  tab.press(each("space", "shift+right"))
  expect saved_study(tab) == study
}

test "All their words is off whenever a speaker or a word is chosen, even the same one" {
  tab = open_board(["kira: F10; wenko: F20", "kira: F10"])
  expect not tab.is_checked("All their words")
  tab.click("All their words")
  tab.click("Shown")
  tab.press_in(record_chart, "right")
  tab.press("space")
  expect tab.is_checked("All their words")
  tab.click(each("S01", "S02", "kira", "wenko", "Add speaker"))
  expect not tab.is_checked("All their words")
}

test "the hint says which words Shown and Not shown will change" {
  tab = open_study(["kira: F10; wenko:", "kira:"], address: "/?screen=record&speaker=2&word=2")
  tab.click(each("Shown", "Not shown"))
  expect tab.texts(css("#tool-hint b"))
    == ["This changes wenko, and any word that S02 has never given a chip for."]
  tab.click("All their words")
  expect tab.texts(css("#tool-hint b")) == ["This changes all of S02's words."]
  tab.click("Erase")
  expect tab.count(css("#tool-hint b")) == 0
}

test "the keyboard follows All their words too" {
  tab = open_board(["kira: F10; wenko: F20"])
  click_each(tab, ["Not shown", "All their words"])
  tab.press_in(record_chart, "right")
  for key in ["shift+right", "right", "space"] { tab.press(key) }
  expect saved_study(tab) == study_of(["kira: F10; wenko: F20; unseen: F1 F2 F3"])
}

test "a click that takes back Not shown doesn't say that it skipped another word's chip" {
  tab = open_board(["kira: F10; wenko: F1"])
  tab.click("Not shown")
  tab.press_in(record_chart, "right")
  tab.press("space")
  expect readout(tab).ends_with("1 not shown")
  tab.click("All their words")
  tab.press_in(record_chart, "space")
  expect not tab.has_text(css("body"), "Skipped") and not readout(tab).contains("not shown")
  tab.press("space")
  expect tab.has_text(css("body"), "Skipped 1 chip") and not readout(tab).contains("not shown")
}

test "in a narrow window, the cursor is in sight all the way round the hues" {
  set_time_limit(120s)
  tab = open_board(["kira:"])
  tab.resize(420, 800)
  tab.focus(record_chart)
  for _ in 0..45 {
    tab.press("right")
    expect is_ring_in_sight(tab, 800)
  }
}

test "the cursor stays in sight as the hues are turned, and comes back when its chip is marked" {
  set_time_limit(120s)
  tab = open_board(["kira:"])
  tab.resize(420, 800)
  tab.press_in(record_chart, "right")
  for _ in 0..3 {
    tab.click("Turn left")
    expect is_ring_in_sight(tab, 800)
  }

  tab.scroll_by(css(".chart-frame"), -1000.0, 0.0)
  expect not is_ring_in_sight(tab, 800)
  tab.press_in(record_chart, "space")
  expect is_ring_in_sight(tab, 800)
}
