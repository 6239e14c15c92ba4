// A double click or tap, whose first half may put a chart under the pointer.
import json
import test_tabs { BrowserTab, css, wait }
import ../page_helpers {
  click_chip, click_each, draw_box, open_saved, open_study, point, readout, record_chart,
  record_screen, saved_study,
}
import ../rules/fixtures { agreed_kira, four_words }
import ../rules/study { Survey }
import ./two_devices { preview, upriver }

with test_tabs

table Device | width: Int | height: Int | has_touch: Bool {
  laptop     | 1366       | 768         | false
  tablet     | 1280       | 800         | true
  phone      | 420        | 860         | true
}

fn Device.open(self, browser: Str = "tab") -> BrowserTab {
  tab = open_saved(json.encode(agreed_kira()), record_screen, browser: browser)
  tab.resize(@width, @height)
  tab
}

// The second press lands on whatever has come to be in the target's place.
fn press_twice(tab: BrowserTab, device: Device, target: Str) {
  if not device.has_touch {
    tab.double_click(target)
    return
  }

  tab.hover(target)
  box = tab.bounding_box(target)
  tab.tap(target)
  wait(150ms)
  top = css(if tab.count(css("dialog[open]")) > 0 { "dialog[open]" } else { "html" })
  corner = tab.bounding_box(top)
  tab.finger_down(top, box.x + box.width / 2.0 - corner.x, box.y + box.height / 2.0 - corner.y)
  tab.finger_up()
}

test "a double click on Save word gives the speaker no chip" {
  set_time_limit(120s)
  tab = Device.laptop.open()
  click_each(tab, ["S03", "Add word"])
  tab.type("Spelling", "suki")
  tab.double_click("Save word")
  expect readout(tab) == "No chips"
  for code in ["S01", "S02"] {
    tab.click(code)
    draw_box(tab, "Include", "B5", "C10")
  }

  tab.click("Atlas")
  expect tab.texts(css(".word-card small"))[1] == "2 speakers · 12 core · 0 disputed"
}

test "doubling Cancel, Rename or a speaker's code changes nothing, but quick clicks on chips count" {
  set_time_limit(120s)
  device = each(Device.all)
  tab = device.open()
  tab.click("Remove speaker")
  press_twice(tab, device, "Cancel")
  click_each(tab, ["Study", "Rename…"])
  press_twice(tab, device, "Rename")
  tab.click("Words")
  press_twice(tab, device, "S02")
  expect tab.texts(css(".pill[aria-pressed=true]")) == ["S02", "kira"]
  expect saved_study(tab) == agreed_kira()

  tab.click("S03")
  for name in ["B5", "B6", "B7"] {
    wait(100ms)
    click_chip(tab, name)
  }

  expect readout(tab) == "3 chips in 1 region · no best example"
}

// Everything that a press could change. A new speaker's identity is random, so it's left out.
fn outcome(tab: BrowserTab) -> (Survey?, Text, Int) {
  (saved_study(tab)?.survey, tab.screen(), tab.downloads().size)
}

// A route ends with the control to press twice. These controls go when they're pressed.
const going_routes: List<List<Text>> = [
  ["Remove speaker", "Cancel"],
  ["Remove speaker", "Remove"],
  ["Remove word", "Cancel"],
  ["Edit spelling", "Cancel"],
  ["Edit spelling", "Save word"],
  ["Study", "Rename…", "Rename"],
  ["Study", "Download a backup, with names"],
  ["Atlas", "Study", "Rename…", "Cancel"],
  ["Words", "S02"],
  ["Add word"],
]

// These stay, and go by the browser's count of clicks. A test's taps each count as a first.
const staying_routes: List<List<Text>> = [
  ["Share", "Every answer (CSV)"],
  ["Add speaker"],
  ["All their words"],
  ["Add speaker", "Add speaker", "S01", "Undo"],
]

test "whatever is pressed off the chart, a double click or tap does just what one click does" {
  set_time_limit(120s)
  device = each(Device.all)
  route = each(if device.has_touch { going_routes } else { going_routes + staying_routes })
  (once, twice) = (device.open(browser: "once"), device.open(browser: "twice"))
  last = route[route.size - 1]
  for tab in [once, twice] { click_each(tab, route[..route.size - 1]) }

  if device.has_touch { once.tap(last) } else { once.click(last) }
  press_twice(twice, device, last)
  expect outcome(twice) == outcome(once)
}

test "wherever the window's size puts a dialog's buttons, a double click marks nothing" {
  set_time_limit(120s)
  tab = Device.laptop.open()
  for width in 400..=1900 by 500 {
    for height in 500..=1100 by 200 {
      tab.resize(width, height)
      preview(tab, json.encode(upriver()))
      tab.double_click("Cancel")
      tab.click("Remove speaker")
      tab.double_click("Cancel")
      expect saved_study(tab) == agreed_kira()
    }
  }
}

test "the chip that was under a button can be clicked after half a second, and any other at once" {
  set_time_limit(120s)
  (pause, name, counts) = each((400ms, "G24", false), (600ms, "G24", true), (0ms, "G21", true))
  tab = Device.laptop.open()
  click_each(tab, ["Remove speaker", "Cancel"])
  wait(pause)
  click_chip(tab, name)
  expect readout(tab).starts_with(if counts { "29 chips" } else { "30 chips" })
}

test "both halves of a double click on the chart count" {
  tab = Device.laptop.open()
  point(tab, "B5")
  tab.double_click(record_chart)
  expect readout(tab).starts_with("30 chips")
  tab.click("Undo")
  expect readout(tab).starts_with("31 chips")
}

// Neighbors are near enough that the second click would be ignored if the first were off the chart.
fn click_neighbors(address: Str, map: Str) -> BrowserTab {
  tab = open_saved(json.encode(four_words()), address)
  click_chip(tab, "F2", chart: map)
  wait(100ms)
  click_chip(tab, "F3", chart: map)
  tab
}

test "quick clicks on two chips of a map both count" {
  set_time_limit(120s)
  expect click_neighbors("/", "Map of all the words").texts(css(".chip-words :is(b, .vote)"))
    == ["F3", "wana for 2 of 2 asked"]
  expect click_neighbors("/?screen=word", "Map of the word").texts(css(".chip-details h2"))
    == ["F3 is left out"]
}

// No step makes a third click, so it's sent to the button that's under the pointer by then.
fn triple_click(tab: BrowserTab, target: Str, then_under: Str) {
  tab.double_click(target)
  tab.fire_event(then_under, "click", detail: "3")
}

fn words(tab: BrowserTab) -> List<Text> { tab.texts(css(".word-card .term")) }

test "a triple click combines only its own pair, and undoes two steps" {
  set_time_limit(120s)
  line = "a: F1; b: F1; c: F10; d: F10; e: F20; f: F20"
  tab = open_study([line, line])
  triple_click(tab, "Combine a and b", "Combine c and d")
  expect words(tab) == ["a / b", "c", "d", "e", "f"]
  click_each(tab, ["Combine c and d", "Combine e and f"])
  expect words(tab) == ["a / b", "c / d", "e / f"]
  triple_click(tab, "Undo", "Undo")
  expect words(tab) == ["a / b", "c", "d", "e", "f"]
}
