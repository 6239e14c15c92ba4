// Helpers for the tests that open the page.
import json
import test_tabs { BoundingBox, BrowserTab, css, open_tab }
import ./drawing/layout { Layout }
import ./rules/fixtures { chip, study_of }
import ./rules/study { Study }

pub const record_screen = "/?screen=record"

// Opens the page in a browser that has this text as its own copy of a study. `beside` has any other
// keys that the browser has, with their texts.
pub fn open_saved(
  text: Str?,
  address: Str,
  browser: Str = "tab",
  beside: [(Str, Text)] = [],
) -> BrowserTab {
  // A test can store under these keys only once the page has been opened.
  tab = open_tab("/", browser: browser)
  tab.store(:unsent, "study", text, is_heard: false)
  for (key, other) in beside { tab.store(:unsent, key, other, is_heard: false) }
  tab.visit(address)
  tab
}

// The same, for a study that's written as `study_of` takes it.
pub fn open_study(lines: [Str], address: Str = "/") -> BrowserTab {
  open_saved(json.encode(study_of(lines)), address)
}

pub fn click_each(tab: BrowserTab, targets: [Str]) {
  for target in targets { tab.click(target) }
}

// The line that sums up Record's chart, or the map on Words.
pub fn readout(tab: BrowserTab) -> Text {
  [line] = tab.texts(css(".summary")) else panic("the screen doesn't have one summary")
  line
}

pub fn add_word(tab: BrowserTab, text: Str) {
  tab.click("Add word")
  tab.type("Spelling", text)
  tab.click("Save word")
}

// Opens this text as a backup, and goes to Record.
pub fn open_backup(tab: BrowserTab, text: Str) {
  tab.add_file("backup.json", "application/json", text.bytes)
  click_each(tab, ["Study", "Open a backup…"])
  tab.type(css("input[type=file]"), "backup.json")
  tab.click("Record")
}

pub fn download_backup(tab: BrowserTab) -> Text {
  click_each(tab, ["Study", "Download a backup, with names"])
  tab.downloads().last()?.text() else panic("nothing was downloaded")
}

pub fn saved_study(tab: BrowserTab) -> Study? {
  json.try_decode<Study>(try tab.stored(:unsent, "study"))
}

pub const record_chart = "Color chart"

// The middle of a chip such as "F1", on a chart that hasn't been turned. Record's chart repeats its
// first hues after the last, and "F1 again" is that second place.
pub fn middle_of(name: Str) -> (F64, F64) {
  (first_word, again) = name.cut(' ')
  wanted = chip(first_word)
  places = Layout { repeats: 4 }.places().filter(place => place.chip == wanted)
  place = places[if again is none { 0 } else { 1 }]
  (F64(place.x), F64(place.y))
}

// `nudge` moves the pointer that far right and down from the chip's middle.
pub fn point(tab: BrowserTab, name: Str, chart: Str = record_chart, nudge: F64 = 0.0) {
  (x, y) = middle_of(name)
  tab.point_at(chart, x + nudge, y + nudge)
}

pub fn click_chip(tab: BrowserTab, name: Str, chart: Str = record_chart) {
  point(tab, name, chart: chart)
  tab.pointer_down()
  tab.pointer_up()
}

pub fn drag_across(tab: BrowserTab, from: Str, to: Str) {
  point(tab, from)
  tab.pointer_down()
  point(tab, to)
  tab.pointer_up()
}

pub fn draw_box(tab: BrowserTab, tool: Str, from: Str, to: Str) {
  click_each(tab, [tool, "Box"])
  drag_across(tab, from, to)
}

pub fn put_finger(tab: BrowserTab, name: Str, finger: Int = 1) {
  (x, y) = middle_of(name)
  tab.finger_down(record_chart, x, y, finger: finger)
}

pub fn slide_finger(tab: BrowserTab, name: Str, finger: Int = 1) {
  (x, y) = middle_of(name)
  tab.finger_move(record_chart, x, y, finger: finger)
}

// How many pieces a path is drawn in. A border has one for each side of a chip that it runs along,
// and hatching has one for each chip.
pub fn pieces(tab: BrowserTab, selector: Str) -> Int {
  path = tab.attribute(css(selector), "d") else panic("that isn't a path")
  path.bytes.count(it => it == 'M')
}

pub fn is_within(inner: BoundingBox, outer: BoundingBox) -> Bool {
  outer.x <= inner.x
    and inner.x + inner.width <= outer.x + outer.width
    and outer.y <= inner.y
    and inner.y + inner.height <= outer.y + outer.height
}

// Whether the chip that's picked out on a chart shows, in a window of this height. The chart's
// frame may have scrolled it away, or the page's bars may cover it.
pub fn is_ring_in_sight(tab: BrowserTab, height: Int) -> Bool {
  frame = tab.bounding_box(css(".chart-frame"))
  sight = BoundingBox { ..frame, y: 0.0, height: F64(height) }
  bars = tab.bounding_boxes(css(".shell > header, header > nav"))
  tab.bounding_boxes(css(".ring:not(.halo)"))
    .any(ring => is_within(ring, sight) and bars.all(bar => not ring.overlaps(bar)))
}
