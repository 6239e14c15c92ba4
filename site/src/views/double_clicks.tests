// A double click or tap, whose first half may put a chart under the pointer.
import json
import test_tabs { BrowserTab, css, open_tab, wait }
import ../drawing/layout { column_x, row_y }
import ../page_helpers { saved_study }
import ../rules/fixtures { agreed_kira }

with test_tabs

table Device | width: Int | height: Int | has_touch: Bool {
  laptop     | 1366       | 768         | false
  tablet     | 1280       | 800         | true
  phone      | 420        | 860         | true
}

fn open_on(device: Device, browser: Str = "tab") -> BrowserTab {
  tab = open_tab("/?screen=record", browser: browser)
  tab.resize(device.width, device.height)
  tab.store(:unsent, "study", json.encode(agreed_kira()))
  tab
}

fn click_each(tab: BrowserTab, targets: [Str]) {
  for target in targets { tab.click(target) }
}

// The second press lands on whatever has come to be in the target's place.
fn press_twice(tab: BrowserTab, device: Device, target: Str) {
  if not device.has_touch {
    tab.double_click(target)
    return
  }

  tab.hover(target)
  box = tab.bounding_box(target)
  tab.tap(target)
  wait(150ms)
  page = tab.bounding_box(css("html"))
  tab.finger_down(css("html"), box.x + box.width / 2.0 - page.x, box.y + box.height / 2.0 - page.y)
  tab.finger_up()
}

fn point(tab: BrowserTab, hue: Int, row: Int) {
  tab.point_at("Color chart", F64(column_x(hue - 1)), F64(row_y(row)))
}

fn readout(tab: BrowserTab) -> Text { tab.texts(css(".summary")).join("") }

test "a double click on Save word gives the speaker no chip" {
  set_time_limit(120s)
  tab = open_on(:laptop)
  click_each(tab, ["S03", "Add word"])
  tab.type("Spelling", "suki")
  tab.double_click("Save word")
  expect readout(tab) == "No chips"
  for code in ["S01", "S02"] {
    click_each(tab, [code, "Box"])
    point(tab, 5, 1)
    tab.pointer_down()
    point(tab, 10, 2)
    tab.pointer_up()
  }

  tab.click("Atlas")
  expect tab.texts(css(".word-card small"))[1] == "2 speakers · 12 core · 0 disputed"
}

test "doubling Cancel, Rename or a speaker's code changes nothing, but quick clicks on chips count" {
  set_time_limit(120s)
  device = each(Device.all)
  tab = open_on(device)
  tab.click("Remove speaker")
  press_twice(tab, device, "Cancel")
  click_each(tab, ["Study", "Rename…"])
  press_twice(tab, device, "Rename")
  tab.click("Words")
  press_twice(tab, device, "S02")
  expect tab.texts(css(".pill[aria-pressed=true]")) == ["S02", "kira"]
  expect saved_study(tab) == agreed_kira()

  tab.click("S03")
  for hue in 5..=7 {
    wait(100ms)
    point(tab, hue, 1)
    tab.pointer_down()
    tab.pointer_up()
  }

  expect readout(tab) == "3 chips in 1 region · no best example"
}
