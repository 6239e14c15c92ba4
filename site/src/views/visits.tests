// A speaker who is shown more of the chart on a later visit.
import json
import test_tabs { BrowserTab, css }
import ../drawing/layout { column_x, row_y }
import ../page_helpers { open_saved }
import ../rules/chart { hue_of, row_of }
import ../rules/fixtures { chip, first_visit }

with test_tabs

fn click_each(tab: BrowserTab, buttons: [Str]) {
  for button in buttons { tab.click(button) }
}

fn point(tab: BrowserTab, map: Str, name: Str) {
  hue = hue_of(chip(name)) else panic("a gray has no column")
  tab.point_at(map, F64(column_x(hue)), F64(row_y(row_of(chip(name)))))
}

fn draw_box(tab: BrowserTab, tool: Str, from: Str, to: Str) {
  click_each(tab, [tool, "Box"])
  point(tab, "Color chart", from)
  tab.pointer_down()
  point(tab, "Color chart", to)
  tab.pointer_up()
}

// Reads a word's figures off the atlas, and comes back to Record.
fn figures(tab: BrowserTab, label: Str) -> Text {
  tab.click("Atlas")
  at = tab.texts(css(".word-card .term")).find(label) else panic("that word has no card")
  text = tab.texts(css(".word-card small"))[at]
  tab.click("Record")
  text.cut_text(" · ").1 else panic("a card begins with its speakers")
}

fn show_more_for_suki(tab: BrowserTab) {
  click_each(tab, ["Record", "S03", "suki"])
  draw_box(tab, "Shown", "B21", "I30")
  draw_box(tab, "Include", "F24", "F28")
}

test "showing a speaker more chips for one word leaves their earlier word as it was" {
  set_time_limit(120s)
  tab = open_saved(json.encode(first_visit()), "/")
  expect figures(tab, "kira") == "30 core · 0 disputed"
  show_more_for_suki(tab)
  expect figures(tab, "kira") == "30 core · 0 disputed"
}
