// README.md's first study, step by step.
import test_tabs { css, open_tab }
import ./page_helpers { add_word, click_chip, click_each, drag_across, readout }

with test_tabs

test "the first study in README.md gives the figures that it states" {
  set_time_limit(120s)
  tab = open_tab("/")
  tab.click("Start your own study")
  tab.type("Community or language", "Upriver")
  click_each(tab, ["Start", "Add speaker"])
  add_word(tab, "kira")

  tab.click("Box")
  drag_across(tab, "E16", "G20")
  tab.click("Star")
  click_chip(tab, "F18")
  expect readout(tab) == "15 chips in 1 region · best example F18"

  tab.click("Add speaker")
  drag_across(tab, "E16", "G22")
  expect readout(tab) == "21 chips in 1 region · no best example"

  click_each(tab, ["Add speaker", "Not shown"])
  drag_across(tab, "E20", "G22")
  tab.click("Include")
  drag_across(tab, "E16", "G19")
  expect readout(tab) == "12 chips in 1 region · no best example · 9 not shown"

  figures = "Core: 15 chips in 1 region · 6 disputed"
  tab.click("Words")
  expect readout(tab) == figures
  click_chip(tab, "F21", chart: "Map of the word")
  expect tab.texts(css(".chip-details :is(h2, dd)")) == ["F21 is disputed", "S02", "S01", "S03"]

  click_each(tab, ["Share", "kira", "Download this sheet (SVG)"])
  sheet = tab.downloads()[0]
  expect sheet.name == "upriver-kira.svg"
  expect [figures, ">S01<", ">S02<", ">S03<"].all(it => sheet.text().contains(it))
}
