// Several pointers on Record's chart at once.
import json
import test_tabs { BrowserTab, css }
import ../drawing/layout { column_x, row_y }
import ../page_helpers { open_saved }
import ../rules/fixtures { agreed_kira }

with test_tabs

const board = "Color chart"

fn open_board(shape: Str) -> BrowserTab {
  tab = open_saved(json.encode(agreed_kira()), "/?screen=record&speaker=3")
  tab.click(shape)
  tab
}

fn readout(tab: BrowserTab) -> Text { tab.texts(css(".summary")).join("") }

fn put_down(tab: BrowserTab, finger: Int, hue: Int, row: Int) {
  tab.finger_down(board, F64(column_x(hue - 1)), F64(row_y(row)), finger: finger)
}

fn slide(tab: BrowserTab, finger: Int, hue: Int, row: Int) {
  tab.finger_move(board, F64(column_x(hue - 1)), F64(row_y(row)), finger: finger)
}

test "a pinch marks nothing, and one finger draws again afterward" {
  set_time_limit(120s)
  tab = open_board(each("Loop", "Box", "Brush"))
  put_down(tab, 1, 18, 5)
  put_down(tab, 2, 21, 5)
  slide(tab, 1, 14, 3)
  slide(tab, 2, 25, 7)
  lifted = each(1, 2)
  tab.finger_up(finger: lifted)
  slide(tab, 3 - lifted, 12, 8)
  expect readout(tab) == "No chips"
  tab.finger_up(finger: 3 - lifted)
  expect readout(tab) == "No chips" and tab.is_disabled("Undo")

  tab.click("Box")
  put_down(tab, 1, 16, 4)
  slide(tab, 1, 25, 6)
  tab.finger_up()
  expect readout(tab) == "30 chips in 1 region · no best example"
}
