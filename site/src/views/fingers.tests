// Several pointers on Record's chart at once.
import json
import random
import test_tabs { BrowserTab, css }
import ../page_helpers { open_saved, point, put_finger, readout, saved_study, slide_finger }
import ../rules/fixtures { agreed_kira }
import ../rules/speaker { SpellingId }
import ../rules/study { SpeakerId }

with test_tabs

fn open_board(shape: Str) -> BrowserTab {
  tab = open_saved(json.encode(agreed_kira()), "/?screen=record&speaker=3")
  tab.click(shape)
  tab
}

test "a pinch marks nothing, and one finger draws again afterward" {
  set_time_limit(120s)
  tab = open_board(each("Loop", "Box", "Brush"))
  put_finger(tab, "F18")
  put_finger(tab, "F21", finger: 2)
  slide_finger(tab, "D14")
  slide_finger(tab, "H25", finger: 2)
  lifted = each(1, 2)
  tab.finger_up(finger: lifted)
  slide_finger(tab, "I12", finger: 3 - lifted)
  expect readout(tab) == "No chips"
  tab.finger_up(finger: 3 - lifted)
  expect readout(tab) == "No chips" and tab.is_disabled("Undo")

  tab.click("Box")
  put_finger(tab, "E16")
  slide_finger(tab, "G25")
  tab.finger_up()
  expect readout(tab) == "30 chips in 1 region · no best example"
}

// The fingers are numbered from 1.
const mouse = 0

// Each press draws down rows B and C of a hue of its own, so a mark shows which press made it.
fn press(tab: BrowserTab, pointer: Int, hue: Int) {
  if pointer == mouse {
    point(tab, "B{hue}")
    tab.pointer_down()
    point(tab, "C{hue}")
  } else {
    put_finger(tab, "B{hue}", finger: pointer)
    slide_finger(tab, "C{hue}", finger: pointer)
  }
}

fn marked_hues(tab: BrowserTab) -> List<Int> {
  speaker = saved_study(tab)?.survey.speakers.get(SpeakerId(3)) else panic("S03 is in the study")
  speaker.territory([SpellingId(1)]).keys().map(chip => chip % 40 + 1).sorted()
}

test "however fingers and a mouse come and go, only the strokes that no pinch met are marked" {
  set_time_limit(120s)
  tab = open_board("Brush")
  var rng = random.new(each(1, 2, 3))
  var down = Set<Int>(), wanted = List<Int>(), hue = 0
  var drawing: (Int, Int)? = none
  var is_pinched = false
  while hue < 40 {
    // Lifting is likelier than pressing, so that the chart is often clear.
    pointer = if not down.is_empty() and rng.below(2) == 0 { down.keys()[0] } else { rng.below(4) }
    if down.swap_remove(pointer) {
      if pointer == mouse { tab.pointer_up() } else { tab.finger_up(finger: pointer) }
      if drawing is some((owner, drawn)) and owner == pointer {
        wanted += [drawn, drawn]
        drawing = none
      }

      if down.all(it => it == mouse) { is_pinched = false }
    } else {
      hue += 1
      press(tab, pointer, hue)
      is_second_finger = pointer != mouse and down.any(it => it != mouse)
      down.add(pointer)
      if drawing is some((owner, _)) {
        if is_second_finger and owner != mouse { (drawing, is_pinched) = (none, true) }
      } else if not is_pinched and not is_second_finger {
        drawing = (pointer, hue)
      }
    }

    expect marked_hues(tab) == wanted
  }

  expect wanted.size >= 10
}
