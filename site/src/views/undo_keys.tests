// The browser's own Undo and Redo keys in a field, beside the page's buttons.
import json
import random
import test_tabs { BrowserTab, css }
import ../page_helpers { add_word, click_each, open_saved, record_screen, saved_study }
import ../rules/fixtures { agreed_kira }
import ../rules/speaker { SpellingId }
import ../rules/study { SpeakerId }

with test_tabs

const comment = "What S01 said"
const name = "Name of S01"

fn open_record() -> BrowserTab {
  tab = open_saved(json.encode(agreed_kira()), record_screen)

  // The simulated browser's fields have no Undo, and measuring moves a test to Chromium.
  _ = tab.bounding_box(css("main"))
  tab
}

test "after the page's Undo, the Undo keys don't double a comment or a name" {
  set_time_limit(120s)
  tab = open_record()
  for key in ["ctrl+a", "backspace"] { tab.press_in(comment, key) }
  tab.click("Undo")
  tab.click(comment)
  for key in ["ctrl+z", "ctrl+shift+z"] {
    for _ in 0..3 {
      tab.press(key)
      expect "like annatto".starts_with(tab.value(comment))
      expect saved_study(tab)?.comment(SpeakerId(1), SpellingId(1)) == tab.value(comment)
    }
  }

  tab.type(name, "Ana")
  click_each(tab, ["Undo", "Redo", name])
  for key in ["ctrl+z", "ctrl+shift+z"] {
    tab.press(key)
    expect "Ana".starts_with(tab.value(name))
    expect saved_study(tab)?.name(SpeakerId(1)) == tab.value(name)
  }
}

test "the Undo keys still take back typing, and leave the chips alone" {
  set_time_limit(120s)
  tab = open_record()
  field = each(comment, name)
  before = tab.value(field)
  for key in ["end", "x", "y"] { tab.press_in(field, key) }
  tab.press("ctrl+z")
  expect tab.value(field) == before and tab.is_focused(field)
  tab.press("ctrl+shift+z")
  expect tab.value(field) == "{before}xy" and saved_study(tab)?.survey == agreed_kira().survey
}

type Step = typing | clearing | undo | redo | other_tab | other_speaker

// The name and the comment on screen, which must be what's saved for this speaker.
fn notes(tab: BrowserTab, speaker: Int) -> List<Text> {
  study = saved_study(tab) else panic("a study was stored")
  id = SpeakerId(speaker)
  shown: List<Text> = [tab.value("Name of S0{speaker}"), tab.value("What S0{speaker} said")]
  expect shown == [study.name(id), study.comment(id, SpellingId(1))]
  shown
}

test "however a field's text has changed, the Undo keys give only text that it has had" {
  set_time_limit(120s)
  tab = open_record()
  var rng = random.new(each(1, 2, 3, 4)), speaker = 1
  var had = Set<(Int, Int, Text)>()
  for at, text in notes(tab, speaker) { had.add((speaker, at, text)) }
  for turn in 0..30 {
    field = ["Name of S0{speaker}", "What S0{speaker} said"][rng.below(2)]
    match Step.all[rng.below(Step.all.size)] {
      :typing => tab.press_in(field, "{turn % 10}")
      :clearing => for key in ["ctrl+a", "backspace"] { tab.press_in(field, key) }
      :undo => if tab.is_enabled("Undo") { tab.click("Undo") }
      :redo => if tab.is_enabled("Redo") { tab.click("Redo") }
      :other_tab => {
        var study = saved_study(tab) else panic("a study was stored")
        study.set_name(SpeakerId(speaker), "name {turn}")
        study.set_comment(SpeakerId(speaker), SpellingId(1), "comment {turn}")
        tab.store(:unsent, "study", json.encode(study))
      }
      :other_speaker => {
        speaker = 3 - speaker
        tab.click("S0{speaker}")
      }
    }

    for at, text in notes(tab, speaker) { had.add((speaker, at, text)) }
    for _ in 0..rng.below(3) {
      tab.press_in(css("main textarea"), if rng.below(3) == 0 { "ctrl+shift+z" } else { "ctrl+z" })
      for at, text in notes(tab, speaker) { expect had.has((speaker, at, text)) }
    }
  }
}

test "typing goes on at the end of a field that another tab has just changed" {
  set_time_limit(120s)
  tab = open_record()
  field = each(comment, name)
  tab.click(field)
  var study = agreed_kira()
  study.set_name(SpeakerId(1), "mɨts")
  study.set_comment(SpeakerId(1), SpellingId(1), "mɨts")
  tab.store(:unsent, "study", json.encode(study))
  tab.press("a")
  expect tab.value(field) == "mɨtsa"
}

test "the Undo keys, pressed in a dialog and then after it, don't double the comment behind" {
  set_time_limit(120s)
  tab = open_record()
  for key in ["end", "s"] { tab.press_in(comment, key) }
  tab.click("Edit spelling")
  tab.press_in("Spelling", "ctrl+z")
  expect tab.value("Spelling") == "kira"
  tab.click("Cancel")
  tab.press_in(comment, "ctrl+shift+z")
  expect notes(tab, 1) == ["", "like annattos"]
}

test "the Undo keys don't reach another speaker's or another word's comment" {
  set_time_limit(120s)
  tab = open_record()
  for key in ["end", "s"] { tab.press_in(comment, key) }
  if each(false, true) { tab.click("S02") } else { add_word(tab, "suki") }

  before = saved_study(tab)
  for key in ["ctrl+z", "ctrl+z", "ctrl+z", "ctrl+shift+z"] {
    tab.press_in(css("main textarea"), key)
    expect tab.value(css("main textarea")) == "" and saved_study(tab) == before
  }
}
