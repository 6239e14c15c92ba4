import json
import test_tabs { css, open_tab }
import ./page_helpers { is_ring_in_sight, open_saved, open_study, pieces, saved_study }
import ./rules/fixtures { spelling, study_of }

with test_tabs

const village = [
  "kira: F40 F1 F2; wenko: F20 F21 F22; leaf: F20",
  "kira: F40 F1; quira: F1; wenko: F20 F21; leaf: F21",
  "quira: F40 F1 F3; wenko: F20 F21",
  "wenko: F20; unseen: F21",
]

test "the first visit shows a map of the example" {
  tab = open_tab("/")
  expect tab.count(css(".tile")) == 330 and tab.count(css(".chart rect")) == 330
  expect tab.texts(css(".place-name"))
    == ["kirá", "quirá", "tsomi", "wenko", "ñaipa", "mɨtsá", "yorɨ", "pashe"]
}

test "each word's card counts its speakers, core and edge" {
  tab = open_study(village)
  expect tab.texts(css("hgroup p")) == ["4 color words from 4 speakers"]
  expect tab.texts(css(".word-card small")) == [
    "2 speakers · 2 core · 1 disputed",
    "4 speakers · 2 core · 1 disputed",
    "2 speakers · 0 core · 2 disputed",
    "2 speakers · 1 core · 2 disputed",
  ]
  expect tab.texts(css(".findings span")) == ["leaf seems to sit inside wenko"]
  expect tab.texts(css(".findings small")) == ["For 2 of the 2 speakers who gave both"]
}

test "the map draws core chips large, disputed ones small, and the rest as specks" {
  tab = open_study(village)
  widths = ["F21", "F22", "F23"].map(name => tab.attribute(css(".tile[data-chip={name}]"), "width"))
  expect widths == [some("22"), some("10"), some("4")]
}

test "a lower threshold widens the core" {
  tab = open_study(["a: F1 F2", "a: F1 F2", "a: F1"])
  expect tab.texts(css(".word-card small")) == ["3 speakers · 1 core · 1 disputed"]
  expect tab.value("Agreement needed for the core") == "75"
  tab.type("Agreement needed for the core", "65")
  expect tab.texts(css(".word-card small")) == ["3 speakers · 2 core · 0 disputed"]
}

test "lookalikes can be combined, which is undone, redone and saved" {
  tab = open_tab("/")
  tab.click("Combine kirá and quirá")
  expect tab.texts(css(".word-card .term"))[0] == "kirá / quirá"
  expect tab.texts(css(".word-card small"))[0].starts_with("8 speakers")
  tab.press("ctrl+z")
  expect tab.count(css(".word-card")) == 8 and tab.is_disabled("Undo")
  tab.click("Redo")
  tab.reload()
  expect tab.count(css(".word-card")) == 7
}

test "a double click on Combine combines only its own pair" {
  line = "a: F1 F2; b: F1 F2; c: F10; d: F10"
  tab = open_study([line, line])
  tab.double_click("Combine a and b")
  expect tab.texts(css(".word-card .term")) == ["a / b", "c", "d"]
}

test "in any list that a button shortens, a double click does just what a click does" {
  set_time_limit(120s)
  line = "a: F1; b: F1; c: F10; d: F10; e: F20; f: F20; g: F30; h: F31; i: F32; j: F33"
  var study = study_of([line, line])
  for text in ["h", "i", "j"] { study.combine(spelling(study, "g"), spelling(study, text)) }
  (address, button) = each(
    ("/", each("Combine a and b", "Combine c and d", "Combine e and f")),
    ("/?screen=word&word=7", each("Separate g", "Separate h", "Separate i", "Separate j")),
  )
  once = open_saved(json.encode(study), address, browser: "laptop")
  twice = open_saved(json.encode(study), address, browser: "tablet")
  once.click(button)
  twice.double_click(button)
  expect saved_study(once) != study and saved_study(twice) == saved_study(once)
}

test "a chip says which words it has, the most given first" {
  tab = open_study(["a: F1; b: F1", "a: F9; b: F1", "a: F9; unseen: F1"])
  tab.press_in("Map of all the words", "right")
  expect tab.texts(css(".chip-words .vote")) == ["b for 2 of 2 asked", "a for 1 of 2 asked"]
  tab.press("right")
  expect tab.is_visible("Nobody has given a word for it.")
}

test "every screen fits a phone" {
  set_time_limit(120s)
  tab = open_tab("/")
  tab.resize(360, 740)
  for screen in ["Atlas", "Words", "Record", "Share"] {
    tab.click(screen)
    expect not tab.overflows_horizontally(css("html"))
  }
}

test "on every chart, the keyboard's chip is in sight wherever it goes" {
  set_time_limit(120s)
  tab = open_study(village, address: "/?screen={each("record", "atlas", "word")}")
  (width, height) = each((420, 640), (900, 300))
  tab.resize(width, height)
  tab.focus(css("[role=application]"))
  for (key, times) in [
    ("left", 4), ("down", 3), ("home", 1), ("down", 1), ("up", 9), ("right", 2),
  ] {
    for _ in 0..times {
      tab.press(key)
      expect is_ring_in_sight(tab, height)
    }
  }
}

test "no run of clicks and keys breaks the page" {
  set_time_limit(120s)
  screen = each("atlas", "word", "record", "share")
  open_study(village, address: "/?screen={screen}").run_random_steps(60)
}

test "each word's border and wheel show its core, or all of it if it has no core" {
  tab = open_study(village)

  // The first path is the hatching, and each word then has a white halo and a border.
  expect [3, 5, 7, 9].map(n => pieces(tab, ".map path:nth-of-type({n})")) == [6, 6, 6, 4]
  expect tab.count(css(".map .dotted")) == 1 and pieces(tab, ".map .dotted") == 6
  expect [1, 2, 3, 4].map(n => tab.count(css(".word-card:nth-child({n}) .wheel path")))
    == [2, 2, 2, 1]
}
