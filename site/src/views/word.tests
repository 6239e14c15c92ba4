import json
import test_tabs { BrowserTab, css, role }
import ../page_helpers { click_chip, open_saved, open_study, pieces, readout }
import ../rules/fixtures { four_words }

with test_tabs

const village = [
  "kira: F40 *F1 F2 F3 F9",
  "kira: F40 *F1 F2; unseen: F9",
  "kira: *F40 F1; unseen: F9",
  "kira: F1; unseen: F40 F9",
  "wenko: F20",
]

fn open_word(lines: [Str]) -> BrowserTab { open_study(lines, address: "/?screen=word") }

fn details(tab: BrowserTab) -> List<Text> { tab.texts(css(".chip-details :is(h2, dt, dd)")) }

test "a word's figures leave out those who weren't asked" {
  tab = open_word(village)
  expect tab.texts(css("hgroup p")) == ["given by 4 of 5 speakers"]
  expect tab.texts(css(".summary"))
    == ["Core: 2 chips in 1 region · 2 disputed · 1 heard from only one speaker"]
  expect tab.texts(css(".disputes small")) == ["2 of 4", "1 of 4"]
  expect details(tab) == [
    "F2 is disputed",
    "Include it",
    "S01, S02",
    "Leave it out",
    "S03, S04",
    "Didn't give the word",
    "S05",
  ]
  expect tab.texts(css(".speaker-maps p")) == [
    "S01 5 chips in 2 regions · best example F1",
    "S02 3 chips in 1 region · best example F1",
    "S03 2 chips in 1 region · best example F40",
    "S04 1 chip in 1 region · no best example",
  ]
}

test "the map sizes each chip by its support" {
  tab = open_word(village)
  widths = ["F40", "F2", "F3", "F4"].map(
    name => tab.attribute(css(".map .tile[data-chip={name}]"), "width") else ""
  )
  expect widths == ["24", "14", "10", "4"]
  expect tab.attribute(css(".map .tile[data-chip=F9]"), "rx") == "9"
  expect tab.count(css(".map .star")) == 2
  expect tab.count(css(".speaker-maps li:nth-child(2) .tile")) == 3
}

test "any chip can be asked about, by a click or by the keys" {
  tab = open_word(village)
  click_chip(tab, "F40", chart: "Map of the word")
  expect details(tab)[..5]
    == ["F40 is in the shared core", "Include it", "S01, S02, S03", "Not shown it", "S04"]
  tab.press_in("Map of the word", "left")
  expect details(tab)[0] == "F39 is left out"
}

test "a word from one speaker has no core, and its map tells unasked chips from those left out" {
  set_time_limit(120s)
  tab = open_saved(json.encode(four_words()), "/?screen=word&word=4")
  expect readout(tab) == "No shared core · 0 disputed · 2 heard from only one speaker"
  headings = ["F20", "F22", "F23"].map(name => {
    click_chip(tab, name, chart: "Map of the word")
    details(tab)[0]
  })

  expect headings
    == ["F20 was heard from only one speaker", "F22 hasn't been asked about", "F23 is left out"]
}

test "a speaker's map leads to their session, and a comment alone isn't a vote" {
  tab = open_word(village)
  tab.click("S03")
  expect tab.texts(css(".pill[aria-pressed=true]")) == ["S03", "kira"]
  tab.click("S05")
  tab.type("What S05 said", "Never heard it")
  tab.back()
  expect tab.texts(css("blockquote")) == ["Never heard it"]
  expect tab.texts(css("hgroup p")) == ["given by 4 of 5 speakers"]
}

test "with no words, or no chips, the screen says what to do" {
  expect open_word([]).is_visible("No words yet")
  expect open_word(["kira:"]).is_visible("Record it")
}

test "each speaker's border is drawn, and one can be picked out" {
  tab = open_word(village)
  tab.click("Each speaker's border")
  expect tab.count(css(".map .line:not(.dotted)")) == 4
  expect tab.count(css(`.map .tile[width="22"]`)) == 0
  tab.click("Pick out S02")
  expect tab.count(css(`.map .tile[width="22"]`)) == 3
  tab.click("Pick out S02")
  expect tab.count(css(`.map .tile[width="22"]`)) == 0
}

test "another word is laid over the map" {
  tab = open_word(village)
  tab.type("Word to lay over the map", "wenko")

  // That word has only F20, whose cell's top left corner is at 518, 166.
  expect (tab.attribute(css(`.map .line[stroke-width="4"]`), "d") else "").starts_with("M530 171")
}

test "a word that crosses the edge can be brought to the middle" {
  tab = open_word(["kira: F39 F40 F1 F2"])
  tab.click("Center the word")
  expect tab.texts(css(".map .tick"))[10..]
    == List.filled_by(40, column => "{(column + 20) % 40 + 1}")
}

test "the table says how the word lies against each other one" {
  tab = open_word([
    "big: F1 F2 F3; far: F20; small: F1",
    "big: F1 F2; small: F2; far: F21; rare: F1",
  ])
  expect tab.texts(css("tbody td")) == [
    "seems to contain", "small", "For 2 of the 2 speakers who gave both",
    "never overlaps", "far", "For 2 of the 2 speakers who gave both",
    "can't yet be compared with", "rare", "Only one speaker gave both",
  ]
}

test "the table tells the same chips from some overlap, and from words that nobody gave both of" {
  expect open_saved(json.encode(four_words()), "/?screen=word").texts(css("tbody td")) == [
    "covers the same chips as", "quira", "For 2 of the 2 speakers who gave both",
    "sometimes overlaps", "wana", "For 1 of the 2 speakers who gave both",
    "can't yet be compared with", "suki", "No speaker gave both",
  ]
}

test "the table says when someone who gave both words didn't see enough to be counted" {
  (saw, missed) = ("a: F1 F2; b: F2 F3", "a: F1; b: F3; unseen: F2")
  expect open_word([saw, saw, missed]).texts(css("tbody td"))
    == ["overlaps", "b", "For 2 of the 2 speakers who gave both and saw enough to tell"]
  expect open_word([saw, missed]).texts(css("tbody td"))
    == ["can't yet be compared with", "b", "Only one speaker gave both and saw enough to tell"]
}

test "combining counts a speaker once for each chip, and separating restores both spellings" {
  tab = open_word(["kira: F1 F2; quira: F1 F2", "quira: F1", "kira: F1"])
  tab.click("Combine with…")
  tab.click(role(:menuitem, "quira"))
  expect tab.texts(css("h1")) == ["kira / quira"]
  expect tab.texts(css("hgroup p")) == ["given by 3 of 3 speakers"]
  expect tab.texts(css(".disputes small")) == ["1 of 3"]
  expect tab.texts(css(".spellings small")) == ["2 speakers", "2 speakers"]
  tab.click("Separate quira")
  expect tab.texts(css("h1")) == ["kira"]
  expect tab.texts(css(".disputes small")) == ["1 of 2"]
}

test "either spelling leads to a combined word, with the comments on both" {
  set_time_limit(120s)
  tab = open_study(["wenko: F20; kira: F1; quira: F2"], address: "/?screen=record&word=2")
  tab.type("What S01 said", "Like annatto")
  tab.click("quira")
  tab.type("What S01 said", "Like blood")
  tab.visit("/?screen=word&word=3")
  tab.click("Combine with…")
  tab.click(role(:menuitem, "kira"))
  expect tab.texts(css("h1")) == ["kira / quira"]
  expect tab.texts(css("blockquote")) == ["Like annatto", "Like blood"]
}

test "the border goes round the core, and a star grows with its speakers" {
  tab = open_word(village)
  expect pieces(tab, `.map .line[stroke-width="3"]:not(.dotted)`) == 6

  // A star's path begins at its top point, and row F's middle is at 182.
  tops =
    ["F1", "F40"].map(name => (tab.attribute(css(".map .star[data-chip={name}]"), "d") else ""))
  expect tops[0].starts_with("M74.0 171.0") and tops[1].starts_with("M1010.0 173.0")
}

test "a speaker's border is their own, and is dotted beside a chip that they weren't shown" {
  tab = open_word(village)
  tab.click("Each speaker's border")

  // After the hatching, each speaker has a solid path and a dotted one.
  expect [2, 4, 6, 8].map(n => pieces(tab, ".map path:nth-of-type({n})")) == [14, 8, 6, 3]
  expect [3, 5, 7, 9].map(n => pieces(tab, ".map path:nth-of-type({n})")) == [0, 0, 0, 1]
}
