// A speaker who is shown more of the chart on a later visit.
import codec
import csv
import json
import sha256
import test_tabs { BrowserTab, css, open_tab, role, wait }
import ../page_helpers {
  add_word, click_chip, click_each, draw_box, open_backup, open_saved, open_study, pieces, readout,
}
import ../rules/fixtures { first_visit, first_visit_in_old_format }

with test_tabs

fn download(tab: BrowserTab, buttons: [Str]) -> Text {
  click_each(tab, buttons)
  tab.downloads().last()?.text() else panic("nothing was downloaded")
}

fn answers(tab: BrowserTab) -> Text { download(tab, ["Share", "Every answer (CSV)"]) }

// What the CSV says of one of S03's chips, for each word that they gave.
fn answers_at(tab: BrowserTab, name: Str) -> List<Text> {
  rows = csv.rows(answers(tab), ',')
  rows.filter(cells => cells[0] == "S03" and cells[2] == name).map(cells => "{cells[1]} {cells[4]}")
}

// Reads a word's figures off the atlas, and comes back to Record.
fn figures(tab: BrowserTab, label: Str) -> Text {
  tab.click("Atlas")
  at = tab.texts(css(".word-card .term")).find(label) else panic("that word has no card")
  text = tab.texts(css(".word-card small"))[at]
  tab.click("Record")
  text.cut_text(" · ").1 else panic("a card begins with its speakers")
}

fn show_more_for_suki(tab: BrowserTab) {
  click_each(tab, ["Record", "S03", "suki"])
  draw_box(tab, "Shown", "B21", "I30")
  draw_box(tab, "Include", "F24", "F28")
}

test "showing a speaker more chips for one word leaves their earlier word as it was" {
  set_time_limit(120s)
  tab = open_saved(json.encode(first_visit()), "/")
  expect figures(tab, "kira") == "30 core · 0 disputed"
  show_more_for_suki(tab)
  expect figures(tab, "kira") == "30 core · 0 disputed"
}

fn second_visit() -> BrowserTab {
  tab = open_saved(json.encode(first_visit()), "/")
  show_more_for_suki(tab)
  tab
}

fn expect_each_word_has_its_own_chips(tab: BrowserTab) {
  expect figures(tab, "kira") == "30 core · 0 disputed"
  tab.click("Words")
  click_chip(tab, "F22", chart: "Map of the word")
  expect tab.texts(css(".chip-details :is(dt, dd)"))
    == ["Include it", "S01, S02", "Not shown it", "S03"]
  expect pieces(tab, ".speaker-maps li:nth-child(3) .hatching") == 80
  expect answers_at(tab, "F22") == ["kira not_shown", "suki leaves_out"]
  click_each(tab, ["Record", "S03", "kira"])
  expect readout(tab) == "15 chips in 1 region · no best example · 80 not shown"
  expect pieces(tab, ".hatching") == 80
  tab.click("suki")
  expect readout(tab) == "5 chips in 1 region · no best example"
  add_word(tab, "wana")
  expect readout(tab) == "No chips"
}

type Passage = at_once | reload | backup

test "each word keeps what was shown for it, through a reload and a backup" {
  set_time_limit(120s)
  var tab = second_visit()
  match each(Passage.all) {
    :at_once => {}
    :reload => tab.reload()
    :backup => {
      backup = download(tab, ["Study", "Download a backup, with names"])
      tab = open_tab("/", browser: "tablet")
      open_backup(tab, backup)
    }
  }

  expect_each_word_has_its_own_chips(tab)
}

test "erasing all of a word's chips doesn't change what was shown for it, but Shown does" {
  set_time_limit(120s)
  tab = second_visit()
  tab.click("kira")
  draw_box(tab, "Erase", "E16", "G20")
  expect readout(tab) == "No chips · 80 not shown"
  draw_box(tab, "Include", "E16", "G25")
  expect tab.is_visible("Skipped 15 chips that this speaker wasn't shown.")
  expect readout(tab) == "15 chips in 1 region · no best example · 80 not shown"
  draw_box(tab, "Shown", "E21", "G22")
  expect figures(tab, "kira") == "24 core · 6 disputed"
  tab.click("Undo")
  expect figures(tab, "kira") == "30 core · 0 disputed"
}

fn combine(tab: BrowserTab) {
  click_each(tab, ["Words", "Combine with…", role(:menuitem, "suki")])
}

test "a combined word leaves out a chip that was shown under a spelling which has chips" {
  set_time_limit(120s)
  tab = second_visit()
  combine(tab)
  expect figures(tab, "kira / suki") == "17 core · 16 disputed"
  expect answers_at(tab, "F24") == ["kira / suki includes"]
  expect answers_at(tab, "F22") == ["kira / suki leaves_out"]
  click_each(tab, ["Words", "Separate suki"])
  expect figures(tab, "kira") == "30 core · 0 disputed"
  draw_box(tab, "Erase", "F24", "F28")
  combine(tab)
  expect figures(tab, "kira / suki") == "30 core · 0 disputed"
}

test "who saw enough to compare two words goes by each word's own unshown chips" {
  set_time_limit(120s)
  tab = second_visit()
  add_word(tab, "wana")
  for (code, corner) in [("S01", "G30"), ("S02", "G30"), ("S03", "G20")] {
    tab.click(code)
    draw_box(tab, "Include", "E16", corner)
  }

  expect figures(tab, "wana") == "15 core · 30 disputed"
  tab.click("Atlas")
  expect tab.texts(css(".findings li > div > *")) == [
    "kira seems to sit inside wana",
    "For 2 of the 2 speakers who gave both and saw enough to tell",
  ]
}

test "a word isn't put inside another just for being shown fewer chips" {
  set_time_limit(120s)
  line = "kira: E16-G25; wana:"
  tab = open_study([line, line, line], address: "/?screen=record&word=2")
  for code in ["S01", "S02", "S03"] {
    tab.click(code)
    draw_box(tab, "Not shown", "B21", "I40")
    draw_box(tab, "Include", "E16", "G20")
  }

  tab.click("Atlas")
  expect tab.texts(css(".findings li > div > span")) == ["kira and wana may be one word"]
  expect not download(tab, ["Share", "Download this sheet (SVG)"]).contains("To talk about")
  for code in ["S01", "S02", "S03"] {
    click_each(tab, ["Record", code])
    draw_box(tab, "Erase", "E19", "G20")
  }

  tab.click("Atlas")
  expect tab.texts(css(".findings li > div > *"))
    == ["wana seems to sit inside kira", "For 3 of the 3 speakers who gave both"]
  expect download(tab, ["Share", "Download this sheet (SVG)"]).contains("To talk about")
}

fn digest(text: Str) -> Text { codec.hex(sha256.sha256(text)) }

// The digests are of the backup and the CSV that the page made before this format changed.
test "a study in the old format gives the CSV that it did, and takes a second visit" {
  set_time_limit(120s)
  text = first_visit_in_old_format()
  expect digest(text) == "0d84daf84e51883a6e793a504c7966874c7b55466fde7f7010e65d82901c4e01"
  is_backup = each(false, true)
  tab = if is_backup { open_tab("/") } else { open_saved(text, "/") }
  if is_backup {
    open_backup(tab, text)
    expect tab.is_visible("Opened Test.")
  }

  expect digest(answers(tab)) == "74e2d53ff9c66ecf7b07ca21c731b78a91e62660e9180e120f0d36cafc52d54b"
  show_more_for_suki(tab)
  expect_each_word_has_its_own_chips(tab)
}

test "All their words changes every spelling, and skips the chips given for any" {
  set_time_limit(120s)
  tab = second_visit()
  tab.click("All their words")
  draw_box(tab, "Shown", "B21", "I30")
  expect figures(tab, "kira") == "15 core · 15 disputed"
  tab.click("All their words")
  draw_box(tab, "Not shown", "B21", "I30")
  expect tab.is_visible("Skipped 5 chips that this speaker gave for a word.")
  expect figures(tab, "kira") == "28 core · 2 disputed"
  wait(1m)

  click_each(tab, ["All their words", "S01"])
  draw_box(tab, "Not shown", "B16", "I30")
  expect not tab.has_text(css("body"), "Skipped") and readout(tab) == "No chips · 120 not shown"
  tab.click("kira")
  expect readout(tab) == "30 chips in 1 region · no best example"
  expect figures(tab, "kira") == "28 core · 2 disputed"
}
