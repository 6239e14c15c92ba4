import json
import test_tabs { BrowserTab, css, open_tab }
import ../drawing/layout { Layout }
import ../page_helpers {
  click_each, download_backup, open_saved, open_study, pieces, record_screen,
}
import ../rules/fixtures { chips, four_words, names, spelling, study_of }
import ../rules/study { SpeakerId }
import ./two_devices { bring_in, cards, pooled, preview, upriver }

with test_tabs

fn second_trip() -> Text {
  var study = upriver()
  study.mark(SpeakerId(2), spelling(study, "Kira"), :include, chips("E23-G25"))
  study.mark(SpeakerId(1), spelling(study, "wana"), :include, chips("F1 F2"))
  study.set_comment(SpeakerId(1), spelling(study, "Kira"), "like ripe annatto")
  study.set_name(SpeakerId(2), "Name E")
  json.encode(study)
}

fn notes(tab: BrowserTab) -> List<Text> {
  tab.click("Record")
  [("S03", "What S03 said"), ("S04", "Name of S04")].map(((speaker, field)) => {
    tab.click(speaker)
    tab.value(field)
  })
}

test "each difference shows both sides, starts on mine, and fits a phone" {
  set_time_limit(120s)
  tab = pooled()
  preview(tab, second_trip())
  expect tab.texts(css(".additions li")) == ["S03: answer for wana"]
  expect tab.texts(css(".differences :is(legend, blockquote, small)")) == [
    "S03's comment on kira", "like annatto", "like ripe annatto",
    "S04's name", "Name D", "Name E",
    "S04's answer for kira", "21 chips in 1 region · no best example",
    "30 chips in 1 region · no best example",
  ]
  expect tab.texts(css(".differences legend")).all(it => tab.is_checked("Keep mine: {it}"))
  expect tab.count(css(".chosen .tile")) == 21
    and tab.count(css(".version:not(.chosen) .tile")) == 30
  tab.resize(360, 640)
  expect not tab.overflows_horizontally(css("dialog"))
}

test "a map shows its answer's star and unshown chips" {
  set_time_limit(120s)
  var file = upriver()
  file.mark(SpeakerId(1), spelling(file, "Kira"), :seen, chips("F21"))
  tab = pooled()
  preview(tab, json.encode(file))
  expect pieces(tab, ".chosen .hatching") == 80
    and pieces(tab, ".version:not(.chosen) .hatching") == 79
  expect tab.count(css(".version .star[data-chip=F18]")) == 2
}

test "only what I choose is replaced" {
  set_time_limit(120s)
  tab = pooled()
  bring_in(tab, second_trip())
  expect cards(tab)[2] == "4 speakers · 21 core · 9 disputed"
  expect cards(tab)[5..] == ["wana", "2 speakers · 2 core · 10 disputed"]
  expect notes(tab) == ["like annatto", "Name D"]
  preview(tab, second_trip())
  click_each(tab, [
    "Take the file's: S04's answer for kira",
    "Take the file's: S04's name",
    "Keep mine: S04's name",
    "Bring in",
  ])

  expect cards(tab)[2] == "4 speakers · 30 core · 0 disputed"
  expect notes(tab) == ["like annatto", "Name D"]
  preview(tab, second_trip())
  click_each(tab, [
    "Take the file's: S03's comment on kira",
    "Take the file's: S04's name",
    "Bring in",
  ])

  expect notes(tab) == ["like ripe annatto", "Name E"]
}

test "a choice doesn't replace what another tab has written since" {
  set_time_limit(120s)
  tab = pooled()
  preview(tab, second_trip())
  tab.click("Take the file's: S04's name")
  open_tab("/?screen=record&speaker=4").type("Name of S04", "Name F")
  expect tab.is_checked("Keep mine: S04's name")
  tab.click("Bring in")
  expect notes(tab) == ["like annatto", "Name F"]
}

// The chips that are framed on my map, and on the file's.
fn framed(tab: BrowserTab) -> List<Text> {
  [".chosen", ".version:not(.chosen)"].map(side => {
    path = tab.attribute(css("{side} .line[stroke-width='5']"), "d") else ""
    places = Layout {}.places().filter(it => path.contains("M{it.x - 12} {it.y - 16}h24v32"))
    expect places.size == pieces(tab, "{side} .line[stroke-width='5']")
    names(Set.of(places.map(it => it.chip)))
  })
}

fn compare(mine: Str, theirs: Str) -> BrowserTab {
  tab = open_study([mine], address: record_screen)
  preview(tab, json.encode(study_of([theirs])))
  tab
}

test "both maps mark the chips that differ, even where the captions are the same" {
  set_time_limit(120s)
  (mine, theirs, marked, count) = each(
    ("kira: E16-G25 H17 *F18", "kira: E16-G25 H18 *F19", "F18 F19 H17 H18", "4 chips"),
    ("kira: F1 F2", "kira: F1 *F2", "F2", "1 chip"),
    ("kira: *F1; unseen: A0 F3", "kira: *F1; unseen: F3 F40", "F40 A0", "2 chips"),
  )
  tab = compare(mine, theirs)
  expect framed(tab) == [marked, marked]
  expect tab.texts(css(".differences p")) == ["They differ on {count}, framed on both maps."]
}

test "keeping mine in the only difference changes nothing, and the page says so" {
  set_time_limit(120s)
  tab = open_saved(json.encode(four_words()), "/")
  before = download_backup(tab)
  var file = four_words()
  file.mark(SpeakerId(1), spelling(file, "kira"), :erase, chips("F2"))
  preview(tab, json.encode(file))
  expect tab.texts(css(".differences p")) == ["They differ on 1 chip, framed on both maps."]
  tab.click("Bring in")
  expect tab.is_visible("Nothing has changed.") and tab.is_disabled("Undo")
  expect download_backup(tab) == before
}
