import ../drawing/paint { color_of, hex }
import ../example { example_study }
import ../rules/fixtures { chip, chips, names, spelling, study_of, word }
import ./svg { booklet, to_svg }

// The text between the tags, which is what a reader sees.
fn lines(paper: Paper) -> List<Text> {
  to_svg(paper)
    .text()
    .split('>')
    .list()
    .map(part => part.cut('<').0.trim().replace("&#39;", "'"))
    .filter(it => it.size > 2)
}

test "a word's sheet says who is on each side of a dispute" {
  study = study_of(["kira: F40 *F1 F2", "kira: F40 F1", "kira: F40 F1; unseen: F2", "wenko: F20"])
  found = lines(sheet(study.survey, :word(word(study, "kira")), 75, Layout {}))
  expect found[..3] == ["Test", "kira", "Core: 2 chips in 1 region · 1 disputed"]
  expect found.has("F2: yes for S01. No for S02. Not shown to S03.")
  expect found.filter(it => it.starts_with("S0")) == ["S01", "S02", "S03"]
  expect found.has("3 chips in 1 region · best example F1")
}

test "a sheet goes by what was shown for its own word" {
  var study = study_of(["kira: F1 F2 F3", "kira: F1 F3", "unseen: F2; kira: F1 F3; suki: F1 F3"])
  study.mark(SpeakerId(3), spelling(study, "suki"), :seen, chips("F2"))
  expect lines(sheet(study.survey, :word(word(study, "kira")), 75, Layout {}))
    .has("F2: yes for S01. No for S02. Not shown to S03.")
  found = lines(sheet(study.survey, :speaker(SpeakerId(3)), 75, Layout {}))
  expect found[3..].join(" ").starts_with(
    "kira 2 chips in 2 regions, which may join where chips weren't shown · no best example suki 2 chips in 2 regions · no best example"
  )
}

test "a speaker's sheet has only their own words" {
  study = study_of(["kira: F1", "wenko: F20 F21"])
  found = lines(sheet(study.survey, :speaker(SpeakerId(2)), 75, Layout {}))
  expect found[1..5] == [
    "Speaker S02",
    "Is this how you use these words?",
    "wenko",
    "2 chips in 1 region · no best example",
  ]
}

// The chips on each of the small maps, with the name and the caption below it.
fn small_maps(paper: Paper) -> List<Text> {
  var found = List<Text>()
  for at, mark in paper.marks {
    :map(picture, _, _, width) = mark else continue
    if width == picture.layout.width() { continue }
    [:text(name, _, _, _), :text(caption, _, _, _), ..] = paper.marks[at + 1..] else continue
    found.push("{name}: {names(Set.of(picture.tiles.map(tile => tile.chip)))}: {caption}")
  }

  found
}

test "each code is below that speaker's own map, under all of the word's spellings" {
  var study = study_of(["kira: *F1; quira: F1 *F2", "wenko: F20", "quira: F5"])
  study.combine(spelling(study, "kira"), spelling(study, "quira"))
  expect small_maps(sheet(study.survey, :word(word(study, "kira")), 75, Layout {})) == [
    "S01: F1 F2: 2 chips in 1 region · best example F1 and F2",
    "S03: F5: 1 chip in 1 region · no best example",
  ]
  expect small_maps(sheet(study.survey, :speaker(SpeakerId(3)), 75, Layout {}))
    == ["kira / quira: F5: 1 chip in 1 region · no best example"]
}

test "a word's sheet asks about the four most divided chips, and no agreed one" {
  study = study_of(["a: F1 F2 F3 F4 F5 F6", "a: F1 F5 F6", "a: F1", "a: F1"])
  found = lines(sheet(study.survey, :word(word(study, "a")), 75, Layout {}))
  expect found.filter(it => it.contains(": yes for")) == [
    "F5: yes for S01, S02. No for S03, S04.",
    "F6: yes for S01, S02. No for S03, S04.",
    "F2: yes for S01. No for S02, S03, S04.",
    "F3: yes for S01. No for S02, S03, S04.",
  ]
}

test "a gap that too few were shown isn't reported as a sure split" {
  study = study_of(["kira: F1 F2 F3", "kira: F1 F3; unseen: F2"])
  found = lines(sheet(study.survey, :word(word(study, "kira")), 75, Layout {}))
  expect found[2]
    == "Core: 2 chips in 2 regions, which may join where chips weren't shown · 0 disputed · 1 heard from only one speaker"
  expect speaker_summary(study.survey.speakers.values()[1], word(study, "kira"))
    == "2 chips in 2 regions, which may join where chips weren't shown · no best example"
}

test "the community's map follows the threshold that its sheet states" {
  study = study_of(["a: F1 F2", "a: F1 F2", "a: F1"])
  (threshold, core) = each((65, "F1 F2"), (75, "F1"))
  paper = sheet(study.survey, :community, Threshold(threshold), Layout {})
  some(:map(picture, _, _, _)) =
    paper.marks.first_where(it => it is :map(_, _, _, _)) else panic("the sheet has a map")
  expect names(Set.of(picture.tiles.filter(it => it.width == 22).map(it => it.chip))) == core
  expect lines(paper).any(it => it.contains("at least {threshold}%"))
}

test "a label on the community's map is only its letters and their white edge" {
  text = to_svg(sheet(study_of(["kira: F10"]).survey, :community, 75, Layout {})).into_text()

  // The only rectangles are the paper, the chart's surround and the chips.
  expect text.split_text("<rect").list().size - 1 == 2 + 330
  labels = text.lines().filter(it => it.ends_with(">kira</text>"))
  expect labels.map(it => it.contains(`stroke="#fff"`)) == [true, false]
}

fn whole_booklet(survey: Survey) -> Text {
  booklet(survey.title, subjects(survey).map(it => sheet(survey, it, 75, Layout {}))).into_text()
}

test "a spelling can't become markup" {
  study = study_of(["<b>&: F1"])
  text = whole_booklet(study.survey)
  expect text.contains("&lt;b&gt;&amp;") and not text.contains("<b>")
}

test "the booklet has a page for the community, each word and each speaker" {
  text = whole_booklet(example_study().survey)
  expect text.split_text("<svg xmlns").list().size - 1 == 1 + 8 + 8
  expect text.contains("ñaipa seems to sit inside wenko. For 6 of the 6 speakers who gave both.")
}

test "a word that crosses the edge is drawn whole, in the middle of its sheet" {
  study = study_of(["kira: F40 F1", "kira: F40 F1"])
  text = to_svg(sheet(study.survey, :word(word(study, "kira")), 75, Layout {})).into_text()

  // Each chip is on the community's map and on both speakers'.
  for (name, x) in [("F40", 518), ("F1", 542)] {
    fill = hex(color_of(chip(name)))
    tile = "<rect x=\"{x}\" y=\"166\" width=\"24\" height=\"32\" rx=\"3\" fill=\"{fill}\"/>"
    expect text.split_text(tile).list().size - 1 == 3
  }
}
