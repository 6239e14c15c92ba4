import ../drawing/paint { color_of, hex }
import ../example { example_study }
import ../rules/fixtures { chip, study_of, word }
import ./svg { booklet, to_svg }

// The text between the tags, which is what a reader sees.
fn lines(paper: Paper) -> List<Text> {
  to_svg(paper)
    .text()
    .split('>')
    .list()
    .map(part => "{part.cut('<').0.trim()}")
    .filter(it => it.size > 2)
}

test "a word's sheet says who is on each side of a dispute" {
  study = study_of(["kira: F40 *F1 F2", "kira: F40 F1", "kira: F40 F1; unseen: F2", "wenko: F20"])
  found = lines(sheet(study.survey, :word(word(study, "kira")), 75, Layout {}))
  expect found[..3] == ["Test", "kira", "Core: 2 chips in 1 region · 1 disputed"]
  expect found.has("F2: yes for S01. No for S02. Not shown to S03.")
  expect found.filter(it => it.starts_with("S0")) == ["S01", "S02", "S03"]
  expect found.has("3 chips in 1 region · best example F1")
}

test "a speaker's sheet has only their own words" {
  study = study_of(["kira: F1", "wenko: F20 F21"])
  found = lines(sheet(study.survey, :speaker(SpeakerId(2)), 75, Layout {}))
  expect found[1..5] == [
    "Speaker S02",
    "Is this how you use these words?",
    "wenko",
    "2 chips in 1 region · no best example",
  ]
}

fn whole_booklet(survey: Survey) -> Text {
  booklet(survey.title, subjects(survey).map(it => sheet(survey, it, 75, Layout {}))).into_text()
}

test "a spelling can't become markup" {
  study = study_of(["<b>&: F1"])
  text = whole_booklet(study.survey)
  expect text.contains("&lt;b&gt;&amp;") and not text.contains("<b>")
}

test "the booklet has a page for the community, each word and each speaker" {
  text = whole_booklet(example_study().survey)
  expect text.split_text("<svg xmlns").list().size - 1 == 1 + 8 + 8
  expect text.contains("ñaipa seems to sit inside wenko. For 6 of the 6 speakers who gave both.")
}

test "a word that crosses the edge is drawn whole, in the middle of its sheet" {
  study = study_of(["kira: F40 F1", "kira: F40 F1"])
  text = to_svg(sheet(study.survey, :word(word(study, "kira")), 75, Layout {})).into_text()

  // Each chip is on the community's map and on both speakers'.
  for (name, x) in [("F40", 518), ("F1", 542)] {
    fill = hex(color_of(chip(name)))
    tile = "<rect x=\"{x}\" y=\"166\" width=\"24\" height=\"32\" rx=\"3\" fill=\"{fill}\"/>"
    expect text.split_text(tile).list().size - 1 == 3
  }
}
