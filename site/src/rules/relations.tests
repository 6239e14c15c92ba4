import ./fixtures { chips, spelling, study_of, word }
import ./marking { Tool }
import ./study { SpeakerId }

fn told(findings: [Finding]) -> List<Text> {
  findings.map(
    it => "{it.first.label} {it.verdict.relation.name} {it.second.label} {it.verdict.support}/{it.verdict.speakers}"
  )
}

fn territories(survey: Survey) -> List<Territory> {
  survey.lexicon.words().map(it => Territory(survey, it, 75))
}

test "a word may stray by one chip in ten, and no more" {
  outer = chips("F1 F2 F3 F4 F5 F6 F7 F8 F9 G1 G2 G3")
  expect fit(chips("F1 F2 F3 F4 F5 F6 F7 F8 F9 E1"), outer) == :inside
  expect fit(chips("F1 F2 F3 F4 F5 F6 F7 F8 E1"), outer) == :overlapping
  expect fit(outer, chips("F1")) == :around and fit(outer, outer) == :same
}

test "nesting is reported once, from the inner word, and only over those who gave both" {
  study =
    study_of(["big: F1 F2 F3; small: F1", "big: F1 F2; small: F2", "big: F1; small: F9", "big: F5"])
  expect told(main_findings(study.survey)) == ["small inside big 2/3"]
  expect told(findings_about(study.survey, word(study, "big"))) == ["big around small 2/3"]
}

test "sameness and overlap are each reported once, after nesting" {
  line = "a: F1 F2; b: F2 F3; c: F10; d: F10; e: F20 F21; f: F20"
  expect told(main_findings(study_of([line, line]).survey))
    == ["f inside e 2/2", "c same d 2/2", "a overlaps b 2/2"]
}

test "two people's different borders aren't an overlap" {
  study = study_of(["a: F1 F2; b: F3", "a: F1; b: F2 F3"])
  expect told(findings_about(study.survey, word(study, "a"))) == ["a apart b 2/2"]
}

test "those who weren't shown where two words differ don't outvote those who were" {
  (saw, missed) = ("small: F1; big: F1 F2", "small: F1; big: F1; unseen: F2")
  study = study_of([saw, saw, missed, missed, missed])
  expect told(main_findings(study.survey)) == ["small inside big 2/2"]
}

test "those who weren't shown where two words meet don't count against the overlap" {
  (saw, missed) = ("a: F1 F2; b: F2 F3", "a: F1; b: F3; unseen: F2")
  expect told(main_findings(study_of([saw, saw, missed, missed]).survey)) == ["a overlaps b 2/2"]
}

test "a chip that was shown for only one of two words leaves a speaker out, whether or not it's usual for the other" {
  (first, missed) = (each("big: F1-F4", "big: F1-F3"), "big: F1-F3; small:; unseen: F4")
  var study = study_of(["{first}; small: F3 F4", "{first}; small: F3 F4", missed])
  for tool in [Tool.seen, Tool.include] {
    study.mark(SpeakerId(3), spelling(study, "small"), tool, chips("F3 F4"))
  }

  expect told(main_findings(study.survey))
    == [if first == "big: F1-F4" { "small inside big 2/2" } else { "big overlaps small 2/2" }]
}

test "words that agree wherever both were shown aren't said to nest, overlap or be apart" {
  var study = study_of(["a:; b:", "a:; b:"])
  (a, b) = each(("F1-F4", "F1 F2"), ("F1 F2", "F1-F4"), ("F1-F3", "F2-F4"), ("F1 F2", "F3 F4"))
  for id in study.survey.speakers.keys() {
    for (text, given) in [("a", a), ("b", b)] {
      study.mark(id, spelling(study, text), :unseen, chips("F1-F4"))
      for tool in [Tool.seen, Tool.include] {
        study.mark(id, spelling(study, text), tool, chips(given))
      }
    }
  }

  expect told(findings_about(study.survey, word(study, "a"))) == ["a unknown b 0/0"]
}

// Some of the chips F1 to F6, with a bit for each.
type Patch = u8 where 1 <= it < 64
type Gaps = List<Patch> where it.size <= 5

fn listed(patch: u8) -> Text {
  List.filled_by(6, at => if (patch >> at) & 1 == 1 { "F{at + 1}" } else { "" }).join(" ")
}

fn answers(a: Patch, b: Patch, unseen: u8) -> Text {
  "a: {listed(a & ~unseen)}; b: {listed(b & ~unseen)}; unseen: {listed(unseen)}"
}

fn verdict_on_a(lines: [Text]) -> Verdict {
  study = study_of(lines.map(line => line[..]))
  findings_about(study.survey, word(study, "a"))[0].verdict
}

// Everyone here would answer alike, so any dissent could only come from a chip that wasn't shown.
test "showing some speakers fewer chips never changes a finding" (a: Patch, b: Patch, gaps: Gaps) {
  whole = List.filled(2, answers(a, b, 0))
  found = verdict_on_a(whole + gaps.map(unseen => answers(a, b, unseen)))
  expect found.relation == verdict_on_a(whole).relation and found.support == found.speakers

  // Someone who missed only chips that neither word has is still counted.
  expect found.speakers >= 2 + gaps.count(unseen => unseen & (a | b) == 0)
}

type Trio = (Patch, Patch, Patch)
type Trios = List<Trio> where 1 <= it.size <= 4

test "the atlas has just the nestings, samenesses and overlaps in the words' tables, once each" (
  speakers: Trios,
) {
  lines = speakers.map(((a, b, c)) => "a: {listed(a)}; b: {listed(b)}; c: {listed(c)}")
  survey = study_of(lines.map(line => line[..])).survey
  wanted = survey.lexicon.words()
    .flat_map(it => findings_about(survey, it))
    .filter(it => match it.verdict.relation {
      :inside => true
      :same | :overlaps => it.first.label < it.second.label
      else => false
    })

  expect told(main_findings(survey)).sorted() == told(wanted).sorted()
}

expect verdict([:inside]).relation == :unknown
expect verdict([:inside, :apart]) == Verdict { relation: :brushes, support: 1, speakers: 2 }
expect verdict([:inside, :around]) == Verdict { relation: :overlaps, support: 2, speakers: 2 }
expect verdict([:same, :same, :apart]) == Verdict { relation: :same, support: 2, speakers: 3 }

test "a chip that one word's speakers never saw doesn't make two words less alike" {
  study = study_of(["kira: F1 F2 F3 F4", "quira: F1 F2; unseen: F3 F4"])
  found = territories(study.survey)
  expect likeness(found[0], found[1]) == 100 and likeness(found[1], found[0]) == 100
  expect lookalikes(study.survey, found).size == 1
}

test "words that speakers tell apart aren't offered as one" {
  study = study_of(["a: F1 F2 F3; b: F1 F2 F3 F4", "a: F1 F2 F3; b: F1 F2 F3 F4"])
  expect lookalikes(study.survey, territories(study.survey)).is_empty()
}

test "words that speakers use alike are offered as one" {
  study = study_of(["a: F1 F2; b: F1 F2", "a: F1 F2; b: F1 F2"])
  expect lookalikes(study.survey, territories(study.survey)).size == 1
}
