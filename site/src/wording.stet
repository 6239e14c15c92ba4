// Sentences that several screens and sheets use.
import ./rules/agreement { Territory, best_examples }
import ./rules/chart { Chip, chip_name }
import ./rules/departures { Departure }
import ./rules/lexicon { Word }
import ./rules/regions { fewest_regions, regions }
import ./rules/relations { Finding }
import ./rules/speaker { Answer, Speaker }
import ./rules/study { Entry, SpeakerId, Study, code }

pub fn evidence(finding: Finding) -> Text {
  (support, speakers) = (finding.verdict.support, finding.verdict.speakers)
  who = if speakers < finding.gave_both { "gave both and saw enough to tell" } else { "gave both" }
  match speakers {
    0 => "No speaker {who}"
    1 => "Only one speaker {who}"
    else => "For {support} of the {speakers} speakers who {who}"
  }
}

// As in "12 chips in 1 region".
pub fn extent(chips: Set<Chip>, unseen: Set<Chip>) -> Text {
  if chips.is_empty() { return "No chips" }
  count = regions(chips).size
  text = "{chips.size.with_noun("chip", "chips")} in {count.with_noun("region", "regions")}"
  if fewest_regions(chips, unseen) < count {
    "{text}, which may join where chips weren't shown"
  } else {
    text
  }
}

pub fn best_example(best: Set<Chip>) -> Text {
  if best.is_empty() {
    "no best example"
  } else {
    "best example {best.map(chip => chip_name(chip)).join(" and ")}"
  }
}

pub fn core_and_edge(territory: Territory) -> Text {
  core = territory.chips(:core)
  unsure = territory.chips(:unseen).union(territory.chips(:lone))
  var parts: List<Text> = [
    if core.is_empty() { "No shared core" } else { "Core: {extent(core, unsure)}" },
    "{territory.chips(:disputed).size} disputed",
  ]

  lone = territory.chips(:lone).size
  if lone > 0 { parts.push("{lone} heard from only one speaker") }
  parts.join(" · ")
}

pub fn speaker_summary(speaker: Speaker, word: Word) -> Text {
  "{extent(speaker.territory(word.spellings), speaker.unseen_for(word.spellings))} · {best_example(best_examples(speaker, word))}"
}

pub fn departure_summary(departure: Departure) -> Text {
  if departure.total() == 0 { return "No difference from the core" }
  "Drops {departure.drops.with_noun("core chip", "core chips")} · adds {departure.adds}"
}

pub fn answer_summary(answer: Answer) -> Text {
  var parts: List<Text> = [extent(answer.chips, answer.unshown())]
  if not answer.chips.is_empty() {
    parts.push(best_example(answer.chips.filter(chip => answer.best == chip)))
  }

  if not answer.unshown().is_empty() { parts.push("{answer.unshown().size} not shown") }
  parts.join(" · ")
}

pub fn without_room(labels: [Text]) -> Text {
  "On the map, but with no room for a label: {labels.join(", ")}"
}

pub fn codes(speakers: [SpeakerId]) -> Text { speakers.map(id => code(id)).join(", ") }

// As in "answer for kira".
pub fn entry_name(study: Study, entry: Entry) -> Text {
  match entry {
    :name(_) => "name"
    :answer(_, id) | :comment(_, id) => {
      spelling = study.survey.lexicon.spellings.get(id) else panic("the entry is this study's")
      "{if entry is :answer(_, _) { "answer for" } else { "comment on" }} {spelling.text}"
    }
  }
}
