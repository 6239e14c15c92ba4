// The sheets to talk over with the participants. They're made from a Survey, which knows each
// speaker only by their code.
import ../drawing/atlas_map { atlas_map }
import ../drawing/layout { Layout, cut_opposite }
import ../drawing/word_maps { agreement_map, speaker_map }
import ../rules/agreement { Territory, Threshold, speakers_with, users }
import ../rules/chart { Chip, chip_name }
import ../rules/lexicon { Word }
import ../rules/relations { main_findings }
import ../rules/speaker { Speaker }
import ../rules/study { SpeakerId, Survey, code }
import ../wording { codes, core_and_edge, evidence, speaker_summary, without_room }
import ./paper { Inset, Paper }

pub type Subject = community | word(Word) | speaker(SpeakerId)

pub fn Subject.title(self) -> Text {
  match self {
    :community => "All the words"
    :word(word) => word.label
    :speaker(id) => "Speaker {code(id)}"
  }
}

pub fn subjects(survey: Survey) -> List<Subject> {
  var all: List<Subject> = [:community]
  for word in survey.lexicon.words() { all.push(:word(word)) }
  for id, _ in survey.speakers { all.push(:speaker(id)) }
  all
}

// A word's sheet has its hues turned to put the word in the middle. The others follow `layout`.
pub fn sheet(
  survey: Survey,
  subject: Subject,
  threshold: Threshold,
  layout: Layout,
  is_invented: Bool = false,
) -> Paper {
  var paper = Paper()
  if is_invented { paper.write("Includes invented example speakers", :heading) }
  paper.write(survey.title, :body)
  paper.write(subject.title(), :title)
  match subject {
    :community => add_community(edit paper, survey, threshold, layout)
    :word(word) => add_word(edit paper, survey, Territory(survey, word, threshold), threshold)
    :speaker(id) => if survey.speakers.get(id) is some(speaker) {
      add_speaker(edit paper, survey, speaker, layout)
    }
  }

  paper.footnote(
    "The chart's left and right edges join. A slash is a chip that wasn't shown, and a star is a best example. Speakers appear only by their codes."
  )
  paper
}

fn core_rule(threshold: Threshold) -> Text {
  "A solid border goes round the chips that at least {threshold}% of those asked include, and at least two speakers."
}

fn add_community(edit paper: Paper, survey: Survey, threshold: Threshold, layout: Layout) {
  territories = survey.lexicon.words().map(word => Territory(survey, word, threshold))
  if not survey.speakers.is_empty() { paper.write("From {codes(survey.speakers.keys())}", :body) }
  map = atlas_map(layout, survey, territories)
  paper.map(map)
  if not map.unlabeled.is_empty() { paper.write(without_room(map.unlabeled), :body) }
  paper.write("{core_rule(threshold)} A word with no such chips has a dotted border.", :note)
  findings = main_findings(survey)
  if not findings.is_empty() { paper.heading("To talk about") }
  for it in findings {
    paper.write(
      "{it.first.label} {it.verdict.relation.phrase} {it.second.label}. {evidence(it)}.",
      :body,
    )
  }
}

fn add_word(edit paper: Paper, survey: Survey, territory: Territory, threshold: Threshold) {
  word = territory.word
  layout = Layout { first_hue: cut_opposite(territory.reach()) }
  paper.write(word.gloss, :body)
  paper.map(agreement_map(layout, survey, territory))
  paper.write(core_and_edge(territory), :body)
  paper.write(
    "{core_rule(threshold)} Other chips are larger as more speakers include them, and round if only one was asked.",
    :note,
  )

  disputes = territory.sharpest_disputes()
  if not disputes.is_empty() { paper.heading("Is this {word.label}?") }
  for chip in disputes[..min(disputes.size, 4)] { paper.chip(chip, sides(survey, word, chip)) }

  var insets = List<Inset>()
  for id in users(survey, word) {
    speaker = survey.speakers.get(id) else panic("a user is a speaker")
    insets.push(inset(code(id), layout, speaker, word))
  }

  if not insets.is_empty() { paper.heading("Speaker by speaker") }
  paper.insets(insets, 3)
}

fn sides(survey: Survey, word: Word, chip: Chip) -> Text {
  yes = codes(speakers_with(:includes, survey, word, chip))
  no = codes(speakers_with(:leaves_out, survey, word, chip))
  unseen = speakers_with(:not_shown, survey, word, chip)
  rest = if unseen.is_empty() { "" } else { " Not shown to {codes(unseen)}." }
  "{chip_name(chip)}: yes for {yes}. No for {no}.{rest}"
}

fn add_speaker(edit paper: Paper, survey: Survey, speaker: Speaker, layout: Layout) {
  given = survey.lexicon.words().filter(word => word.spellings.any(id => speaker.knows(id)))
  paper.heading(
    if given.is_empty() {
      "No words have been recorded yet."
    } else {
      "Is this how you use these words?"
    }
  )
  paper.insets(given.map(word => inset(word.label, layout, speaker, word)), 2)
}

fn inset(name: Str, layout: Layout, speaker: Speaker, word: Word) -> Inset {
  Inset {
    picture: speaker_map(layout, speaker, word),
    name,
    caption: speaker_summary(speaker, word),
  }
}
