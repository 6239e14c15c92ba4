// Compares the exported table with a plain model of a study, which is written from README.md and
// shares no code with the rules.
import json
import uuid
import ../rules/fixtures { chip, chips, study_of }
import ../rules/marking { Tool }
import ../rules/speaker { Scope, SpellingId }
import ../rules/study { SpeakerId, Study }

// With so few of each, steps often meet. Number 3 isn't in the study until a step adds it.
type Few = Int where 1 <= it <= 3
type Spot = Int where 0 <= it <= 2

const spots = ["F1", "F40", "A0"]

type Step =
  | stroke(Few, Few, Tool, Spot, Spot, Scope)
  | click(Few, Few, Tool, Spot, Scope)
  | combine(Few, Few)
  | separate(Few)
  | add_speaker
  | add_spelling
  | remove_speaker(Few)
  | remove_spelling(Few)

type Steps = List<Step> where it.size <= 30

data Mark { speaker: Int, spelling: Int, spot: Int }

data Model {
  speakers: List<Int>,
  words: List<List<Int>>,
  given: List<Mark>,
  stars: List<Mark> = [],
  ever_given: List<Mark>,
  unseen: List<Mark> = [],
  last_speaker: Int = 2,
  last_spelling: Int = 2,
}

fn Model.word_of(self, spelling: Int) -> List<Int> {
  @words.first_where(word => word.has(spelling)) else []
}

// What Shown and Not shown change: the spelling on screen, and any for which the speaker has never
// given a chip, whether or not it's in the study yet. With "All their words", they change every
// one.
fn Model.reached(self, mark: Mark, scope: Scope) -> List<Mark> {
  [1, 2, 3]
    .map(spelling => Mark { ..mark, spelling })
    .filter(
      it => scope == :all_words
        or it == mark
        or not @ever_given.any(
          given => (given.speaker, given.spelling) == (it.speaker, it.spelling)
        )
    )
}

fn Model.use_tool(edit self, tool: Tool, mark: Mark, scope: Scope, is_click: Bool) {
  if not @speakers.has(mark.speaker) or @word_of(mark.spelling).is_empty() { return }
  reached = @reached(mark, scope)
  (was_shown, was_given, was_starred) = (not @unseen.has(mark), @given.has(mark), @stars.has(mark))
  if tool == :erase or (tool == :include and is_click and was_given) {
    @given.retain(it => it != mark)
    @stars.retain(it => it != mark)
  } else if tool == :include and was_shown {
    @given.push(mark)
  } else if tool == :star and is_click and was_shown {
    @given.push(mark)
    @stars.retain(it => (it.speaker, it.spelling) != (mark.speaker, mark.spelling))
    if not was_starred { @stars.push(mark) }
  } else if tool == :seen or (tool == :unseen and is_click and not was_shown) {
    @unseen.retain(it => not reached.has(it))
  } else if tool == :unseen and not reached.any(it => @given.has(it)) {
    @unseen.extend(reached)
  }

  if @given.has(mark) { @ever_given.push(mark) }
}

fn Model.leave_word(edit self, spelling: Int) {
  for edit word in @words { word.retain(it => it != spelling) }
  @words.retain(word => not word.is_empty())
}

fn Model.follow(edit self, step: Step) {
  match step {
    :stroke(speaker, spelling, tool, a, b, scope) => for spot in [a, b] {
      @use_tool(tool, Mark { speaker, spelling, spot }, scope, false)
    }
    :click(speaker, spelling, tool, spot, scope) =>
      @use_tool(tool, Mark { speaker, spelling, spot }, scope, true)
    :combine(a, b) => {
      (first, second) = (@word_of(a), @word_of(b))
      if first.is_empty() or second.is_empty() or first == second { return }
      @words.retain(word => word != first and word != second)
      @words.push((first + second).sorted())
    }
    :separate(spelling) => if not @word_of(spelling).is_empty() {
      @leave_word(spelling)
      @words.push([spelling])
    }
    :add_speaker => {
      @last_speaker += 1
      @speakers.push(@last_speaker)
    }
    :add_spelling => {
      @last_spelling += 1
      @words.push([@last_spelling])
    }
    :remove_speaker(speaker) => @speakers.retain(it => it != speaker)
    :remove_spelling(spelling) => {
      @leave_word(spelling)
      @given.retain(it => it.spelling != spelling)
    }
  }
}

fn Model.rows(self) -> List<Text> {
  var rows = List<Text>()
  for word in @words.sorted() {
    label = word.map(it => "w{it}").join(" / ")
    for speaker in @speakers {
      given = @given.filter(it => it.speaker == speaker and word.has(it.spelling))
      stars =
        @stars.filter(it => it.speaker == speaker and word.has(it.spelling)).map(it => it.spot)
      if given.is_empty() { continue }
      for spot, name in spots {
        was_shown = given.any(it => not @unseen.has(Mark { ..it, spot }))
        absence = if was_shown { "leaves_out" } else { "not_shown" }
        answer = if given.any(it => it.spot == spot) { "includes" } else { absence }
        is_best = if stars.has(spot) { "yes" } else { "no" }
        rows.push("S{speaker.zero_pad(2)},{label},{name},{answer},{is_best}")
      }
    }
  }

  rows
}

// The model numbers spellings as they're added. One that hasn't been gets an id that none has.
fn id_of(ids: [SpellingId], number: Few) -> SpellingId { ids.get(number - 1) else SpellingId(0) }

fn follow(edit study: Study, edit ids: List<SpellingId>, step: Step) {
  match step {
    :stroke(speaker, spelling, tool, a, b, scope) => study.mark(
      SpeakerId(speaker),
      id_of(ids, spelling),
      tool,
      chips("{spots[a]} {spots[b]}"),
      scope: scope,
    )
    :click(speaker, spelling, tool, spot, scope) =>
      study.click(SpeakerId(speaker), id_of(ids, spelling), tool, chip(spots[spot]), scope: scope)
    :combine(a, b) => study.combine(id_of(ids, a), id_of(ids, b))
    :separate(spelling) => study.separate(id_of(ids, spelling))
    :add_speaker => _ = study.add_speaker(uuid.v4(Random.bytes(16)))
    :add_spelling => ids.push(study.add_spelling("w{ids.size + 1}", ""))
    :remove_speaker(speaker) => study.remove_speaker(SpeakerId(speaker))
    :remove_spelling(spelling) => study.remove_spelling(id_of(ids, spelling))
  }
}

test "after any changes, the study reads back and its table is the model's" (steps: Steps) {
  var study = study_of(["w1: F1; w2: F1", "w2: F40"])
  var ids = study.survey.lexicon.spellings.keys()
  given: List<Mark> = [
    Mark { speaker: 1, spelling: 1, spot: 0 },
    Mark { speaker: 1, spelling: 2, spot: 0 },
    Mark { speaker: 2, spelling: 2, spot: 1 },
  ]
  var model = Model { speakers: [1, 2], words: [[1], [2]], given, ever_given: given }

  for step in steps {
    model.follow(step)
    follow(edit study, edit ids, step)
  }

  expect json.try_decode<Study>(json.encode(study)) == study
  rows = csv.rows(answers_csv(study.survey), ',')[1..]
  marked = rows.filter(cells => spots.has(cells[2]))
  expect marked.map(cells => "{cells[..3].join(",")},{cells[4..].join(",")}") == model.rows()
  expect rows.size == marked.size * 110
  expect rows.all(cells => spots.has(cells[2]) or cells[4..] == ["leaves_out", "no"])
}

test "a spelling that a spreadsheet would run gets a quote, and a glottal stop is left alone" {
  rows = csv.rows(answers_csv(study_of(["=ri: F1; -ri: F2; 'a'a: F3"]).survey), ',')
  expect [1, 331, 661].map(at => rows[at][1]) == ["'=ri", "'-ri", "'a'a"]
}
