// The screen for a session: choose a speaker and a word, and take down what they say.
import browser
import icons { Icon }
import router
import widgets/dialog
import ../rules/chart { all_chips }
import ../rules/speaker { Speaker, SpellingId }
import ../rules/study { SpeakerId, code }
import ../state/address { record_link }
import ../state/history
import ../state/notebook
import ./board { Board }
import ./parts { Swatch, Wheel }
import ./spelling_dialog { SpellingDialog }

live speakers = notebook.survey.speakers
live spellings = notebook.survey.lexicon.spellings

// The first opens only if none was ever chosen. Nothing stands in for one that's gone, since the
// next stroke would alter the wrong answer.
live speaker_id =
  @speakers.keys().first_where(id => address.speaker is none or address.speaker == id)

live spelling_id =
  @spellings.keys().first_where(id => address.spelling is none or address.spelling == id)

live speaker = if @speaker_id is some(id) { @speakers.get(id) } else { none }

// Once the first has opened it counts as chosen, or removing it would open the second.
task keep_first {
  run while address.screen == :record
  restart on address.speaker, address.spelling, @speaker_id, @spelling_id

  (who, word) = (address.speaker else @speaker_id, address.spelling else @spelling_id)
  if (who, word) != (address.speaker, address.spelling) { router.replace(record_link(who, word)) }
}

// How often a speaker or a word has been chosen, counting the same one again.
var times_chosen = 0

fn choose(speaker: SpeakerId?, spelling: SpellingId?) {
  @times_chosen += 1
  router.replace(record_link(speaker, spelling))
}

fn choose_speaker(id: SpeakerId) { choose(id, @spelling_id) }

fn choose_spelling(id: SpellingId) { choose(@speaker_id, id) }

pub view Record() {
  <h1 class="sr-only">"Record a session"</h1>
  <div class="pickers"><SpeakerPicker/><WordPicker/></div>
  if @speaker_id is some(id) and @spelling_id is some(spelling) and @speaker is some(speaker) {
    <Board
      id={id}
      speaker={speaker}
      spelling={spelling}
      times_chosen={@times_chosen}
      key={(id, spelling)}
    />
    <div class="notes">
      <Comment id={id} spelling={spelling} key={(id, spelling)}/>
      <SpeakerDetails id={id} key={id}/>
      <WordDetails id={spelling} key={spelling}/>
    </div>
  } else {
    (question, advice) = what_to_choose()
    <div class="empty">
      <div class="emblem"><Wheel chips={Set.of(all_chips())}/></div>
      <h2>{question}</h2>
      <p>{advice}</p>
    </div>
  }
}

fn what_to_choose() -> (Str, Str) {
  begin = "Add a speaker and a word above, and the chart will appear here."
  if @speaker_id is none {
    (
      "Who are you sitting with?",
      if @speakers.is_empty() { begin } else { "Choose a speaker above, or add one." },
    )
  } else if @spellings.is_empty() {
    ("What's their first color word?", begin)
  } else {
    ("Which word are you asking about?", "Choose a word above, or add one.")
  }
}

view SpeakerPicker() {
  <b id="speaker-picker">"Speaker"</b>
  <div class="pills" role="group" aria-labelledby="speaker-picker">
    for id in @speakers.keys() key Int(id) {
      <button class="pill" aria-pressed={@speaker_id == id} on.click={choose_speaker(id)}>
        {code(id)}
      </button>
    }
    <button class="ghost small" on.click={choose_speaker(notebook.add_speaker())}>
      <Icon name={icons.plus}/>"Add speaker"
    </button>
  </div>
}

// A word has a dashed edge until this speaker has given chips for it.
view WordPicker() {
  var is_adding = false

  <b id="word-picker">"Word"</b>
  <div class="pills" role="group" aria-labelledby="word-picker">
    for id, spelling in @spellings key Int(id) {
      <button
        class="pill term"
        class.unanswered={@speaker?.knows(id) != true}
        aria-pressed={@spelling_id == id}
        on.click={choose_spelling(id)}
      >
        if @speaker?.best(id) is some(best) { <Swatch chip={best}/> }
        {spelling.text}
      </button>
    }
    <button class="ghost small" on.click={@is_adding = true}>
      <Icon name={icons.plus}/>"Add word"
    </button>
  </div>
  if @is_adding {
    <SpellingDialog
      editing={none}
      on.close={@is_adding = false}
      on.save={
        @is_adding = false
        choose_spelling(value)
      }
    />
  }
}

// Whether an edit takes away more than one character, as typing over a selection does.
fn is_typed_over(before: Str, after: Str) -> Bool {
  (was, now) = (before.chars.list(), after.chars.list())
  most = min(was.size, now.size)
  var head = 0, tail = 0
  while head < most and was[head] == now[head] { head += 1 }
  while head + tail < most and was[was.size - 1 - tail] == now[now.size - 1 - tail] { tail += 1 }
  was.size - head - tail > 1
}

expect ["", "R", "Ana María"].all(after => is_typed_over("Rosa", after))

expect ["mɨtsá", "mtsá", "mɨts", "mɨɨtsá", "a mɨtsá"].all(
  after => not is_typed_over("mɨtsá", after)
)

// A browser's Undo keys replay its own record of edits. That gives nonsense once the page has put
// other text in the field, or the keys have been pressed while a dialog covered it.
helper field_history(saved: Text) {
  var had = Set<Text>()

  // If it's refused, the field goes back to what's saved.
  pub fn accepts(text: Str, input: EventHandle) -> Bool {
    @had.add(saved)
    kind = browser.event_of(input)?.as<InputEvent>()?.input_type else ""
    kind is not "historyUndo" | "historyRedo" or @had.has(text)
  }
}

fn write_comment(id: SpeakerId, spelling: SpellingId, comment: Str) {
  if is_typed_over(notebook.study.comment(id, spelling), comment) { history.end_typing() }
  field = "comment {Int(id)} {Int(spelling)}"
  notebook.change(study => study.set_comment(id, spelling, comment), field: field)
}

view Comment(id: SpeakerId, spelling: SpellingId) {
  live texts = field_history(notebook.study.comment(id, spelling))

  <label>
    "What {code(id)} said"
    <textarea
      rows="3"
      placeholder="Comparisons, doubts, things that have this color…"
      value={notebook.study.comment(id, spelling)}
      on.input={if @texts.accepts(value, event.handle) { write_comment(id, spelling, value) }}
      on.focus={history.end_typing()}
    ></textarea>
  </label>
}

fn write_name(id: SpeakerId, name: Str) {
  if is_typed_over(notebook.study.name(id), name) { history.end_typing() }
  notebook.change(study => study.set_name(id, name), field: "name {Int(id)}")
}

action remove_speaker(id: SpeakerId) {
  skip if running

  if await confirm_removal(code(id), "Their chips, comments and name will go too.") {
    notebook.change(study => study.remove_speaker(id))
  }
}

fn confirm_removal(what: Str, detail: Str) -> Bool {
  await dialog.confirm("Remove {what}?", detail: detail, accept: "Remove", is_destructive: true)
}

// Another tab may open a different study, in which the same id is someone or something else.
task drop_questions {
  restart on notebook.survey.title

  remove_speaker.stop()
  remove_word.stop()
}

view SpeakerDetails(id: SpeakerId) {
  live texts = field_history(notebook.study.name(id))

  <div class="details">
    <label>
      "Name of {code(id)}"
      <input
        autocomplete="off"
        placeholder="Optional, and never on a map"
        value={notebook.study.name(id)}
        on.input={if @texts.accepts(value, event.handle) { write_name(id, value) }}
        on.focus={history.end_typing()}
      />
    </label>
    if notebook.study.origin(id) is some(origin) {
      <p class="origin muted">"They were {code(origin.speaker)} in {origin.title}."</p>
    }
    <button class="ghost small" on.click={remove_speaker(id)}>
      <Icon name={icons.trash_2}/>"Remove speaker"
    </button>
  </div>
}

action remove_word(id: SpellingId, text: Text) {
  skip if running

  if await confirm_removal(
    text,
    "Every speaker's chips and comments for this spelling will go too.",
  ) {
    notebook.change(study => study.remove_spelling(id))
  }
}

view WordDetails(id: SpellingId) {
  var is_editing = false
  live text = @spellings.get(id)?.text else ""

  <div class="details">
    <p>
      <b class="term">{@text}</b> " " <span class="gloss">{@spellings.get(id)?.gloss else ""}</span>
    </p>
    <button class="ghost small" on.click={@is_editing = true}>
      <Icon name={icons.pencil}/>"Edit spelling"
    </button>
    <button class="ghost small" on.click={remove_word(id, @text)}>
      <Icon name={icons.trash_2}/>"Remove word"
    </button>
  </div>
  if @is_editing {
    <SpellingDialog editing={id} on.close={@is_editing = false} on.save={@is_editing = false}/>
  }
}
