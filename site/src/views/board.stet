// The chart that's drawn on, with its tools.
import icons { Icon }
import widgets/toasts
import ../drawing/cursor { move_cursor }
import ../drawing/layout { Layout, cell_width, column_x, row_y }
import ../drawing/stroke { Shape, Stroke }
import ../drawing/word_maps { recording_map }
import ../rules/chart { Chip, chip_name, hue_count }
import ../rules/marking { Tool }
import ../rules/speaker { Scope, Speaker, SpellingId }
import ../rules/study { SpeakerId, code }
import ../state/notebook
import ../state/viewing
import ../wording { answer_summary }
import ./chart_view { Chart, Ring, point_of }
import ./double_clicks { is_second_half, release_on_chart }
import ./fingers { Pointers }
import ./parts { TurnButtons }

var shape = Shape.loop_round

live layout = Layout { ..viewing.layout, repeats: 4 }

// Give it a key, so that a stroke or a tool is never carried over to another speaker or word.
// `times_chosen` goes up whenever one of those is chosen, even if it's the same one again.
pub view Board(id: SpeakerId, speaker: Speaker, spelling: SpellingId, times_chosen: Int) {
  var tool = Tool.include
  var is_for_all_words = false
  var pointers = Pointers()
  var cursor: Chip? = none

  live stroke = @pointers.stroke()
  live scope = if @is_for_all_words { Scope.all_words } else { Scope.this_word }

  task return_to_one_word {
    restart on times_chosen

    @is_for_all_words = false
  }

  task follow_turns {
    restart on @layout

    if @cursor is not none { chart_view.reveal_ring() }
  }

  // The chart shows what letting go would do.
  live draft = if @stroke is some(stroke) {
    after_stroke(speaker, spelling, @tool, stroke.chips(@layout), @scope)
  } else {
    speaker
  }

  fn begin(event: PointerEvent) {
    may_draw = @pointers.put_down(event.id, event.touch)
    if not may_draw or event.button != 0 or is_second_half(event) { return }
    @cursor = none
    @pointers.begin(event.id, Stroke(@shape, point_of(event, @layout)))
  }

  fn extend(event: PointerEvent) {
    if @tool != :star and @pointers.is_drawing(event.id) {
      @pointers.extend_stroke(point_of(event, @layout))
    }
  }

  fn finish(event: PointerEvent) {
    release_on_chart(event)
    drawn = @pointers.lift(event.id) else return
    if drawn.clicked(@layout) is some(chip) {
      click(id, spelling, @tool, chip, @scope)
    } else {
      mark(id, spelling, @tool, drawn.chips(@layout), @scope)
    }
  }

  fn press(event: KeyEvent) {
    if event.ctrl or event.meta or event.alt { return }
    if move_cursor(@layout, @cursor, event.key) is some(next) {
      event.prevent_default()
      if event.shift and @cursor is some(from) {
        mark(id, spelling, @tool, Set.of([from, next]), @scope)
      }

      @cursor = next
      chart_view.reveal_ring()
    } else if event.key is " " | "Enter" and @cursor is some(chip) {
      event.prevent_default()
      if not event.repeat { click(id, spelling, @tool, chip, @scope) }
      chart_view.reveal_ring()
    } else if event.key == "Escape" {
      @pointers.drop_stroke()
      @cursor = none
    }
  }

  <div class="board">
    <Toolbar tool={edit @tool} is_for_all_words={edit @is_for_all_words}/>
    <div class="chart-frame">
      <Chart
        picture={recording_map(@layout, @draft, spelling)}
        class="drawable"
        role="application"
        aria-label="Color chart"
        aria-describedby="tool-hint"
        tabindex="0"
        on.pointerdown={begin(event)}
        on.pointermove={extend(event)}
        on.pointerup={finish(event)}
        on.pointercancel={_ = @pointers.lift(event.id)}
        on.keydown={press(event)}
      >
        <Seam/>
        if @cursor is some(chip) { <Ring layout={@layout} chip={chip}/> }
        if @stroke is some(stroke) { <path class="stroke" d={stroke.path()}/> }
      </Chart>
    </div>
    <div class="readout">
      <p id="tool-hint" class="muted">
        {@tool.hint}
        if @tool.marks_shown() { " " <b>{words_changed(id, spelling, @scope)}</b> }
        <span class="turn-hint">" Turn the chart to reach the other hues."</span>
        <span class="keys">
          " Or move with the arrow keys, and mark with Space or Shift. Home goes to the grays."
        </span>
      </p>
      if @cursor is some(chip) {
        <p class="sr-only" role="status">{describe(speaker, spelling, chip)}</p>
      }
      <p class="summary" role="status">{answer_summary(@draft.answer(spelling))}</p>
    </div>
  </div>
}

fn words_changed(id: SpeakerId, spelling: SpellingId, scope: Scope) -> Text {
  if scope == :all_words { return "This changes all of {code(id)}'s words." }
  text = notebook.survey.lexicon.spellings.get(spelling)?.text else "this word"
  "This changes {text}, and any word that {code(id)} has never given a chip for."
}

fn after_stroke(
  speaker: Speaker,
  spelling: SpellingId,
  tool: Tool,
  chips: Set<Chip>,
  scope: Scope,
) -> Speaker {
  var marked = copy speaker
  tool.mark(edit marked, spelling, chips, scope)
  marked
}

fn mark(id: SpeakerId, spelling: SpellingId, tool: Tool, chips: Set<Chip>, scope: Scope) {
  speaker = notebook.survey.speakers.get(id) else return
  explain_skips(tool, tool.skipped(speaker, spelling, chips, scope))
  notebook.change(study => study.mark(id, spelling, tool, chips, scope: scope))
}

fn click(id: SpeakerId, spelling: SpellingId, tool: Tool, chip: Chip, scope: Scope) {
  speaker = notebook.survey.speakers.get(id) else return
  used = tool.when_clicked(speaker, spelling, chip)
  explain_skips(used, used.skipped(speaker, spelling, Set.of([chip]), scope))
  notebook.change(study => study.click(id, spelling, tool, chip, scope: scope))
}

fn explain_skips(tool: Tool, count: Int) {
  if count == 0 { return }
  reason = if tool == :unseen { "gave for a word" } else { "wasn't shown" }
  toasts.show("Skipped {count.with_noun("chip", "chips")} that this speaker {reason}.")
}

fn describe(speaker: Speaker, spelling: SpellingId, chip: Chip) -> Text {
  if not speaker.saw(spelling, chip) { return "{chip_name(chip)}, not shown" }
  if speaker.gave(spelling, chip) { "{chip_name(chip)}, included" } else { chip_name(chip) }
}

// Marks where the hues begin again.
view Seam() {
  x = column_x(hue_count) - cell_width / 2

  <path class="seam" d="M{x} 10v18M{x} {row_y(9) - 12}v22"/>
  <text class="seam-label" x={x + 6} y={row_y(9) + 4}>"hues repeat"</text>
}

view Toolbar(edit tool: Tool, edit is_for_all_words: Bool) {
  <div class="toolbar">
    <div class="segmented" role="group" aria-label="Tool">
      for choice in Tool.all {
        <button aria-pressed={@tool == choice} on.click={@tool = choice}>
          <Icon
            name={match choice {
              :include => icons.circle_plus
              :erase => icons.eraser
              :star => icons.star
              :unseen => icons.eye_off
              :seen => icons.eye
            }}
          />
          {choice.label}
        </button>
      }
    </div>
    <label class="scope">
      <input type="checkbox" checked={edit @is_for_all_words}/>"All their words"
    </label>
    <div class="segmented" role="group" aria-label="Shape">
      <button aria-pressed={@shape == :loop_round} on.click={@shape = :loop_round}>
        <Icon name={icons.lasso}/>"Loop"
      </button>
      <button aria-pressed={@shape == :box} on.click={@shape = :box}>
        <Icon name={icons.square_dashed}/>"Box"
      </button>
      <button aria-pressed={@shape == :brush} on.click={@shape = :brush}>
        <Icon name={icons.brush}/>"Brush"
      </button>
    </div>
    <TurnButtons/>
  </div>
}
