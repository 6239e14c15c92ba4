// Where two studies differ, and which of them to go by.
import ../drawing/word_maps { answer_map }
import ../rules/chart { Chip }
import ../rules/preview { Difference }
import ../rules/study { Content, Entry, Study, code }
import ../state/viewing
import ../wording { answer_summary, entry_name }
import ./chart_view { Chart }

pub view Differences(study: Study, differences: [Difference], edit replaced: Set<Entry>) {
  if differences.is_empty() { return }
  <section class="differences">
    <h3>"What differs"</h3>
    for at, it in differences {
      subject = "{code(it.entry.speaker())}'s {entry_name(study, it.entry)}"
      marked = differing_chips(it)
      <fieldset>
        <legend>{subject}</legend>
        <Side
          label="Keep mine"
          subject={subject}
          group={at}
          content={it.mine}
          marked={marked}
          is_chosen={not @replaced.has(it.entry)}
          on.choose={@replaced.swap_remove(it.entry)}
        />
        <Side
          label="Take the file's"
          subject={subject}
          group={at}
          content={it.theirs}
          marked={marked}
          is_chosen={@replaced.has(it.entry)}
          on.choose={@replaced.add(it.entry)}
        />
        if not marked.is_empty() {
          <p class="muted">
            "They differ on {marked.size.with_noun("chip", "chips")}, framed on both maps."
          </p>
        }
      </fieldset>
    }
  </section>
}

fn differing_chips(difference: Difference) -> Set<Chip> {
  if difference.mine is :answer(mine) and difference.theirs is :answer(theirs) {
    mine.differing_chips(theirs)
  } else {
    Set()
  }
}

view Side(
  label: Str,
  subject: Str,
  group: Int,
  content: Content,
  marked: Set<Chip>,
  is_chosen: Bool,
  on.choose,
) {
  <div class="version" class.chosen={is_chosen}>
    <label>
      <input
        type="radio"
        name="difference-{group}"
        aria-label="{label}: {subject}"
        checked={is_chosen}
        on.change={on.choose()}
      />
      {label}
    </label>
    match content {
      :text(text) => <blockquote>{text}</blockquote>
      :answer(answer) => {
        <Chart
          picture={answer_map(viewing.layout, answer, marked)}
          has_ticks={false}
          aria-hidden="true"
        />
        <small class="muted">{answer_summary(answer)}</small>
      }
    }
  </div>
}
