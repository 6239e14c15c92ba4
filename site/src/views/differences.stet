// Where two studies differ, and which of them to go by.
import ../drawing/word_maps { answer_map }
import ../rules/preview { Difference }
import ../rules/study { Content, Entry, Study, code }
import ../state/viewing
import ../wording { answer_summary, entry_name }
import ./chart_view { Chart }

pub view Differences(study: Study, differences: [Difference], edit replaced: Set<Entry>) {
  if differences.is_empty() { return }
  <section class="differences">
    <h3>"What differs"</h3>
    for at, it in differences {
      subject = "{code(it.entry.speaker())}'s {entry_name(study, it.entry)}"
      <fieldset>
        <legend>{subject}</legend>
        <Side
          label="Keep mine"
          subject={subject}
          group={at}
          content={it.mine}
          is_chosen={not @replaced.has(it.entry)}
          on.choose={@replaced.swap_remove(it.entry)}
        />
        <Side
          label="Take the file's"
          subject={subject}
          group={at}
          content={it.theirs}
          is_chosen={@replaced.has(it.entry)}
          on.choose={@replaced.add(it.entry)}
        />
      </fieldset>
    }
  </section>
}

view Side(label: Str, subject: Str, group: Int, content: Content, is_chosen: Bool, on.choose) {
  <div class="version" class.chosen={is_chosen}>
    <label>
      <input
        type="radio"
        name="difference-{group}"
        aria-label="{label}: {subject}"
        checked={is_chosen}
        on.change={on.choose()}
      />
      {label}
    </label>
    match content {
      :text(text) => <blockquote>{text}</blockquote>
      :answer(answer) => {
        <Chart picture={answer_map(viewing.layout, answer)} has_ticks={false} aria-hidden="true"/>
        <small class="muted">{answer_summary(answer)}</small>
      }
    }
  </div>
}
