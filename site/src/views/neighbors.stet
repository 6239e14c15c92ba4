// How a word lies against the others, and which spellings it's made of.
import fields
import extra/data_table
import widgets/menus
import widgets/toasts
import ../rules/lexicon { Word }
import ../rules/relations { findings_about }
import ../rules/speaker { SpellingId }
import ../state/address { word_link }
import ../state/notebook
import ../wording { evidence }
import ./double_clicks { is_first_click }

data Row { id: Int, relation: Text, other: Text, evidence: Text }
Row is fields.Fields

pub view Relations(word: Word) {
  live rows = findings_about(notebook.survey, word).map(finding => Row {
    id: Int(finding.second.id),
    relation: finding.verdict.relation.phrase,
    other: finding.second.label,
    evidence: evidence(finding),
  })

  live columns = [
    data_table.column("relation", "This word"),
    data_table.column("other", "Other word"),
    data_table.column("evidence", "Evidence", sortable: false),
  ]
  live table = data_table.table(@rows, row => "{row.id}", @columns, is_paged: false)

  <section class="wide">
    <h2>"Among the other words"</h2>
    <data_table.Table table={@table} label="Relations" empty="There's no other word yet.">
      view cell(row, field) {
        match field {
          "other" => <a class="term" href={word_link(SpellingId(row.id))}>{row.other}</a>
          else => "{@table.cell_text(row, field)}"
        }
      }
    </data_table.Table>
  </section>
}

pub fn combine(first: Word, second: Word) {
  notebook.change(study => study.combine(first.id, second.id))
  toasts.show("{first.label} and {second.label} now count as one word.")
}

fn separate(id: SpellingId) { notebook.change(study => study.separate(id)) }

pub view Spellings(word: Word) {
  live others = notebook.words.filter(other => other.id != word.id)

  <section>
    <h2>"Spellings"</h2>
    <ul class="list spellings">
      for id in word.spellings key Int(id) {
        text = notebook.survey.lexicon.spellings.get(id)?.text else continue
        speakers = notebook.survey.speakers.count((_, speaker) => speaker.knows(id))
        <li>
          <div>
            <b class="term">{text}</b><small>{speakers.with_noun("speaker", "speakers")}</small>
          </div>
          if word.spellings.size > 1 {
            <button
              class="small"
              aria-label="Separate {text}"
              on.click={if is_first_click(event) { separate(id) }}
            >
              "Separate"
            </button>
          }
        </li>
      }
    </ul>
    <p class="muted">
      "If two spellings are one word, combine them. Each speaker then counts once for each chip, and you can separate them again at any time."
    </p>
    <menus.Menu disabled={@others.is_empty()}>
      view label() { "Combine with…" }
      for other in @others key Int(other.id) {
        <menus.MenuItem on.click={combine(word, other)}>{other.label}</menus.MenuItem>
      }
    </menus.Menu>
  </section>
}
