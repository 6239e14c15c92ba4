import widgets/dialog
import ../rules/lexicon { SpellingProblem }
import ../rules/speaker { SpellingId }
import ../state/notebook

// Adds a word, or corrects the one that's `editing`.
pub view SpellingDialog(editing: SpellingId?, on.save: SpellingId, on.close) {
  var text = text_and_gloss(editing).0
  var gloss = text_and_gloss(editing).1
  var problem: SpellingProblem? = none
  live title = if editing is none { "New word" } else { "Edit word" }

  fn submit() {
    id = save(editing, copy @text, copy @gloss) catch refusal {
      @problem = refusal
      return
    }

    on.save(id)
  }

  <dialog.Dialog aria-label={@title} on.close={on.close()}>
    <form on.submit={submit()}>
      <h2>{@title}</h2>
      <label>
        "Spelling"
        <input
          autofocus
          autocomplete="off"
          autocapitalize="none"
          spellcheck="false"
          value={edit @text}
          on.input={@problem = none}
        />
      </label>
      <label>"Rough meaning (optional)" <input autocomplete="off" value={edit @gloss}/></label>
      match @problem {
        some(:blank) => <p class="alert danger" role="alert">"Write the word as you heard it."</p>
        some(:taken(_)) => <p class="alert danger" role="alert">
          "That spelling is already in the study."
        </p>
        none => {}
      }
      <footer>
        <button type="button" on.click={on.close()}>"Cancel"</button>
        <button class="primary">"Save word"</button>
      </footer>
    </form>
  </dialog.Dialog>
}

fn text_and_gloss(id: SpellingId?) -> (Text, Text) {
  spelling = notebook.survey.lexicon.spellings.get(id else return ("", "")) else return ("", "")
  (spelling.text, spelling.gloss)
}

fn save(editing: SpellingId?, text: Str, gloss: Str) -> SpellingId {
  id = editing else return notebook.change(study => study.add_spelling(text, gloss))
  notebook.change(study => study.respell(id, text, gloss))
  id
}
