// Previews another device's backup, and brings it in if that's accepted.
import widgets/dialog
import widgets/toasts
import ../example { has_invented_speakers }
import ../rules/preview { NewSpeaker, NewSpelling, Preview }
import ../rules/speaker { SpellingId }
import ../rules/study { Choices, Entry, Reading, SpeakerId, Study, code }
import ../state/notebook
import ../wording { codes, entry_name }
import ./backup_picker { BackupPicker }
import ./differences { Differences }

const heading = "Bring in another device's backup"

fn refusal(study: Study, file: Study) -> Str? {
  if has_invented_speakers(study) {
    return "Your study has the example's invented speakers, who mustn't be mixed with real ones. Start your own study first."
  }

  if has_invented_speakers(file) {
    return "That backup has the example's invented speakers, who mustn't be mixed with real ones."
  }

  if file.unidentified().is_empty() { return none }
  "That backup is from an earlier version of this page, and can't tell who is the same person. Reload the page on its device, and download it again."
}

pub view BringInDialog(on.close) {
  var backup: Reading? = none
  live problem = if @backup is some(it) { refusal(notebook.study, it.study) } else { none }

  <dialog.Dialog class="bring-in" aria-label={heading} on.close={on.close()}>
    if @backup is some(backup) and @problem is none {
      <PreviewForm file={backup.study} had_strays={backup.had_strays} on.close={on.close()}/>
    } else {
      <div class="stack">
        <h2>{heading}</h2>
        <p>"This adds its work to {notebook.survey.title}. You'll see a preview first."</p>
        <BackupPicker on.choose={@backup = none} on.read={@backup = value}/>
        if @problem is some(reason) {
          <p class="alert danger" role="alert">"{reason} Nothing has changed."</p>
        }
        <button on.click={on.close()}>"Cancel"</button>
      </div>
    }
  </dialog.Dialog>
}

view PreviewForm(file: Study, had_strays: Bool, on.close) {
  var previewed = notebook.study
  var has_restarted = false
  var speakers_left_out = Set<SpeakerId>()
  var spellings_left_out = Set<SpellingId>()
  var replaced = Set<Entry>()

  live preview = Preview(@previewed, file, @speakers_left_out, @spellings_left_out)

  // A choice was made about what was on screen, and mustn't apply to anything else.
  task start_again {
    restart on notebook.study

    if notebook.study != @previewed {
      @previewed = notebook.study
      @has_restarted = true
      @speakers_left_out.clear()
      @spellings_left_out.clear()
      @replaced.clear()
    }

    Window.focus("preview-heading")
  }

  fn accept() {
    choices = Choices {
      speakers_left_out: @speakers_left_out,
      spellings_left_out: @spellings_left_out,
      replaced: @replaced,
    }

    if not notebook.bring_in(file, choices, @previewed) { return }
    if notebook.study == @previewed {
      toasts.show("Nothing has changed.")
    } else {
      toasts.show("Brought in work from {file.survey.title}.", kind: :success)
    }

    on.close()
  }

  <form class="preview" on.submit={accept()}>
    <h2 id="preview-heading" tabindex="-1">{heading}</h2>
    <p class="titles">
      "From "
      <b>{file.survey.title}</b>
      " into "
      <b>{@previewed.survey.title}</b>
      ", which keeps its title."
    </p>
    <p class="muted">
      "Screens differ in color, so a chip may not have looked the same on the other device."
    </p>
    if @has_restarted {
      <p class="alert warning" role="alert">
        "Your study changed, so this preview has started again."
      </p>
    }
    if had_strays {
      <p class="alert">
        "The file has chips or comments for a word that isn't in it, and those are left out."
      </p>
    }
    <Removals preview={@preview}/>
    if @preview.has_nothing() { <p><b>"There's nothing to bring in."</b></p> }
    <NewSpeakers file={file} speakers={@preview.speakers} left_out={edit @speakers_left_out}/>
    <NewSpellings spellings={@preview.spellings} left_out={edit @spellings_left_out}/>
    <Additions preview={@preview}/>
    <Differences study={@previewed} differences={@preview.differences} replaced={edit @replaced}/>
    <footer>
      <button type="button" on.click={on.close()}>"Cancel"</button>
      <button class="primary" disabled={@preview.has_nothing()}>"Bring in"</button>
    </footer>
  </form>
}

view Removals(preview: Preview) {
  if preview.removed_here > 0 {
    <p class="alert">
      "The file has {preview.removed_here.with_noun("speaker", "speakers")} whom you removed. They won't be brought back."
    </p>
  }
  for id in preview.removed_there key Int(id) {
    <p class="alert warning">
      "{code(id)} was removed in the other study, and may have withdrawn consent. They stay in yours."
    </p>
  }
}

fn toggle<T: Key + Copy + Owned>(edit items: Set<T>, item: T) {
  from item

  if not items.swap_remove(item) { items.add(item) }
}

view NewSpeakers(file: Study, speakers: [NewSpeaker], edit left_out: Set<SpeakerId>) {
  if speakers.is_empty() { return }
  <section class="new-speakers">
    <h3>"New speakers"</h3>
    <ul>
      for it in speakers {
        words = file.survey.lexicon.spellings.count(
          (id, _) => file.survey.speakers.get(it.theirs)?.knows(id) == true
        )
        <li>
          <label>
            <input
              type="checkbox"
              checked={it.mine is not none}
              on.change={toggle(edit @left_out, it.theirs)}
            />
            <span>
              if it.mine is some(mine) {
                "{code(it.theirs)} becomes {code(mine)}"
              } else {
                "{code(it.theirs)} is left out"
              }
              <span class="muted">
                if not file.name(it.theirs).is_blank() { " · {file.name(it.theirs)}" }
                " · {words.with_noun("answer", "answers")}"
              </span>
            </span>
          </label>
          if not it.namesakes.is_empty() {
            <p class="alert warning">
              "This name matches that of your {codes(it.namesakes)}. If it's the same person, they'd be counted twice."
            </p>
          }
        </li>
      }
    </ul>
  </section>
}

view NewSpellings(spellings: [NewSpelling], edit left_out: Set<SpellingId>) {
  if spellings.is_empty() { return }
  <section class="new-spellings">
    <h3>"New spellings"</h3>
    <ul>
      for it in spellings {
        <li>
          <label>
            <input
              type="checkbox"
              checked={not @left_out.has(it.theirs)}
              on.change={toggle(edit @left_out, it.theirs)}
            />
            <span>
              <b class="term">{it.text}</b>
              <span class="muted">
                if not it.gloss.is_blank() { " · {it.gloss}" }
                if it.word is some(label) { " · combined as {label}" }
              </span>
            </span>
          </label>
        </li>
      }
    </ul>
  </section>
}

view Additions(preview: Preview) {
  if preview.meanings.is_empty() and preview.additions.is_empty() { return }
  <section class="additions">
    <h3>"New for your speakers and spellings"</h3>
    <ul>
      for it in preview.meanings {
        <li><b class="term">{it.text}</b> " gets the meaning “{it.gloss}”"</li>
      }
      for id in Set.of(preview.additions.map(it => it.speaker())).keys() key Int(id) {
        entries = preview.additions.filter(it => it.speaker() == id)
        <li><b>{code(id)}</b> ": {entries.map(it => entry_name(preview.trial, it)).join(", ")}"</li>
      }
    </ul>
  </section>
}
