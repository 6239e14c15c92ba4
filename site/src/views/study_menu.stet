// Naming the study, backing it up, and replacing it with another.
import icons { Icon }
import router
import widgets/dialog
import widgets/menus
import widgets/toasts
import ../example { example_study }
import ../rules/study { Reading, Study }
import ../state/address { record_link }
import ../state/notebook
import ./backup_picker { BackupPicker }
import ./bring_in { BringInDialog }
import ./downloads { download }

type Purpose = rename | start | open | bring_in

var open_dialog: Purpose? = none

pub fn ask_for_new_study() { @open_dialog = :start }

pub fn download_backup() {
  text = notebook.make_backup()
  download("{notebook.survey.title} private backup", "json", "application/json", text)
}

action offer_example() {
  skip if running

  detail = "It replaces {notebook.survey.title} in this browser. Download a backup first if you want to keep that."
  if await dialog.confirm(
    "Open the example?",
    detail: detail,
    accept: "Replace",
    is_destructive: true,
  ) {
    notebook.replace_study(example_study())
    router.push("?screen=atlas")
  }
}

// Another tab may open a different study, and an answer here was meant for the last one.
task drop_questions {
  restart on notebook.survey.title

  // A preview starts again by itself.
  if @open_dialog != some(:bring_in) { @open_dialog = none }
  offer_example.stop()
}

pub view StudyMenu() {
  <menus.Menu class="ghost" aria-label="Study">
    view label() {
      <Icon name={icons.notebook_text}/><span class="wide-only">"Study"</span>
    }
    <menus.MenuItem on.click={@open_dialog = :rename}>"Rename…"</menus.MenuItem>
    <menus.MenuItem on.click={download_backup()}>"Download a backup, with names"</menus.MenuItem>
    <menus.MenuItem on.click={@open_dialog = :open}>"Open a backup…"</menus.MenuItem>
    <menus.MenuItem on.click={@open_dialog = :bring_in}>
      "Bring in another device's backup…"
    </menus.MenuItem>
    <menus.MenuItem on.click={ask_for_new_study()}>"Start a new study…"</menus.MenuItem>
    <menus.MenuItem on.click={offer_example()}>"Open the example…"</menus.MenuItem>
  </menus.Menu>
}

pub view StudyDialogs() {
  match @open_dialog {
    some(:rename) => <TitleDialog is_new={false}/>
    some(:start) => <TitleDialog is_new={true}/>
    some(:open) => <OpenDialog/>
    some(:bring_in) => <BringInDialog on.close={@open_dialog = none}/>
    none => {}
  }
}

fn save_title(title: Str, is_new: Bool) {
  if is_new {
    notebook.replace_study(Study(title))
    router.push(record_link(none, none))
  } else {
    notebook.change(study => study.set_title(title))
  }

  @open_dialog = none
}

view TitleDialog(is_new: Bool) {
  var title = if is_new { "" } else { notebook.survey.title }
  live heading = if is_new { "Start a new study" } else { "Rename the study" }

  <dialog.Dialog aria-label={@heading} on.close={@open_dialog = none}>
    <form on.submit={save_title(@title.trim(), is_new)}>
      <h2>{@heading}</h2>
      <label>
        "Community or language"
        <input autofocus autocomplete="off" value={edit @title}/>
      </label>
      <p class="muted">"This is printed on every map."</p>
      if is_new { <ReplacementWarning/> }
      <footer>
        <button type="button" on.click={@open_dialog = none}>"Cancel"</button>
        <button class="primary" disabled={@title.is_blank()}>
          if is_new { "Start" } else { "Rename" }
        </button>
      </footer>
    </form>
  </dialog.Dialog>
}

fn open_backup(backup: Reading) {
  title = backup.study.survey.title
  if backup.had_strays {
    toasts.show("Opened {title}, without the chips or comments for a word that isn't in it.")
  } else {
    toasts.show("Opened {title}.", kind: :success)
  }

  router.push("?screen=atlas")
  notebook.load_backup(backup.study)
  @open_dialog = none
}

view OpenDialog() {
  <dialog.Dialog aria-label="Open a backup" on.close={@open_dialog = none}>
    <div class="stack">
      <h2>"Open a backup"</h2>
      <ReplacementWarning/>
      <BackupPicker on.read={open_backup(value)}/>
      <button on.click={@open_dialog = none}>"Cancel"</button>
    </div>
  </dialog.Dialog>
}

view ReplacementWarning() {
  <p class="alert warning">
    <span>
      "This replaces {notebook.survey.title} in this browser. "
      <button type="button" class="link" on.click={download_backup()}>"Back it up first"</button>
    </span>
  </p>
}
