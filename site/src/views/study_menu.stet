// Naming the study, backing it up, and replacing it with another.
import icons { Icon }
import json
import router
import uploads
import widgets/dialog
import widgets/menus
import widgets/toasts
import ../example { example_study }
import ../rules/study { Study, read_backup }
import ../state/address { record_link }
import ../state/notebook
import ./share { download }

type Purpose = rename | start | open

var open_dialog: Purpose? = none

pub fn ask_for_new_study() { @open_dialog = :start }

pub fn download_backup() {
  text = notebook.make_backup()
  download("{notebook.survey.title} private backup", "json", "application/json", text)
}

action offer_example() {
  skip if running

  detail = "It replaces {notebook.survey.title} in this browser. Download a backup first if you want to keep that."
  if await dialog.confirm(
    "Open the example?",
    detail: detail,
    accept: "Replace",
    is_destructive: true,
  ) {
    notebook.replace_study(example_study())
    router.push("?screen=atlas")
  }
}

// Another tab may open a different study, and an answer here was meant for the last one.
task drop_questions {
  restart on notebook.survey.title

  @open_dialog = none
  offer_example.stop()
}

pub view StudyMenu() {
  <menus.Menu class="ghost" aria-label="Study">
    view label() {
      <Icon name={icons.notebook_text}/><span class="wide-only">"Study"</span>
    }
    <menus.MenuItem on.click={@open_dialog = :rename}>"Rename…"</menus.MenuItem>
    <menus.MenuItem on.click={download_backup()}>"Download a backup, with names"</menus.MenuItem>
    <menus.MenuItem on.click={@open_dialog = :open}>"Open a backup…"</menus.MenuItem>
    <menus.MenuItem on.click={ask_for_new_study()}>"Start a new study…"</menus.MenuItem>
    <menus.MenuItem on.click={offer_example()}>"Open the example…"</menus.MenuItem>
  </menus.Menu>
}

pub view StudyDialogs() {
  match @open_dialog {
    some(:rename) => <TitleDialog is_new={false}/>
    some(:start) => <TitleDialog is_new={true}/>
    some(:open) => <OpenDialog/>
    none => {}
  }
}

fn save_title(title: Str, is_new: Bool) {
  if is_new {
    notebook.replace_study(Study(title))
    router.push(record_link(none, none))
  } else {
    notebook.change(study => study.set_title(title))
  }

  @open_dialog = none
}

view TitleDialog(is_new: Bool) {
  var title = if is_new { "" } else { notebook.survey.title }
  live heading = if is_new { "Start a new study" } else { "Rename the study" }

  <dialog.Dialog aria-label={@heading} on.close={@open_dialog = none}>
    <form on.submit={save_title(@title.trim(), is_new)}>
      <h2>{@heading}</h2>
      <label>
        "Community or language"
        <input autofocus autocomplete="off" value={edit @title}/>
      </label>
      <p class="muted">"This is printed on every map."</p>
      if is_new { <ReplacementWarning/> }
      <footer>
        <button type="button" on.click={@open_dialog = none}>"Cancel"</button>
        <button class="primary" disabled={@title.is_blank()}>
          if is_new { "Start" } else { "Rename" }
        </button>
      </footer>
    </form>
  </dialog.Dialog>
}

view OpenDialog() {
  var problem: Text? = none

  action open(file: File) {
    restart if running

    text = await Files.read_text(file) else ""
    study = read_backup(text) else {
      @problem =
        "{Files.name(file)} isn't a backup from this page, or it's damaged. Nothing has changed."
      return
    }

    if json.try_decode<Study>(text) is none {
      toasts.show(
        "Opened {study.survey.title}, without the chips or comments for a word that isn't in it."
      )
    } else {
      toasts.show("Opened {study.survey.title}.", kind: :success)
    }

    router.push("?screen=atlas")
    notebook.load_backup(study)
    @open_dialog = none
  }

  <dialog.Dialog aria-label="Open a backup" on.close={@open_dialog = none}>
    <div class="stack">
      <h2>"Open a backup"</h2>
      <ReplacementWarning/>
      <uploads.DropZone class="empty" on.files={open(value.first() else return)}>
        <p>"Drop a backup here, or"</p>
        <uploads.FileButton
          accept=".json"
          multiple={false}
          on.files={open(value.first() else return)}
        >
          "Choose a file"
        </uploads.FileButton>
      </uploads.DropZone>
      if @problem is some(message) { <p class="alert danger" role="alert">{message}</p> }
      <button on.click={@open_dialog = none}>"Cancel"</button>
    </div>
  </dialog.Dialog>
}

view ReplacementWarning() {
  <p class="alert warning">
    <span>
      "This replaces {notebook.survey.title} in this browser. "
      <button type="button" class="link" on.click={download_backup()}>"Back it up first"</button>
    </span>
  </p>
}
