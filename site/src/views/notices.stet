// What has to be said about the study as a whole, on any screen.
import browser
import widgets/dialog
import ../state/notebook
import ./share { download }
import ./study_menu { ask_for_new_study, download_backup }

pub view SavingProblems() {
  if notebook.has_save_failed {
    <p class="alert danger unsaved" role="alert" on.mount={ask_before_closing()}>
      <span>
        "This browser couldn't save your latest change. "
        <button class="link" on.click={download_backup()}>"Download a backup now"</button>
      </span>
    </p>
  }
  if notebook.is_unreadable {
    <p class="alert danger" role="alert">
      <span>
        "The study that's saved in this browser can't be read, so the example is shown in its place. "
        <button class="link" on.click={download_unreadable(notebook.saved_text())}>
          "Download what was saved"
        </button>
      </span>
    </p>
  }
  if notebook.unread_text is some(text) {
    <p class="alert warning">
      <span>
        "This browser still has an earlier study that couldn't be read. "
        <button class="link" on.click={download_unreadable(text)}>"Download what was saved"</button>
        " · "
        <button class="link" on.click={await delete_unreadable()}>"Delete it"</button>
      </span>
    </p>
  }
  if notebook.older_text is some(text) {
    <p class="alert warning">
      <span>
        "This browser has an older copy of a study that's missing or couldn't be read. "
        <button class="link" on.click={download("older study", "json", "application/json", text)}>
          "Download the older copy"
        </button>
        " · "
        <button class="link" on.click={await delete_older()}>"Delete the older copy"</button>
      </span>
    </p>
  }
}

// The router's way would also ask at each move between screens, which loses nothing.
fn ask_before_closing() { window.on_beforeunload(leaving => leaving.prevent_default()) }

fn download_unreadable(text: Str) {
  download("unreadable study", "json", "application/json", text)
}

fn delete_unreadable() {
  if await confirm_deletion("the study that couldn't be read") { notebook.delete_unread() }
}

fn delete_older() {
  if await confirm_deletion("the older copy") { notebook.delete_older() }
}

fn confirm_deletion(what: Str) -> Bool {
  await dialog.confirm(
    "Delete {what}?",
    detail: "This can't be undone. Download it first if you want to keep it.",
    accept: "Delete",
    is_destructive: true,
  )
}

pub view ExampleNotice() {
  if notebook.study.is_example {
    <aside class="example">
      <p>
        <b>"Circle the chips that each word covers, and see where a community agrees. "</b>
        "This example is invented."
      </p>
      <button class="primary small" on.click={ask_for_new_study()}>"Start your own study"</button>
    </aside>
  }
}
