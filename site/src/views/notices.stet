// What has to be said about the study as a whole, on any screen.
import browser
import widgets/dialog
import ../state/leftovers { Leftover }
import ../state/notebook
import ../state/saving
import ./downloads { download }
import ./study_menu { ask_for_new_study, download_backup }

pub view SavingProblems() {
  if saving.store.has_failed {
    <p class="alert danger unsaved" role="alert" on.mount={ask_before_closing()}>
      <span>
        "This browser couldn't save your latest change. "
        <button class="link" on.click={download_backup()}>"Download a backup now"</button>
      </span>
    </p>
  }
  if saving.store.is_unreadable {
    <p class="alert danger" role="alert">
      <span>
        "The study that's saved in this browser can't be read, so the example is shown in its place. "
        <button class="link" on.click={download_leftover(:unreadable, saving.saved_text())}>
          {wording_for(:unreadable).download_label}
        </button>
      </span>
    </p>
  }
  for leftover in Leftover.all {
    if leftovers.text_of(leftover) is some(text) {
      <LeftoverNotice leftover={leftover} text={text}/>
    }
  }
}

// The router's way would also ask at each move between screens, which loses nothing.
fn ask_before_closing() { window.on_beforeunload(leaving => leaving.prevent_default()) }

data Wording { notice: Str, download_label: Str, file_title: Str, delete_label: Str, question: Str }

fn wording_for(leftover: Leftover) -> Wording {
  match leftover {
    :unreadable => Wording {
      notice: "This browser still has an earlier study that couldn't be read.",
      download_label: "Download what was saved",
      file_title: "unreadable study",
      delete_label: "Delete it",
      question: "Delete the study that couldn't be read?",
    }
    :older => Wording {
      notice: "This browser has an older copy of a study that's missing or couldn't be read.",
      download_label: "Download the older copy",
      file_title: "older study",
      delete_label: "Delete the older copy",
      question: "Delete the older copy?",
    }
  }
}

view LeftoverNotice(leftover: Leftover, text: Str) {
  <p class="alert warning">
    <span>
      "{wording_for(leftover).notice} "
      <button class="link" on.click={download_leftover(leftover, text)}>
        {wording_for(leftover).download_label}
      </button>
      " · "
      <button class="link" on.click={await ask_to_delete(leftover)}>
        {wording_for(leftover).delete_label}
      </button>
    </span>
  </p>
}

fn download_leftover(leftover: Leftover, text: Str) {
  download(wording_for(leftover).file_title, "json", "application/json", text)
}

fn ask_to_delete(leftover: Leftover) {
  if await dialog.confirm(
    wording_for(leftover).question,
    detail: "This can't be undone. Download it first if you want to keep it.",
    accept: "Delete",
    is_destructive: true,
  ) {
    leftovers.delete(leftover)
  }
}

pub view ExampleNotice() {
  if notebook.study.is_example {
    <aside class="example">
      <p>
        <b>"Circle the chips that each word covers, and see where a community agrees. "</b>
        "This example is invented."
      </p>
      <button class="primary small" on.click={ask_for_new_study()}>"Start your own study"</button>
    </aside>
  }
}
