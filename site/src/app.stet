import icons { Icon }
import site
import widgets/dialog
import widgets/shortcuts
import widgets/toasts
import widgets/tooltips
import ./state/address { Screen }
import ./state/history
import ./state/notebook
import ./views/atlas { Atlas }
import ./views/double_clicks
import ./views/notices { ExampleNotice, SavingProblems }
import ./views/record { Record }
import ./views/share { Share }
import ./views/study_menu { StudyDialogs, StudyMenu }
import ./views/word { WordScreen }

// A field team is often far from a network, so the page opens without one after the first visit.
const config = site.Config { base: "./", offline: site.Offline { files: ["icon.svg"] } }

type Shortcut = undo | redo

const commands = [
  shortcuts.Command { id: Shortcut.undo, label: "Undo", keys: "mod+z" },
  shortcuts.Command { id: Shortcut.redo, label: "Redo", keys: "mod+shift+z" },
]

view Page() {
  var listener = shortcuts.Listener()

  fn press(event: KeyEvent) {
    match @listener.press(event, commands) else return {
      :undo => history.go_back()
      :redo => history.go_forward()
    }
  }

  <div
    class="shell"
    on.keydown={press(event)}
    on.pointerup={double_clicks.release_off_chart(event)}
    on.mount={double_clicks.drop_second_clicks()}
  >
    <header>
      <a class="brand" href="?screen=atlas"><span class="logo"></span>"Color Word Territories"</a>
      <nav>
        <a href="?screen=atlas" aria-current={current(:atlas)}><Icon name={icons.map}/>"Atlas"</a>
        <a href="?screen=word" aria-current={current(:word)}><Icon name={icons.blend}/>"Words"</a>
        <a href={address.record_link(none, none)} aria-current={current(:record)}>
          <Icon name={icons.lasso}/>"Record"
        </a>
        <a href="?screen=share" aria-current={current(:share)}>
          <Icon name={icons.printer}/>"Share"
        </a>
      </nav>
      <StudyButtons/>
    </header>
    <main class="flow">
      <SavingProblems/>
      if address.screen is :atlas | :record { <ExampleNotice/> }
      match address.screen {
        :atlas => <Atlas/>
        :word => <WordScreen/>
        // The key drops a stroke or a word's dialog if another tab opens a different study.
        :record => <Record key={notebook.survey.title}/>
        :share => <Share/>
      }
    </main>
    <StudyDialogs/>
    <dialog.ConfirmDialog/>
    <toasts.ToastList/>
    <tooltips.Tooltips/>
  </div>
}

fn current(screen: Screen) -> Literal? {
  if address.screen == screen { "page" } else { none }
}

view StudyButtons() {
  <div class="row study-buttons">
    <button
      class="ghost icon"
      aria-label="Undo"
      data-tip="Undo"
      disabled={not history.can_undo}
      on.click={history.go_back()}
    >
      <Icon name={icons.undo_2}/>
    </button>
    <button
      class="ghost icon"
      aria-label="Redo"
      data-tip="Redo"
      disabled={not history.can_redo}
      on.click={history.go_forward()}
    >
      <Icon name={icons.redo_2}/>
    </button>
    <StudyMenu/>
  </div>
}
