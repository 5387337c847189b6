// The page's name, with Undo and the ways to start again.
import icons { Icon }
import widgets/menus
import widgets/toasts
import ./inputs
import ../rules/example { example_service }
import ../rules/service { Service }
import ../rules/voices { fresh_service }
import ../session
import ../store

pub view Masthead() {
  <header>
    <img src="/icon.svg" alt="" width="34" height="34"/>
    <h1>"A Key Everyone Can Sing"</h1>
    <button
      class="ghost icon"
      aria-label="Undo"
      data-tip="Undo"
      disabled={not session.can_undo}
      on.click={session.undo_change()}
    >
      <Icon name={icons.undo_2}/>
    </button>
    <button
      class="ghost icon"
      aria-label="Redo"
      data-tip="Redo"
      disabled={not session.can_redo}
      on.click={session.redo_change()}
    >
      <Icon name={icons.redo_2}/>
    </button>
    <menus.Menu aria-label="Start over">
      view label() {
        <Icon name={icons.file_plus}/> <span class="wide-only">"Start over"</span>
      }
      <p id="what-goes" class="hint">"This clears every piece, and the singers too."</p>
      <menus.MenuItem aria-describedby="what-goes" on.click={start_afresh()}>
        "With my own choir"
      </menus.MenuItem>
      <menus.MenuItem aria-describedby="what-goes" on.click={_ = start_over(example_service)}>
        "With the example"
      </menus.MenuItem>
      if store.kept_copy is not none {
        <p id="what-is-kept" class="hint">"Only the last work cleared is kept."</p>
        <menus.MenuItem aria-describedby="what-is-kept" on.click={bring_back()}>
          "Bring back what I had"
        </menus.MenuItem>
      }
    </menus.Menu>
  </header>
}

pub view Welcome() {
  if store.is_unreadable {
    <p class="alert warning" role="alert">
      "What was saved here couldn’t be read, so this is the example."
    </p>
  }
  if store.service == example_service {
    <p class="welcome">
      "This is an example, with the best tenor away. Tick Tomás to bring him back, or "
      <button class="link" on.click={start_afresh()}>"enter your own choir"</button>
      "."
    </p>
  }
}

fn start_afresh() {
  if start_over(fresh_service()) { inputs.show_music() }
}

fn start_over(replacement: Service) -> Bool {
  if not session.start_over(replacement) { return false }
  toasts.show(
    if store.kept_copy is none {
      "Started over."
    } else {
      "Started over. The Start over menu can bring back the last work that was cleared."
    }
  )

  true
}

fn bring_back() {
  if session.bring_back() { toasts.show("Brought back what you had.") }
}
