import widgets/shortcuts
import widgets/toasts
import widgets/tooltips
import ./drafts
import ./session
import ./speaker { Speaker, WebAudio }
import ./views/chart { Chart }
import ./views/cue_sheet { CueSheet }
import ./views/handouts
import ./views/inputs { Inputs }
import ./views/masthead { Masthead, Welcome }
import ./views/overview { Overview }
import ./views/pieces { Pieces }
import ./views/ranked_keys { RankedKeys }
import ./views/service_sheet { ServiceSheet }
import ./views/stepper { Stepper }
import ./views/verdict { Verdict }

with Speaker = WebAudio {}

type Shortcut = undo | redo

const commands: List<shortcuts.Command<Shortcut>> = [
  shortcuts.Command { id: Shortcut.undo, label: "Undo", keys: "mod+z" },
  shortcuts.Command { id: Shortcut.redo, label: "Redo", keys: "mod+shift+z" },
]

var listener = shortcuts.Listener()

fn press(event: KeyEvent) {
  handouts.put_service_away()
  shortcut = @listener.press(event, commands) else return
  match shortcut {
    :undo => session.undo_change()
    :redo => session.redo_change()
  }
}

view Page() {
  <div
    class="app"
    on.keydown={press(event)}
    on.mousedown={
      handouts.put_service_away()
      drafts.begin_press()
    }
    on.mouseup={drafts.end_press()}
  >
    <Masthead/>
    <main>
      <div class="picture">
        // Nothing that comes and goes is above New piece, so a second press finds it where it was.
        <Pieces/>
        <Welcome/>
        <Verdict/>
        <section class="panel" aria-label="The parts on a keyboard">
          <Stepper/>
          <Chart/>
        </section>
        <Overview/>
      </div>
      <Inputs class="inputs"/>
      <div class="results">
        <RankedKeys/>
        <CueSheet/>
      </div>
    </main>
    <ServiceSheet/>
    <toasts.ToastList/>
    <tooltips.Tooltips/>
  </div>
}
