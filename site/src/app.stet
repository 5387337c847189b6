import widgets/toasts
import widgets/tooltips
import ./speaker { Speaker, WebAudio }
import ./views/chart { Chart }
import ./views/cue_sheet { CueSheet }
import ./views/inputs { Inputs }
import ./views/masthead { Masthead }
import ./views/overview { Overview }
import ./views/ranked_keys { RankedKeys }
import ./views/stepper { Stepper }
import ./views/verdict { Verdict }

with Speaker = WebAudio {}

view Page() {
  <div class="app">
    <Masthead/>
    <main>
      <div class="picture">
        <Verdict/>
        <section class="panel" aria-label="The parts on a keyboard">
          <Stepper/>
          <Chart/>
        </section>
        <Overview/>
      </div>
      <Inputs class="inputs"/>
      <div class="results">
        <RankedKeys/>
        <CueSheet/>
      </div>
    </main>
    <toasts.ToastList/>
    <tooltips.Tooltips/>
  </div>
}
