import widgets/tooltips
import ./views/chart { Chart, Legend }
import ./views/inputs { Inputs }
import ./views/overview { Overview }
import ./views/stepper { Stepper }
import ./views/verdict { Verdict }

view Page() {
  <div class="app">
    <header class="masthead">
      <img src="/icon.svg" alt="" width="34" height="34"/>
      <h1>"A Key Everyone Can Sing"</h1>
    </header>
    <main>
      <div class="picture">
        <Verdict/>
        <section class="panel" aria-label="The parts on a keyboard">
          <Stepper/>
          <Chart/>
          <Legend/>
        </section>
        <Overview/>
      </div>
      <Inputs class="inputs"/>
    </main>
    <tooltips.Tooltips/>
  </div>
}
