import widgets/tooltips
import ./views/chart { Chart, Legend }
import ./views/overview { Overview }
import ./views/singers { Singers }
import ./views/stepper { Stepper }
import ./views/verdict { Verdict }

view Page() {
  <div class="app">
    <header class="masthead">
      <img src="/icon.svg" alt="" width="34" height="34"/>
      <h1>"A Key Everyone Can Sing"</h1>
    </header>
    <main>
      <div class="picture">
        <Verdict/>
        <section class="panel" aria-label="The parts on a keyboard">
          <Stepper/>
          <Chart/>
          <Legend/>
        </section>
        <Overview/>
      </div>
      <section class="panel inputs" aria-label="The singers and the music"><Singers/></section>
    </main>
    <tooltips.Tooltips/>
  </div>
}
