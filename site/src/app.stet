import ./views/verdict { Verdict }

view Page() {
  <div class="app">
    <header class="masthead">
      <img src="/icon.svg" alt="" width="34" height="34"/>
      <h1>"A Key Everyone Can Sing"</h1>
    </header>
    <main>
      <Verdict/>
    </main>
  </div>
}
