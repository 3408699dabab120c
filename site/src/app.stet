import ./turntable { Turntable }

view Page() {
  <main class="booth dark">
    <header>
      <h1>"Scratch the " <em>"Duck"</em> " Record"</h1>
    </header>
    <section class="plinth" aria-label="Deck">
      <Turntable/>
    </section>
  </main>
}
