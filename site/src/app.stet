import ./speaker
import ./turntable { Turntable }

view Page() {
  <main
    class="booth dark"
    on.pointerdown={if not event.touch { speaker.wake() }}
    on.pointerup={speaker.wake()}
    on.keydown={speaker.wake()}
  >
    <header>
      <h1>"Scratch the " <em>"Duck"</em> " Record"</h1>
    </header>
    if speaker.has_failed {
      <p class="alert warning" role="alert">
        "The sound couldn't start. It needs a recent browser, and an address that begins with https."
      </p>
    }
    <section class="plinth" aria-label="Deck">
      <Turntable/>
    </section>
  </main>
}
