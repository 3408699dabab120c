import browser
import storage
import ./arrows
import ./book { Book, Lesson }
import ./booth
import ./chart { Chart }
import ./crate { Crate }
import ./duck { Duck }
import ./fader { Fader }
import ./keyboard
import ./marks { Marks }
import ./metronome
import ./practice
import ./replay { Replay }
import ./scorecard
import ./speaker
import ./turntable { Turntable }

// Only `credit` saves the tally, and it's never given an attempt in which the duck made a step. The
// other two that may save have claims that keep them from the tally's slot.
claim never uses Storage.set except [scorecard.credit, metronome.remember, practice.keep_best]

// Nor can they reach it by a slot of their own, since saved/ fixes the keys of these three.
claim never uses storage.slot except [scorecard.tally, metronome.saved, practice.saved]

// This doesn't cover `set_if_unchanged`, which slots save by. So tally.tests watches the key too.
claim before Storage.set(_, key, _) { key != "tally" }

// A key or a button that's let go in another window is never reported.
task let_go_on_leaving {
  loop {
    await Window.wait_for(["blur", "visibilitychange"])
    now = window.performance.now()
    practice.abandon()
    booth.free_the_record(now)
    fader.lift_all(now)
    arrows.lift_all()
  }
}

// A browser allows sound only once it has seen a press, and a finger's counts only when it lifts.
view Page() {
  <main
    class="booth dark"
    on.pointerdown={if not event.touch { speaker.wake() }}
    on.pointerup={speaker.wake()}
    on.keydown={keyboard.press(event)}
    on.keyup={keyboard.lift(event)}
  >
    <header>
      <h1>"Scratch the " <em>"Duck"</em> " Record"</h1>
      <div class="controls"><Crate/></div>
    </header>
    if speaker.has_failed {
      <p class="alert warning" role="alert">
        "The sound couldn't start. It needs a recent browser, and an address that begins with https."
      </p>
    }
    <Marks/>
    <section id="deck" class="plinth" aria-label="Deck">
      <Turntable/>
      <Fader/>
    </section>
    <div class="readout">
      <Chart/>
      <section class="coach" aria-label="Lesson"><Duck/><Lesson/></section>
    </div>
    <Book/>
    <Replay/>
    <Keys/>
  </main>
}

view Keys() {
  <footer class="with-mouse">
    <span><kbd>"Space"</kbd> " " <kbd>"X"</kbd> " " <kbd>"C"</kbd> " hold the fader"</span>
    <span><kbd>"←"</kbd> " " <kbd>"→"</kbd> " pull and push the record"</span>
    <span><kbd>"1"</kbd> " to " <kbd>"4"</kbd> " cue a sound"</span>
    <span><kbd>"Esc"</kbd> " stops a drill"</span>
    <span><kbd>"Enter"</kbd> " presses a button"</span>
  </footer>
}
