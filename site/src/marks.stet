// The drill's marks, which are rings on a line. A ball rolls along it, and meets each on its beat.
import icons { Icon }
import ./booth
import ./drill { Drill, Verdict }
import ./practice
import ./pulse { beats_per_bar }
import ./words

// The latest beat to have fallen.
live beat = booth.timing.next_beat(booth.deck.time() + 1) - 1

// How far the ball is across a mark's stretch of the line, as a percentage, if it's there. That
// stretch is a beat to each side of the mark.
fn ball_at(mark: Int) -> F64? {
  number = drill.beat_of(mark)
  (from, to) = (booth.timing.time_of(number - 1), booth.timing.time_of(number + 1))
  if not practice.is_running or not (from <= booth.deck.time() < to) { return none }
  (100.0 * F64(booth.deck.time() - from) / F64(to - from)).round_to(1)
}

pub view Marks() {
  <section id="drill" class="drill" class.unused={not practice.has_drilled} aria-label="Drill">
    <div class="progress" role="status">
      match practice.latest {
        none => <small>"“Drill it” counts you in, and times your scratch on eight marks."</small>
        some(shown) => <Progress shown={shown}/>
      }
    </div>
    <ol class="marks" aria-label="Marks">
      for mark in 0..drill.marks { <Mark mark={mark}/> }
    </ol>
    if practice.is_running {
      <button class="small" on.click={practice.abandon()}>"Stop"</button>
    }
  </section>
}

view Progress(shown: Drill) {
  <small>"{words.title(shown.scratch)} at {shown.timing.tempo}"</small>
  if shown.is_finished() {
    <p class="result">
      <b>{words.score(shown.hits())}</b>
      if shown.average_off() is some(off) { " " <span>"{words.off(off)} on average"</span> }
    </p>
  } else if @beat < beats_per_bar {
    <p class="count-in" aria-live="off">
      <b>"Ready"</b>
      for count in 0..beats_per_bar { " " <span class.now={count == @beat}>{count + 1}</span> }
    </p>
  } else {
    <p><b>"Play on each ring"</b></p>
  }
}

view Mark(mark: Int) {
  live verdict = if practice.latest is some(shown) { shown.verdicts[mark] } else { none }
  live is_next = practice.is_running
    and @beat < drill.beat_of(mark)
    and (mark == 0 or @beat >= drill.beat_of(mark - 1))

  <li class.next={@is_next}>
    if ball_at(mark) is some(left) { <span class="ball" style.left="{left}%"></span> }
    if @verdict is some(given) {
      <Sign verdict={given}/>
      (word, detail) = words.verdict(given)
      <b>{word}</b>
      " "
      <small>{detail}</small>
    } else {
      <span class="sign">{mark + 1}</span>
    }
  </li>
}

view Sign(verdict: Verdict) {
  match verdict {
    :hit(_) => <span class="sign good"><Icon name={icons.check}/></span>
    :early(_) => <span class="sign near"><Icon name={icons.arrow_left}/></span>
    :late(_) => <span class="sign near"><Icon name={icons.arrow_right}/></span>
    :wrong(_) => <span class="sign bad"><Icon name={icons.x}/></span>
    :missed => <span class="sign gone"><Icon name={icons.minus}/></span>
  }
}
