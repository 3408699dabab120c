// The book of scratches, and the lesson that's open in it.
import ./booth
import ./chart
import ./curve
import ./drill
import ./metronome { Metronome }
import ./practice
import ./scorecard
import ./scratches { Condition, Scratch }
import ./sketch { Sketch }
import ./strokes { Stroke }
import ./words

// From the easiest to the hardest.
const syllabus: List<Scratch> = [
  :baby, :scribble, :tear, :clover, :drop, :stab, :chirp, :flare, :orbit, :transformer,
  :double_orbit, :crab,
]

var lesson = Scratch.baby

fn pick(scratch: Scratch, stamp: F64) {
  @lesson = scratch
  practice.clear()
  demonstrate(stamp)
}

fn demonstrate(stamp: F64) { booth.start_duck([@lesson], stamp) }

fn start_drill(stamp: F64) {
  practice.start(@lesson, stamp)

  // If there isn't room for all of these, the later ones win.
  for id in ["chart", "deck", "drill"] { Window.scroll_into_view(id) }
}

pub view Book() {
  <section class="book" aria-label="The book of scratches">
    <p>
      <b>"You've landed {scorecard.kinds_landed} of {syllabus.size}."</b>
      " Pick a scratch, and the duck will show you how."
    </p>
    for scratch in syllabus {
      <button
        class="tile plain"
        aria-pressed={scratch == @lesson}
        aria-label={words.title(scratch)}
        on.click={pick(scratch, event.time_stamp)}
      >
        <Picture drawing={sketch.of_scratch(scratch)}/>
        <b>{words.title(scratch)}</b>
        landed = scorecard.times_landed(scratch)
        <small class.landed={landed > 0}>
          if landed > 0 { "✓ {landed.with_commas()}" } else { "not yet" }
        </small>
        if practice.kept.fastest_perfect(scratch) is some(tempo) {
          <small class="fastest">"{words.score(drill.marks)} at {tempo}"</small>
        }
      </button>
    }
  </section>
}

pub view Picture(drawing: Sketch) {
  <svg
    class="picture"
    viewBox="0 {curve.height - drawing.height} {drawing.width} {drawing.height}"
    preserveAspectRatio="none"
    aria-hidden="true"
  >
    <chart.Line drawn={drawing.drawn}/>
  </svg>
}

pub view Lesson() {
  live attempt = scorecard.shown_in(@lesson)

  <div class="lesson">
    <header>
      <h2>{words.title(@lesson)}</h2>
      <button class="small" on.click={demonstrate(event.time_stamp)}>"Show me"</button>
      <button class="small" on.click={start_drill(event.time_stamp)}>"Drill it"</button>
    </header>
    <div class="practice"><Metronome/><Best/></div>
    <p>
      {words.advice(@lesson)}
      if @lesson.takes_a_late_close() { " {words.late_close}" }
    </p>
    <Checklist
      label={words.motion(@lesson.mover(), :forward)}
      conditions={@lesson.going_out()}
      stroke={@attempt?.out}
    />
    <Checklist label="Pull" conditions={@lesson.coming_back()} stroke={@attempt?.back}/>
  </div>
}

view Best() {
  live tempo = booth.timing.tempo

  <span class="best">
    match practice.kept.at(@lesson, @tempo) {
      none => "No best yet at {@tempo}"
      some(hits) => {
        "Best at {@tempo}: "
        <b>{words.score(hits)}</b>
      }
    }
  </span>
}

// What a stroke has to do, ticked off against the last one that was tried.
view Checklist(label: Str, conditions: List<Condition>, stroke: Stroke?) {
  <div class="checklist">
    <b>{label}</b>
    <ul aria-label={label}>
      for i, condition in conditions key i {
        match stroke {
          none => <li>{words.demand(condition)}</li>
          some(tried) if condition.holds(tried) => <li class="met">
            "✓ {words.demand(condition)}"
          </li>
          some(tried) => <li class="missed">
            "✗ {words.demand(condition)} ({words.shortfall(condition, tried)})"
          </li>
        }
      }
    </ul>
  </div>
}
