// The book of scratches, and the lesson that's open in it.
import ./booth
import ./chart
import ./curve
import ./scratches { Condition, Scratch }
import ./sketch { Sketch }
import ./words

// From the easiest to the hardest.
const syllabus: List<Scratch> = [
  :baby, :scribble, :tear, :clover, :drop, :stab, :chirp, :flare, :orbit, :transformer,
  :double_orbit, :crab,
]

var lesson = Scratch.baby

fn demonstrate(scratch: Scratch, stamp: F64) {
  @lesson = scratch
  booth.start_duck([scratch], stamp)
}

pub view Book() {
  <section class="book" aria-label="The book of scratches">
    for scratch in syllabus {
      <button
        class="tile plain"
        aria-pressed={scratch == @lesson}
        aria-label={words.title(scratch)}
        on.click={demonstrate(scratch, event.time_stamp)}
      >
        <Picture drawing={sketch.of_scratch(scratch)}/>
        <b>{words.title(scratch)}</b>
      </button>
    }
  </section>
}

pub view Picture(drawing: Sketch) {
  <svg
    class="picture"
    viewBox="0 {curve.height - drawing.height} {drawing.width} {drawing.height}"
    preserveAspectRatio="none"
    aria-hidden="true"
  >
    <chart.Line drawn={drawing.drawn}/>
  </svg>
}

pub view Lesson() {
  <div class="lesson">
    <header>
      <h2>{words.title(@lesson)}</h2>
      <button
        class="primary small"
        on.click={
          if booth.is_duck_playing {
            booth.stop_duck()
          } else {
            demonstrate(@lesson, event.time_stamp)
          }
        }
      >
        if booth.is_duck_playing { "Stop the duck" } else { "Show me" }
      </button>
    </header>
    <p>{words.advice(@lesson)}</p>
    <Checklist label={words.motion(@lesson.mover(), :forward)} conditions={@lesson.going_out()}/>
    <Checklist label="Pull" conditions={@lesson.coming_back()}/>
  </div>
}

view Checklist(label: Str, conditions: List<Condition>) {
  <div class="checklist">
    <b>{label}</b>
    <ul aria-label={label}>
      for i, condition in conditions key i { <li>{words.demand(condition)}</li> }
    </ul>
  </div>
}
