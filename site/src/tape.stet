// What the deck has done in the last few seconds, which is what the chart draws.
import ./deck { Attempt, Outcome }
import ./scratches { Scratch }
import ./strokes { Reading, Stroke }

pub const span_ms = 4500

pub type Tape {
  pub readonly readings: List<Reading> = [],
  pub readonly strokes: List<Stroke> = [],
  pub readonly attempts: List<Attempt> = [],
  // The number of the oldest reading. The deck has reading 0 before it takes any input.
  first_number: Int = 1,
}

pub fn Tape.new() -> Tape { Tape {} }

pub fn Tape.end_time(self) -> Int { @readings.last()?.time else 0 }
pub fn Tape.start_time(self) -> Int { @end_time() - span_ms }

pub fn Tape.add(edit self, outcome: Outcome) {
  @readings.push(outcome.reading)
  if outcome.finished is some(stroke) { @strokes.push(stroke) }
  if outcome.attempt is some(attempt) { @attempts.push(attempt) }

  // One reading from before the start is kept, so that the curve reaches the chart's edge.
  start = @start_time()
  forgotten = @readings.find_last_where(reading => reading.time <= start) else 0
  @readings.remove_range(0, forgotten)
  @first_number += forgotten
  @strokes.retain(stroke => stroke.end.time > start)
  @attempts.retain(attempt => attempt.back.end.time > start)
}

// The readings from the start of one stroke to the end of another, but for any that are forgotten.
pub fn Tape.readings_over(self, from: Stroke, to: Stroke) -> [Reading] {
  @readings[max(0, from.first - @first_number)..max(0, to.last + 1 - @first_number)]
}

// The readings at which these strokes were cut, but for any that are forgotten.
pub fn Tape.cuts_of(self, strokes: [Stroke]) -> List<Reading> {
  strokes.flat_map(stroke => stroke.cuts_among(@readings_over(stroke, stroke)))
}

// A name on the chart, which covers one scratch, or several of a kind in an unbroken row.
pub data Label { scratch: Scratch, count: Int, start_time: Int, last: Stroke }

pub fn Tape.labels(self) -> List<Label> {
  var labels = List<Label>()
  for attempt in @attempts {
    scratch = attempt.scratch else continue
    if edit labels.last() is some(label)
        and label.scratch == scratch
        and label.last.last == attempt.out.first {
      label.count += 1
      label.last = attempt.back
    } else {
      labels.push(Label {
        scratch,
        count: 1,
        start_time: attempt.out.start.time,
        last: attempt.back,
      })
    }
  }

  labels
}
