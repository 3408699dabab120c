// What the deck has done in the last few seconds, which is what the chart draws.
import ./deck { Attempt, Outcome }
import ./strokes { Reading, Stroke }

pub const span_ms = 4500

pub type Tape {
  pub readonly readings: List<Reading> = [],
  pub readonly strokes: List<Stroke> = [],
  pub readonly attempts: List<Attempt> = [],
}

pub fn Tape.new() -> Tape { Tape {} }

pub fn Tape.end_time(self) -> Int { @readings.last()?.time else 0 }
pub fn Tape.start_time(self) -> Int { @end_time() - span_ms }

pub fn Tape.add(edit self, outcome: Outcome) {
  @readings.push(outcome.reading)
  if outcome.finished is some(stroke) { @strokes.push(stroke) }
  if outcome.attempt is some(attempt) { @attempts.push(attempt) }

  // One reading from before the start is kept, so that the curve reaches the chart's edge.
  start = @start_time()
  @readings.remove_range(0, @readings.find_last_where(reading => reading.time <= start) else 0)
  @strokes.retain(stroke => stroke.end.time > start)
  @attempts.retain(attempt => attempt.back.end.time > start)
}

test "the tape forgets what has scrolled off the chart" {
  var tape = Tape(), player = deck.Deck()
  tape.add(player.take_input(0, :grab(0)))
  for step in 1..=100 {
    tape.add(player.take_input(step * 200, :drag(step % 2 * 9000)))
  }

  expect tape.readings.size == 24 and tape.readings[0].time == 15_400
  expect tape.strokes.size == 22 and tape.attempts.size == 11
}
