// A small picture of one scratch, cut from the tape.
import ./curve { Curve }
import ./deck { Attempt }
import ./routines
import ./scratches { Scratch }
import ./strokes { Reading, Stroke }
import ./tape { Tape }

// The motor may have run for minutes before a drop, so only the end of a long run is shown.
const longest_lead_ms = 1000

pub data Sketch { drawn: Curve, width: Int, height: Int }

pub fn of_attempt(recording: Tape, attempt: Attempt) -> Sketch {
  of_strokes(recording, [attempt.out, attempt.back])
}

// The scratch as the duck plays it. One scribble looks just like a baby, so that shows four.
pub fn of_scratch(scratch: Scratch) -> Sketch {
  recording = routines.rehearse([scratch])
  attempts = recording.attempts[..if scratch == :scribble { 4 } else { 1 }]
  of_strokes(recording, attempts.flat_map(attempt => [attempt.out, attempt.back]))
}

fn of_strokes(recording: Tape, shown: [Stroke]) -> Sketch {
  (out, back) = (shown[0], shown[shown.size - 1])
  readings = recording.readings_over(out, back)
  var start = max(out.start.time, recording.start_time())
  if out.mover == :deck { start = max(start, out.end.time - longest_lead_ms) }

  // This leaves out any long wait at the end of the pull, once the fader has last closed.
  var end = min(back.end.time, back.last_gain.time + 40)
  for i in 1..readings.size {
    if strokes.is_closure(readings[i - 1], readings[i]) { end = max(end, readings[i].time) }
  }

  cuts = recording.cuts_of(shown).filter(cut => cut.time >= start)
  draw(readings.filter(reading => start <= reading.time <= end), cuts, start, end)
}

fn draw(readings: [Reading], cuts: [Reading], start: Int, end: Int) -> Sketch {
  lowest = readings.map(reading => reading.position).min() else 0
  highest = readings.map(reading => reading.position).max() else 0
  Sketch {
    drawn: curve.through(lowered(readings, lowest), lowered(cuts, lowest), start),
    width: max(1, end - start),
    height: (curve.height - curve.y_of(highest - lowest)).clamp(1, curve.height),
  }
}

fn lowered(readings: [Reading], distance: Int) -> List<Reading> {
  readings.map(reading => Reading { ..reading, position: reading.position - distance })
}
