// A small picture of one scratch, cut from the tape.
import ./curve { Curve }
import ./deck { Attempt }
import ./routines
import ./scratches { Scratch }
import ./strokes { Reading }
import ./tape { Tape }

// The motor may have run for minutes before a drop, so only the end of a long stroke is shown.
const longest_lead_ms = 1000

pub data Sketch { drawn: Curve, width: Int, height: Int }

pub fn of_attempt(recording: Tape, attempt: Attempt) -> Sketch {
  start = max(attempt.out.start.time, attempt.out.end.time - longest_lead_ms)
  between(recording, start, end_of(attempt))
}

// The scratch as the duck plays it. One scribble looks just like a baby, so that shows four.
pub fn of_scratch(scratch: Scratch) -> Sketch {
  recording = routines.rehearse([scratch])
  last = recording.attempts[if scratch == :scribble { 3 } else { 0 }]
  between(recording, recording.attempts[0].out.start.time, end_of(last))
}

// This leaves out any long wait at the end of the pull.
fn end_of(attempt: Attempt) -> Int { min(attempt.back.end.time, attempt.back.headway.time + 40) }

fn between(recording: Tape, start: Int, end: Int) -> Sketch {
  readings = recording.readings.filter(reading => start <= reading.time <= end)
  lowest = readings.map(reading => reading.position).min() else 0
  highest = readings.map(reading => reading.position).max() else 0
  Sketch {
    drawn: curve.through(
      readings.map(reading => Reading { ..reading, position: reading.position - lowest }),
      start,
    ),
    width: max(1, end - start),
    height: (curve.height - curve.y_of(highest - lowest)).clamp(1, curve.height),
  }
}
