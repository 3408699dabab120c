// A small picture of one scratch, cut from the tape.
import ./curve { Curve }
import ./deck { Attempt }
import ./routines
import ./scratches { Scratch }
import ./strokes { Reading, Stroke }
import ./tape { Tape }

// The motor may have run for minutes before a drop, so only the end of a long run is shown.
const longest_lead_ms = 1000

pub data Sketch { drawn: Curve, width: Int, height: Int }

pub fn of_attempt(recording: Tape, attempt: Attempt) -> Sketch {
  of_strokes(recording, attempt.out, attempt.back)
}

// The scratch as the duck plays it. One scribble looks just like a baby, so that shows four.
pub fn of_scratch(scratch: Scratch) -> Sketch {
  recording = routines.rehearse([scratch])
  last = recording.attempts[if scratch == :scribble { 3 } else { 0 }]
  of_strokes(recording, recording.attempts[0].out, last.back)
}

fn of_strokes(recording: Tape, out: Stroke, back: Stroke) -> Sketch {
  readings = recording.readings_over(out, back)
  var start = max(out.start.time, recording.start_time())
  if out.mover == :deck { start = max(start, out.end.time - longest_lead_ms) }

  // This leaves out any long wait at the end of the pull, once its cuts are over.
  var end = min(back.end.time, back.headway.time + 40)
  for i in 1..readings.size {
    if readings[i - 1].is_open and not readings[i].is_open { end = max(end, readings[i].time) }
  }

  draw(readings.filter(reading => start <= reading.time <= end), start, end)
}

fn draw(readings: [Reading], start: Int, end: Int) -> Sketch {
  lowest = readings.map(reading => reading.position).min() else 0
  highest = readings.map(reading => reading.position).max() else 0
  Sketch {
    drawn: curve.through(
      readings.map(reading => Reading { ..reading, position: reading.position - lowest }),
      start,
    ),
    width: max(1, end - start),
    height: (curve.height - curve.y_of(highest - lowest)).clamp(1, curve.height),
  }
}
