import ./deck { Input }
import ./groove { degree }
import ./helpers/moves { at, in_turn, outcomes_of, spaced, to }
import ./routines { Move }

fn dots(sketch: Sketch) -> Int { sketch.drawn.cuts.bytes.count(byte => byte == 'M') }

test "a sketch has a dot for each of its scratch's cuts" {
  (scratch, cuts) =
    each((Scratch.baby, 0), (Scratch.chirp, 1), (Scratch.double_orbit, 4), (Scratch.drop, 1))
  expect dots(of_scratch(scratch)) == cuts
}

// The hand lets go after these parts. Each attempt is sketched as it comes out.
fn sketched(parts: List<List<Move>>) -> List<(Attempt, Sketch)> {
  var recording = Tape()
  outcomes_of(in_turn(parts + [at(0, :let_go), at(0, :wait)])).filter_map(outcome => {
    recording.add(outcome)
    outcome.attempt.map(attempt => (attempt, of_attempt(recording, attempt)))
  })
}

type Step = go_on(u8) | turn_back(u8) | flip(u8)

test "a hand's try that fits on the chart is drawn from its start, with a dot for each cut" (
  steps: List<Step>,
) {
  var parts: List<List<Move>> = [at(0, :grab(0))]
  var hand = 0, stride = 10, is_open = true
  for step in steps {
    if step is :turn_back(_) { stride = -stride }
    match step {
      :go_on(ms) | :turn_back(ms) => {
        hand += stride
        parts.push(at(ms, to(hand)))
      }
      :flip(ms) => {
        is_open = not is_open
        parts.push(at(ms, :fader(is_open)))
      }
    }
  }

  for (attempt, sketch) in sketched(parts) {
    // The chart has moved on by one more step when the attempt comes out.
    if attempt.back.end.time + 255 - attempt.out.start.time > tape.span_ms { continue }
    expect dots(sketch) == attempt.out.cuts + attempt.back.cuts
    expect sketch.width >= attempt.back.last_gain.time - attempt.out.start.time
  }
}

test "only the last second of the motor's run is drawn" {
  running = at(0, :motor(true)) + spaced(100, List.filled(100, Input.wait), apart: 100)
  tries = sketched([running, at(0, :grab(90 * degree)), at(100, to(0))])
  expect tries.map(((_, sketch)) => sketch.width) == [1100]
}

test "a pull that outlasts the chart is drawn as far back as the chart goes" {
  pull = spaced(100, List.filled_by(60, i => to(148 - 2 * i)), apart: 100)
  tries = sketched([at(0, :grab(0)), at(100, to(150)), pull])
  expect tries.map(((_, sketch)) => sketch.width) == [tape.span_ms]
}

test "closing the fader on a run that has been caught is no stroke's cut, and has no dot" {
  caught = at(0, :motor(true)) + at(200, :wait) + at(200, :grab(90 * degree))
  tries = sketched([caught, at(50, :fader(false)), at(100, to(0))])
  expect tries.map(((attempt, sketch)) => (attempt.scratch, dots(sketch)))
    == [(some(Scratch.drop), 0)]
}
