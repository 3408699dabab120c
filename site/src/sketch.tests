import ./deck { Deck, Input }
import ./groove { degree }

fn dots(sketch: Sketch) -> Int { sketch.drawn.cuts.bytes.count(byte => byte == 'M') }

test "a sketch has a dot for each of its scratch's cuts" {
  (scratch, cuts) =
    each((Scratch.baby, 0), (Scratch.chirp, 1), (Scratch.double_orbit, 4), (Scratch.drop, 1))
  expect dots(of_scratch(scratch)) == cuts
}

// Plays each input some milliseconds after the last, and sketches each attempt as it comes out.
fn tries_from(inputs: [(Int, Input)]) -> List<(Attempt, Sketch)> {
  var player = Deck(), recording = Tape(), tries = List<(Attempt, Sketch)>()
  for (ms, input) in inputs {
    outcome = player.take_input(player.time() + ms, input)
    recording.add(outcome)
    if outcome.attempt is some(attempt) { tries.push((attempt, of_attempt(recording, attempt))) }
  }

  tries
}

type Step = go_on(u8) | turn_back(u8) | flip(u8)

test "a hand's try that fits on the chart is drawn from its start, with a dot for each cut" (
  steps: List<Step>,
) {
  var inputs: List<(Int, Input)> = [(0, :grab(0))]
  var hand = 0, stride = 10 * degree, is_open = true
  for step in steps {
    if step is :turn_back(_) { stride = -stride }
    match step {
      :go_on(ms) | :turn_back(ms) => {
        hand += stride
        inputs.push((ms, :drag(groove.angle_of(hand))))
      }
      :flip(ms) => {
        is_open = not is_open
        inputs.push((ms, :fader(is_open)))
      }
    }
  }

  inputs.extend([(0, :let_go), (0, :wait)])
  for (attempt, sketch) in tries_from(inputs) {
    // The chart has moved on by one more step when the attempt comes out.
    if attempt.back.end.time + 255 - attempt.out.start.time > tape.span_ms { continue }
    expect dots(sketch) == attempt.out.cuts + attempt.back.cuts
    expect sketch.width >= attempt.back.headway.time - attempt.out.start.time
  }
}

test "only the last second of the motor's run is drawn" {
  running: List<(Int, Input)> = [(0, :motor(true))]
  pull: List<(Int, Input)> = [(0, :grab(90 * degree)), (100, :drag(0)), (0, :let_go), (0, :wait)]
  tries = tries_from(running + List.filled(100, (100, Input.wait)) + pull)
  expect tries.map(((_, sketch)) => sketch.width) == [1100]
}

test "a pull that outlasts the chart is drawn as far back as the chart goes" {
  push: List<(Int, Input)> = [(0, :grab(0)), (100, :drag(150 * degree))]
  pull = List.filled_by(60, i => (100, Input.drag((148 - 2 * i) * degree)))
  tries = tries_from(push + pull + [(0, :let_go), (0, :wait)])
  expect tries.map(((_, sketch)) => sketch.width) == [tape.span_ms]
}

test "closing the fader on a run that has been caught is no stroke's cut, and has no dot" {
  running: List<(Int, Input)> = [(0, :motor(true)), (200, :wait), (0, :grab(90 * degree))]
  pull: List<(Int, Input)> = [(50, :fader(false)), (100, :drag(0)), (0, :let_go), (0, :wait)]
  tries = tries_from(running + pull)
  expect tries.map(((attempt, sketch)) => (attempt.scratch, dots(sketch)))
    == [(some(Scratch.drop), 0)]
}
