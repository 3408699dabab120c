// A cue in hand changes nothing about what the hand is credited with.
import ./deck { Deck, Input }
import ./drill { at, babies, drilled, moving, ragged }
import ./groove { Angle, degree }
import ./routines { Move }
import ./scratches { Scratch }
import ./sketch { Sketch }
import ./strokes { Reading, Stroke }
import ./tape { Tape }

// When an attempt was handed over, and all that's known of it but where on the record it was.
data Credit { time: Int, scratch: Scratch?, out: Stroke, back: Stroke, picture: Sketch }

fn anywhere(stroke: Stroke) -> Stroke {
  Stroke {
    ..stroke,
    start: Reading { ..stroke.start, position: 0 },
    end: Reading { ..stroke.end, position: 0 },
    headway: Reading { ..stroke.headway, position: 0 },
  }
}

fn credits(moves: [Move]) -> List<Credit> {
  var player = Deck(), recording = Tape(), found = List<Credit>()
  for move in moves.sorted_by(it => it.time) {
    outcome = player.take_input(move.time, move.input)
    recording.add(outcome)
    attempt = outcome.attempt else continue
    found.push(Credit {
      time: outcome.reading.time,
      scratch: attempt.scratch,
      out: anywhere(attempt.out),
      back: anywhere(attempt.back),
      picture: sketch.of_attempt(recording, attempt),
    })
  }

  found
}

fn names(moves: List<Move>) -> List<Scratch?> {
  frames = List.filled_by(200, i => Move { time: 10 * i, input: :wait })
  credits(moves + frames).map(it => it.scratch)
}

const held = at(0, :grab(0))
const cue = Input.cue(180 * degree)

test "a baby is a baby wherever the cue comes, even if it's all played during spins" {
  time = each(0..100) * 10
  expect names(held + babies([300]) + at(time, cue)) == [Scratch.baby]
  cues = List.filled_by(20, i => Move { time: time + 50 * i, input: :cue(i % 2 * 180 * degree) })
  expect names(held + babies([300]) + cues) == [Scratch.baby]
}

test "a late close still stands for a stab's cut after a cue" {
  push = moving(50, [15, 30, 45, 60]) + at(250, cue)
  expect names(held + push + at(400, :fader(false)) + moving(450, [30, 0])) == [Scratch.stab]
}

test "a cue between the catch and the pull leaves a drop a drop" {
  run = at(0, :motor(true)) + at(300, :fader(false)) + at(350, :grab(0))
  expect names(run + at(400, cue) + moving(700, [-15, -30])) == [Scratch.drop]
}

test "the spin is never a stroke of a scratch" {
  expect names(held + moving(50, [30, 60]) + at(150, :cue(0))).is_empty()
  expect names(held + at(50, :cue(60 * degree)) + moving(350, [-30, -60])).is_empty()
}

test "letting go during the spin doesn't lose the scratch before it" {
  expect names(held + babies([50]) + at(410, cue) + at(410, :let_go)) == [Scratch.baby]
}

test "cues all through a ragged drill change no verdict" {
  gap = each(70, 230, 610)
  cues = List.filled_by(12_000 / gap, i => Move { time: gap * i, input: :cue(i % 4 * 90 * degree) })
  expect drilled(ragged + cues).verdicts == drilled(ragged).verdicts
}

type Gesture = move(degrees: i8) | flip | rest | cue(Angle) | throw_and_catch(ms: u8) | motor

// Each gesture follows a wait. Without cues, a frame takes the reading that a cue would have.
fn moves_of(gestures: [(Gesture, u8)], has_cues: Bool) -> List<Move> {
  var moves = held, time = 0, hand = 0, is_open = true, is_on = false, lands_by = 0
  for (gesture, ms) in gestures {
    time += ms / 2
    match gesture {
      :move(degrees) => {
        hand = groove.angle_of(hand + Int(degrees) * degree)
        moves += at(time, :drag(hand))
      }
      :flip => {
        is_open = not is_open
        moves += at(time, :fader(is_open))
      }
      :rest => moves += at(time, :wait)
      :cue(angle) => {
        moves += at(time, if has_cues { :cue(angle) } else { :wait })
        lands_by = time + 300
      }
      // Letting go during the spin would make it an ordinary cue.
      :throw_and_catch(run_ms) => {
        time = max(time, lands_by)
        moves += at(time, :let_go) + at(time + run_ms, :grab(hand))
        time += run_ms
      }
      :motor => {
        is_on = not is_on
        moves += at(time, :motor(is_on))
      }
    }
  }

  moves + at(time + 600, :wait) + at(time + 610, :wait)
}

test "any playing has the same strokes, names, times and pictures with cues as without" (
  gestures: List<(Gesture, u8)>,
) {
  expect credits(moves_of(gestures, true)) == credits(moves_of(gestures, false))
}
