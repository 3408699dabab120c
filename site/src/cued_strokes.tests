// What a cue in hand does to the strokes, and to their names.
import ./deck { Input }
import ./groove { Angle, degree }
import ./helpers/drills { drilled, ragged }
import ./helpers/gestures { Gesture, moves_of }
import ./helpers/moves { at, attempts_in, babies, end_of, frames, moving, names_in }
import ./routines { Move }

// The record is held from the start. As on the page, there are frames, so a cue that has landed
// gets a reading before the next move.
fn in_hand(made: List<Move>, until: Int = 2000) -> List<Move> {
  at(0, :grab(0)) + frames(until) + made
}

fn names(made: List<Move>) -> List<Text> { names_in(in_hand(made)) }

const cue = Input.cue(180 * degree)

// The push is from 300 to 450, and the pull from 500 to 650. Half a turn takes a cue 196 ms.
test "a baby is a baby unless a cue takes the end of its push or the start of its pull" {
  time = each(0..100) * 10
  expect names(babies([300]) + at(time, cue)) == if 260 <= time < 500 { [] } else { ["baby"] }
}

test "a baby that's all played during spins is nothing" {
  cues = List.filled_by(20, i => Move { time: 50 * i, input: :cue((i + 1) % 2 * 180 * degree) })
  expect names(babies([300]) + cues).is_empty()
}

test "a closure during the spin isn't a cut of the pull that the cue ended" {
  tap = at(670, :fader(false)) + at(690, :fader(true))
  expect names(babies([300]) + tap) == ["no name"]
  expect names(babies([300]) + at(660, cue) + tap) == ["baby"]
}

test "a cue between the push and the pull leaves no stab" {
  stab = moving(50, [15, 30, 45, 60]) + at(400, :fader(false)) + moving(450, [30, 0])
  expect names(stab) == ["stab"] and names(stab + at(250, cue)).is_empty()
}

test "a cue between the catch and the pull leaves no drop" {
  run = at(0, :let_go) + at(0, :motor(true)) + at(300, :fader(false)) + at(350, :grab(0))
  drop = run + moving(700, [-15, -30])
  expect names(drop) == ["drop"] and names(drop + at(400, cue)).is_empty()
}

test "the spin is never a stroke of a scratch" {
  expect names(moving(50, [30, 60]) + at(150, :cue(0))).is_empty()
  expect names(at(50, :cue(60 * degree)) + moving(350, [-30, -60])).is_empty()
}

test "letting go during the spin doesn't lose the scratch before it" {
  expect names(babies([50]) + at(410, cue) + at(410, :let_go)) == ["baby"]
}

test "a cue after each pull of a ragged drill changes no verdict" {
  after = each(200, 350, 600)
  pushes = [2330, 3670, 4729, 6071, 7500, 8701, 10_800]
  cues = List.filled_by(7, i => Move { time: pushes[i] + after, input: :cue(i % 4 * 90 * degree) })
  expect drilled(ragged + cues).verdicts == drilled(ragged).verdicts
}

test "after any playing, a cue leaves the tries that lifting the hand would, whatever it then does" (
  gestures: List<(Gesture, u8)>,
  angle: Angle,
  wiggles: List<(Angle, Bool)>,
) {
  // The hand has to be on the record at the end, or there would be nothing to lift.
  played = moves_of(gestures.filter(((gesture, _)) => gesture != :let_go))
  end = end_of(played)
  during = wiggles.flat_map(((hand, is_open)) => at(end, :drag(hand)) + at(end, :fader(is_open)))
  expect attempts_in(in_hand(played + at(end, :cue(angle)) + during, until: end + 1000))
    == attempts_in(in_hand(played + at(end, :let_go), until: end + 1000))
}
