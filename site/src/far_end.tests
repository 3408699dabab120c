// What the fader does in the wait at a stroke's far end, and what the scratch is then called.
import test_tabs { css, wait }
import ./deck { Deck, Input }
import ./groove { degree }
import ./hands { grab, names, open_still, sweep, tap_fader }

// An input, and how many milliseconds it comes after the one before it.
data Move { ms: Int, input: Input }

fn to(angles: [Int]) -> List<Move> {
  angles.map(degrees => Move { ms: 50, input: :drag(degrees * degree) })
}

fn close(after: Int = 0) -> List<Move> { [Move { ms: after, input: :fader(false) }] }
fn open(after: Int = 0) -> List<Move> { [Move { ms: after, input: :fader(true) }] }

fn taps(count: Int, after: Int) -> List<Move> {
  close(after: after) + open(after: 25) + (close(after: 25) + open(after: 25)).repeat(count - 1)
}

const push = to([15, 30, 45, 60])
const pull = to([45, 30, 15, 0])
const push_with_a_cut = to([15]) + close() + to([30]) + open() + to([45, 60])

// One hand makes these moves with the motor off, and then rests. This gives the name, and the cuts
// in the push and in the pull.
fn played(moves: List<Move>) -> (Text, Int, Int) {
  var player = Deck(), results = List<(Text, Int, Int)>()
  _ = player.take_input(0, :grab(0))
  for move in moves + List.filled(12, Move { ms: 50, input: :wait }) {
    if player.take_input(player.time() + move.ms, move.input).attempt is some(attempt) {
      results.push((attempt.scratch?.name else "no name", attempt.out.cuts, attempt.back.cuts))
    }
  }

  [only] = results else panic("there should be one attempt")
  only
}

test "closing the fader after a scratch doesn't change its name" {
  expect played(push + pull + close(after: 200)) == ("baby", 0, 0)
  expect played(push_with_a_cut + pull + close(after: 200)) == ("flare", 1, 0)
}

test "a closure is still a cut 100 ms after the last gain, and no later" {
  expect played(push + pull + close(after: 100)) == ("no name", 0, 1)
  expect played(push + pull + close(after: 101)) == ("baby", 0, 0)
}

test "taps with the record held at the far end aren't a crab" {
  expect played(push + taps(3, after: 150) + pull) == ("baby", 0, 0)
}

test "a tap during a stop in the middle is a cut" {
  expect played(to([15, 30]) + taps(1, after: 150) + to([45, 60]) + pull) == ("flare", 1, 0)
}

test "a late close stands for the cut in a stab or a chirp, whatever taps come before it" {
  late_close = each(close(after: 200), taps(2, after: 110) + close(after: 15))
  expect played(push + late_close + pull) == ("stab", 0, 0)
  expect played(push + late_close + to([45]) + open() + to([30, 15, 0])) == ("chirp", 0, 0)
}

test "a cut and a late close are one too many for a stab" {
  expect played(push_with_a_cut + close(after: 200) + pull) == ("no name", 1, 0)
}

test "a late close doesn't spoil a pull that's to have no cuts" {
  chirp = push + close() + to([45]) + open() + to([30, 15, 0])
  expect played(chirp + close(after: 200)) == ("chirp", 1, 0)
}

// A stroke through these four angles, which is let through from the first to the second, and then
// from the third on.
fn in_bursts(angles: [Int]) -> List<Move> {
  to(angles[..1])
    + open()
    + to(angles[1..2])
    + close()
    + to(angles[2..3])
    + open()
    + to(angles[3..])
}

test "a late close stands for one of a transformer's cuts, in each stroke" {
  most = close() + in_bursts([15, 30, 45, 60]) + close(after: 200) + in_bursts([45, 30, 15, 0])
  expect played(most + close(after: 200)) == ("transformer", 1, 1)
  expect played(most + taps(1, after: 200)) == ("no name", 1, 1)
}

test "a close is late only if the fader was open as the wait began" {
  (cut, closed_again) = (push + close(), close(after: 100) + pull)
  expect played(cut + open(after: 100) + closed_again) == ("no name", 1, 0)
  expect played(cut + open(after: 101) + closed_again) == ("stab", 1, 0)
}

// Before each of a stroke's four moves, and after the last, the fader either flips or doesn't.
data Fingering { flips: [Bool; 5], is_late: Bool, taps: TapCount }
type TapCount = Int where 0 <= it <= 4

// A stroke that waits 400 ms at its far end. Without its taps, the deck still has as many inputs.
fn fingered(angles: [Int], fingering: Fingering, has_taps: Bool, edit is_open: Bool) -> List<Move> {
  var moves = List<Move>()
  for i, flips in fingering.flips {
    is_open = is_open != flips
    moves.push(Move { ms: 0, input: :fader(is_open) })
    if i < angles.size { moves.extend(to([angles[i]])) }
  }

  moves.push(Move { ms: 100, input: :wait })
  for i in 0..4 {
    is_tapped = has_taps and i < fingering.taps
    moves.push(Move { ms: 1, input: :fader(is_open != is_tapped) })
    moves.push(Move { ms: 49, input: :fader(is_open) })
  }

  moves.push(Move { ms: 100, input: :fader(is_open and not fingering.is_late) })
  is_open = is_open and not fingering.is_late
  moves
}

fn both_fingered(out: Fingering, back: Fingering, has_taps: Bool) -> List<Move> {
  var is_open = true
  pushing = fingered([15, 30, 45, 60], out, has_taps, edit is_open)
  pushing + fingered([45, 30, 15, 0], back, has_taps, edit is_open)
}

test "taps that begin and end in a wait change no name and no count" (
  out: Fingering,
  back: Fingering,
) {
  expect played(both_fingered(out, back, true)) == played(both_fingered(out, back, false))
}

test "a stab's lesson takes a late close, which isn't shown as a cut" with test_tabs {
  set_time_limit(120s)
  tab = open_still()
  tab.click("Stab")
  grab(tab, 0)
  sweep(tab, [20, 40, 60])
  wait(200ms)
  tab.key_down("space")
  sweep(tab, [40, 20, 0])
  wait(600ms)
  expect tab.texts(css(".tries li")) == ["Stab Push 60°, 0 cuts Pull 60°, 0 cuts"]
  expect tab.attribute(css(".tries .cuts"), "d") == ""
  expect tab.texts(css(".checklist")) == [
    "Push ✓ is heard ✓ 1 cut, counting a late close",
    "Pull ✓ starts closed ✓ no cuts ✓ is silent",
  ]

  tab.key_up("space")
  sweep(tab, [20, 40])
  tap_fader(tab)
  sweep(tab, [60])
  wait(200ms)
  tab.key_down("space")
  sweep(tab, [40, 20, 0])
  wait(600ms)
  expect tab.texts(css(".missed")) == ["✗ 1 cut, counting a late close (had 1 and a late close)"]
}

test "with “Hold to play”, letting go of the key after a flare leaves it a flare" with test_tabs {
  set_time_limit(120s)
  tab = open_still()
  tab.click("Hold to play")
  tab.key_down("space")
  grab(tab, 0)
  sweep(tab, [20])
  tab.key_up("space")
  sweep(tab, [40])
  tab.key_down("space")
  sweep(tab, [60, 40, 20, 0])
  wait(200ms)
  tab.key_up("space")
  wait(600ms)
  expect names(tab) == ["Flare"] and tab.texts(css(".tile:has(.landed)")) == ["Flare ✓ 1"]
  expect tab.texts(css(".strokes b")) == ["1", "0"]
  expect tab.texts(css(".tries li")) == ["Flare Push 60°, 1 cut Pull 60°, 0 cuts"]
}
