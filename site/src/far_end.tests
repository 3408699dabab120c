// What the fader does in the wait at a stroke's far end, and what the scratch is then called.
import test_tabs { css, wait }
import ./deck { Input }
import ./helpers/hands { grab, sweep, tap_fader }
import ./helpers/moves { at, attempts_in, in_turn, moving, name_of, spaced }
import ./helpers/screen { names, open_still, ticked_tiles, tries_shown }
import ./routines { Move }

// These parts are played in turn, so each one's times count from the move before it.
fn through(angles: [Int]) -> List<Move> { moving(50, angles) }
fn close(after: Int = 0) -> List<Move> { at(after, :fader(false)) }
fn open(after: Int = 0) -> List<Move> { at(after, :fader(true)) }

fn taps(count: Int, after: Int) -> List<Move> {
  spaced(after, [Input.fader(false), :fader(true)].repeat(count), apart: 25)
}

const push = through([15, 30, 45, 60])
const pull = through([45, 30, 15, 0])
const push_with_a_cut = in_turn([through([15]), close(), through([30]), open(), through([45, 60])])
const opening_pull = in_turn([through([45]), open(), through([30, 15, 0])])

// One hand plays these parts with the motor off, and then rests. This gives the name, and the cuts
// in the push and in the pull.
fn named(parts: [List<Move>]) -> (Text, Int, Int) {
  rest = spaced(50, List.filled(12, Input.wait))
  [only] = attempts_in(in_turn([at(0, :grab(0)), in_turn(parts), rest]))
    else panic("there should be one attempt")
  (name_of(only), only.out.cuts, only.back.cuts)
}

test "closing the fader after a scratch doesn't change its name" {
  expect named([push, pull, close(after: 200)]) == ("baby", 0, 0)
  expect named([push_with_a_cut, pull, close(after: 200)]) == ("flare", 1, 0)
}

test "a closure is still a cut 100 ms after the last gain, and no later" {
  expect named([push, pull, close(after: 100)]) == ("no name", 0, 1)
  expect named([push, pull, close(after: 101)]) == ("baby", 0, 0)
}

test "taps with the record held at the far end aren't a crab" {
  expect named([push, taps(3, after: 150), pull]) == ("baby", 0, 0)
}

test "a tap during a stop in the middle is a cut" {
  expect named([through([15, 30]), taps(1, after: 150), through([45, 60]), pull]) == ("flare", 1, 0)
}

test "a late close stands for the cut in a stab or a chirp, whatever taps come before it" {
  late_close = each(close(after: 200), in_turn([taps(2, after: 110), close(after: 15)]))
  expect named([push, late_close, pull]) == ("stab", 0, 0)
  expect named([push, late_close, opening_pull]) == ("chirp", 0, 0)
}

test "a cut and a late close are one too many for a stab" {
  expect named([push_with_a_cut, close(after: 200), pull]) == ("no name", 1, 0)
}

test "a late close doesn't spoil a pull that's to have no cuts" {
  chirp = in_turn([push, close(), opening_pull])
  expect named([chirp, close(after: 200)]) == ("chirp", 1, 0)
}

// A stroke through these four angles, which is let through from the first to the second, and then
// from the third on.
fn in_bursts(angles: [Int]) -> List<Move> {
  in_turn([
    through(angles[..1]),
    open(),
    through(angles[1..2]),
    close(),
    through(angles[2..3]),
    open(),
    through(angles[3..]),
  ])
}

test "a late close stands for one of a transformer's cuts, in each stroke" {
  most =
    in_turn([close(), in_bursts([15, 30, 45, 60]), close(after: 200), in_bursts([45, 30, 15, 0])])
  expect named([most, close(after: 200)]) == ("transformer", 1, 1)
  expect named([most, taps(1, after: 200)]) == ("no name", 1, 1)
}

test "a close is late only if the fader was open as the wait began" {
  (cut, closed_again) = (in_turn([push, close()]), in_turn([close(after: 100), pull]))
  expect named([cut, open(after: 100), closed_again]) == ("no name", 1, 0)
  expect named([cut, open(after: 101), closed_again]) == ("stab", 1, 0)
}

// Before each of a stroke's four moves, and after the last, the fader either flips or doesn't.
data Fingering { flips: [Bool; 5], is_late: Bool, taps: TapCount }
type TapCount = Int where 0 <= it <= 4

// A stroke that waits 400 ms at its far end. Without its taps, the deck still has as many inputs.
fn fingered(angles: [Int], fingering: Fingering, has_taps: Bool, edit is_open: Bool) -> List<Move> {
  var parts = List<List<Move>>()
  for i, flips in fingering.flips {
    is_open = is_open != flips
    parts.push(at(0, :fader(is_open)))
    if i < angles.size { parts.push(through([angles[i]])) }
  }

  parts.push(at(100, :wait))
  for i in 0..4 {
    is_tapped = has_taps and i < fingering.taps
    parts.push(at(1, :fader(is_open != is_tapped)))
    parts.push(at(49, :fader(is_open)))
  }

  parts.push(at(100, :fader(is_open and not fingering.is_late)))
  is_open = is_open and not fingering.is_late
  in_turn(parts)
}

fn both_fingered(out: Fingering, back: Fingering, has_taps: Bool) -> List<Move> {
  var is_open = true
  pushing = fingered([15, 30, 45, 60], out, has_taps, edit is_open)
  in_turn([pushing, fingered([45, 30, 15, 0], back, has_taps, edit is_open)])
}

test "taps that begin and end in a wait change no name and no count" (
  out: Fingering,
  back: Fingering,
) {
  expect named([both_fingered(out, back, true)]) == named([both_fingered(out, back, false)])
}

test "a stab's lesson takes a late close, which isn't shown as a cut" with test_tabs {
  set_time_limit(120s)
  tab = open_still()
  tab.click("Stab")
  grab(tab, 0)
  sweep(tab, [20, 40, 60])
  wait(200ms)
  tab.key_down("space")
  sweep(tab, [40, 20, 0])
  wait(600ms)
  expect tries_shown(tab) == ["Stab Push 60°, 0 cuts Pull 60°, 0 cuts"]
  expect tab.attribute(css(".tries .cuts"), "d") == ""
  expect tab.texts(css(".checklist")) == [
    "Push ✓ is heard ✓ 1 cut, counting a late close",
    "Pull ✓ starts closed ✓ no cuts ✓ is silent",
  ]

  tab.key_up("space")
  sweep(tab, [20, 40])
  tap_fader(tab)
  sweep(tab, [60])
  wait(200ms)
  tab.key_down("space")
  sweep(tab, [40, 20, 0])
  wait(600ms)
  expect tab.texts(css(".missed")) == ["✗ 1 cut, counting a late close (had 1 and a late close)"]
}

test "with “Hold to play”, letting go of the key after a flare leaves it a flare" with test_tabs {
  set_time_limit(120s)
  tab = open_still()
  tab.click("Hold to play")
  tab.key_down("space")
  grab(tab, 0)
  sweep(tab, [20])
  tab.key_up("space")
  sweep(tab, [40])
  tab.key_down("space")
  sweep(tab, [60, 40, 20, 0])
  wait(200ms)
  tab.key_up("space")
  wait(600ms)
  expect names(tab) == ["Flare"] and ticked_tiles(tab) == ["Flare ✓ 1"]
  expect tab.texts(css(".strokes b")) == ["1", "0"]
  expect tries_shown(tab) == ["Flare Push 60°, 1 cut Pull 60°, 0 cuts"]
}
