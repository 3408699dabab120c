// What the fader does in the wait at a stroke's far end, and what the scratch is then called.
import test_tabs { css, wait }
import ./deck { Deck, Input }
import ./groove { degree }
import ./hands { grab, names, open_still, sweep }

// An input, and how many milliseconds it comes after the one before it.
data Move { ms: Int, input: Input }

fn to(angles: [Int]) -> List<Move> {
  angles.map(degrees => Move { ms: 50, input: :drag(degrees * degree) })
}

fn close(after: Int = 0) -> List<Move> { [Move { ms: after, input: :fader(false) }] }
fn open(after: Int = 0) -> List<Move> { [Move { ms: after, input: :fader(true) }] }

fn taps(count: Int, after: Int) -> List<Move> {
  close(after: after) + open(after: 25) + (close(after: 25) + open(after: 25)).repeat(count - 1)
}

const push = to([15, 30, 45, 60])
const pull = to([45, 30, 15, 0])
const push_with_a_cut = to([15]) + close() + to([30]) + open() + to([45, 60])

// One hand makes these moves with the motor off, and then rests. This gives the name, and the cuts
// in the push and in the pull.
fn played(moves: List<Move>) -> (Text, Int, Int) {
  var player = Deck(), results = List<(Text, Int, Int)>()
  _ = player.take_input(0, :grab(0))
  for move in moves + List.filled(12, Move { ms: 50, input: :wait }) {
    if player.take_input(player.time() + move.ms, move.input).attempt is some(attempt) {
      results.push((attempt.scratch?.name else "no name", attempt.out.cuts, attempt.back.cuts))
    }
  }

  [only] = results else panic("there should be one attempt")
  only
}

test "closing the fader after a scratch doesn't change its name" {
  expect played(push + pull + close(after: 200)) == ("baby", 0, 0)
  expect played(push_with_a_cut + pull + close(after: 200)) == ("flare", 1, 0)
}

test "a closure is still a cut 100 ms after the last gain, and no later" {
  expect played(push + pull + close(after: 100)) == ("no name", 0, 1)
  expect played(push + pull + close(after: 101)) == ("baby", 0, 0)
}

test "taps with the record held at the far end aren't a crab" {
  expect played(push + taps(3, after: 150) + pull) == ("baby", 0, 0)
}

test "a tap during a stop in the middle is a cut" {
  expect played(to([15, 30]) + taps(1, after: 150) + to([45, 60]) + pull) == ("flare", 1, 0)
}

test "with “Hold to play”, letting go of the key after a flare leaves it a flare" with test_tabs {
  set_time_limit(120s)
  tab = open_still()
  tab.click("Hold to play")
  tab.key_down("space")
  grab(tab, 0)
  sweep(tab, [20])
  tab.key_up("space")
  sweep(tab, [40])
  tab.key_down("space")
  sweep(tab, [60, 40, 20, 0])
  wait(200ms)
  tab.key_up("space")
  wait(600ms)
  expect names(tab) == ["Flare"] and tab.texts(css(".tile:has(.landed)")) == ["Flare ✓ 1"]
  expect tab.texts(css(".strokes b")) == ["1", "0"]
  expect tab.texts(css(".tries li")) == ["Flare Push 60°, 1 cut Pull 60°, 0 cuts"]
}
