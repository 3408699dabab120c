import ./groove
import ./routines

test "the tape forgets what has scrolled off the chart" {
  var tape = Tape(), player = deck.Deck()
  tape.add(player.take_input(0, :grab(0)))
  for step in 1..=100 {
    tape.add(player.take_input(step * 200, :drag(step % 2 * 9000)))
  }

  expect tape.readings.size == 24 and tape.readings[0].time == 15_400
  expect tape.strokes.size == 22 and tape.attempts.size == 11

  newest = tape.strokes[21]
  expect tape.readings_over(newest, newest) == [newest.start, newest.end]
}

test "repeats of a scratch share a label, unless something comes between them" {
  labels = routines.rehearse([:orbit, :orbit]).labels()
  expect labels.map(label => (label.scratch, label.count)) == [(:orbit, 3), (:orbit, 3)]
}

type Step = turn_by(ms: u8, degrees: i8) | flip(ms: u8) | grab | let_go

test "each stroke that's all on the tape has as many dots as cuts" (steps: List<Step>) {
  var tape = Tape(), player = deck.Deck(), hand = 0
  tape.add(player.take_input(0, :grab(0)))
  for step in steps {
    if step is :turn_by(_, degrees) { hand = groove.angle_of(hand + Int(degrees) * groove.degree) }
    (delay, input) = match step {
      :turn_by(ms, _) => (Int(ms), deck.Input.drag(hand))
      :flip(ms) => (Int(ms), deck.Input.fader(not player.is_open()))
      :grab => (20, deck.Input.grab(hand))
      :let_go => (20, deck.Input.let_go)
    }

    tape.add(player.take_input(player.time() + delay, input))
    var shown = copy tape.strokes
    if player.splitter.current is some(stroke) { shown.push(stroke) }
    for stroke in shown {
      if stroke.start.time <= tape.start_time() { continue }
      expect tape.cuts_of([stroke]).size == stroke.cuts
    }
  }
}
