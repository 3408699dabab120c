import ./routines

test "the tape forgets what has scrolled off the chart" {
  var tape = Tape(), player = deck.Deck()
  tape.add(player.take_input(0, :grab(0)))
  for step in 1..=100 {
    tape.add(player.take_input(step * 200, :drag(step % 2 * 9000)))
  }

  expect tape.readings.size == 24 and tape.readings[0].time == 15_400
  expect tape.strokes.size == 22 and tape.attempts.size == 11

  newest = tape.strokes[21]
  expect tape.readings_over(newest, newest) == [newest.start, newest.end]
}

test "repeats of a scratch share a label, unless something comes between them" {
  labels = routines.rehearse([:orbit, :orbit]).labels()
  expect labels.map(label => (label.scratch, label.count)) == [(:orbit, 3), (:orbit, 3)]
}
