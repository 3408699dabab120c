test "every scratch can be played, and each of the duck's tries gets the right name" {
  scratch = each(Scratch.all)
  tries = match scratch {
    :scribble => 12
    :baby | :stab | :chirp | :flare | :orbit => 3
    else => 2
  }

  expect rehearse([scratch]).attempts.map(attempt => attempt.scratch)
    == List.filled(tries, some(scratch))
}

test "one phrase doesn't spoil the next" {
  (first, second) = (each(Scratch.all), each(Scratch.all))
  attempts = rehearse([first, second]).attempts
  expect attempts
      .filter(attempt => attempt.back.start.time > phrase_ms)
      .map(attempt => attempt.scratch)
    == rehearse([second]).attempts.map(attempt => attempt.scratch)
}

test "a phrase leaves the record where it was cued" {
  scratch = each(Scratch.all)
  end = rehearse([scratch]).readings.last() else panic("nothing was played")
  expect (groove.angle_of(end.position) - figure_of(scratch).band.start() - 3 * degree).abs()
    < degree
}
