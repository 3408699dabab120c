import ./pulse { Pulse, all_tempos }

test "every scratch can be played, and each of the duck's tries gets the right name" {
  (scratch, tempo) = (each(Scratch.all), each(all_tempos()))
  tries = match scratch {
    :scribble => if tempo < 75 { 18 } else { 12 }
    :baby | :stab | :chirp | :flare | :orbit => 3
    else => 2
  }

  expect rehearse([scratch], tempo: tempo).attempts.map(attempt => attempt.scratch)
    == List.filled(tries, some(scratch))
}

test "one phrase doesn't spoil the next" {
  (first, second) = (each(Scratch.all), each(Scratch.all))
  tempo: Tempo = each(60, 100, 115, 120)
  attempts = rehearse([first, second], tempo: tempo).attempts
  expect attempts
      .filter(attempt => attempt.back.start.time > 240_000 / tempo)
      .map(attempt => attempt.scratch)
    == rehearse([second], tempo: tempo).attempts.map(attempt => attempt.scratch)
}

test "a phrase leaves the record where it was cued" {
  (scratch, tempo) = (each(Scratch.all), each(all_tempos()))
  end = rehearse([scratch], tempo: tempo).readings.last() else panic("nothing was played")
  expect (groove.angle_of(end.position) - figure_of(scratch, tempo).band.start() - 3 * degree).abs()
    < degree
}

test "each of the duck's babies turns into the next on a beat, all through a long set" {
  timing = Pulse { tempo: each(all_tempos()), start: cueing_ms }
  moves = perform(List.filled(10, Scratch.baby), 0, timing.tempo)
  times_at_home = moves.filter(move => move.input == to(0)).map(move => move.time)
  for beat in 0..40 {
    expect beat % 4 == 0 or times_at_home.any(time => (time - timing.time_of(beat)).abs() <= 2)
  }
}
