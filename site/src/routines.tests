import ./helpers/drills { all_tempos }
import ./helpers/moves { attempts_in, in_time_order }
import ./pulse { Pulse }

test "every scratch can be played, and each of the duck's tries gets the right name" {
  (scratch, tempo) = (each(Scratch.all), each(all_tempos()))
  tries = match scratch {
    :scribble => if tempo < 75 { 18 } else { 12 }
    :baby | :stab | :chirp | :flare | :orbit => 3
    else => 2
  }

  expect rehearse([scratch], tempo: tempo).attempts.map(attempt => attempt.scratch)
    == List.filled(tries, some(scratch))
}

test "one phrase doesn't spoil the next" {
  (first, second) = (each(Scratch.all), each(Scratch.all))
  tempo: Tempo = each(60, 100, 115, 120)
  attempts = rehearse([first, second], tempo: tempo).attempts
  expect attempts
      .filter(attempt => attempt.back.start.time > 240_000 / tempo)
      .map(attempt => attempt.scratch)
    == rehearse([second], tempo: tempo).attempts.map(attempt => attempt.scratch)
}

test "a phrase leaves the record where it was cued" {
  (scratch, tempo) = (each(Scratch.all), each(all_tempos()))
  end = rehearse([scratch], tempo: tempo).readings.last() else panic("nothing was played")
  expect (groove.angle_of(end.position) - figure_of(scratch, tempo).band.start() - 3 * degree).abs()
    < degree
}

test "each of the duck's babies turns into the next on a beat, all through a long set" {
  timing = Pulse { tempo: each(all_tempos()), start: cueing_ms }
  moves = perform(List.filled(10, Scratch.baby), 0, timing.tempo)
  times_at_home = moves.filter(move => move.input == to(0)).map(move => move.time)
  for beat in 0..40 {
    expect beat % 4 == 0 or times_at_home.any(time => (time - timing.time_of(beat)).abs() <= 2)
  }
}

// Each bar has the tries that its scratch has alone, and a drill would time the first on a beat.
fn keeps_time(phrases: [Scratch], now: Int, timing: Pulse) {
  moves = perform_on_beat(phrases, now, timing)
  expect moves[0].time >= now and moves == in_time_order(moves)
  var tries = attempts_in(moves), beats = List<Int>()
  for scratch in phrases {
    count = attempts_in(perform([scratch], 0, timing.tempo)).size
    expect tries[..count].all(attempt => attempt.scratch == scratch)
    cued_to = figure_of(scratch, timing.tempo).band.start() + 3 * degree
    expect groove.angle_of(tries[0].out.origin) == cued_to
    time = tries[0].try_time() else panic("the first try wasn't heard")
    beats.push(timing.next_beat(time - 30))
    expect (time - timing.time_of(beats[beats.size - 1])).abs() <= 30
    tries.remove_range(0, count)
  }

  expect tries.is_empty() and beats == List.filled_by(phrases.size, bar => beats[0] + 4 * bar)
}

test "over the beat, every scratch is first heard on a beat, at every tempo" {
  keeps_time([each(Scratch.all)], each(0, 777), Pulse { tempo: each(all_tempos()) })
}

test "over the beat, so is every bar of the set" {
  keeps_time(ducks_set, 777, Pulse { tempo: each(all_tempos()), start: 123 })
}

test "over the beat, so is any scratch after any other, whenever the duck is asked" (
  phrases: (Scratch, Scratch, Scratch),
  tempo: Tempo,
  now: u16,
  start: u16,
) {
  keeps_time([phrases.0, phrases.1, phrases.2], now, Pulse { tempo, start })
}
