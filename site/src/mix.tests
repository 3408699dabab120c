import ./groove { Groove }

fn over_silence(has_beat: Bool) -> Mix {
  Mix { pickup: Needle(Groove(List.filled(groove.turn, F32(0.0)))), has_beat }
}

// The peak of the next 20 ms.
fn listen(edit mix: Mix) -> F32 {
  var block = List.filled(960, F32(0.0))
  mix.fill(edit block)
  block.map(sample => sample.abs()).max() else 0.0
}

// The peak of each frame in one bar.
fn play_a_bar(edit mix: Mix) -> List<F32> {
  var peaks = List<F32>()
  for frame in 1..=124 {
    mix.pickup.follow([], frame * 20)
    peaks.push(listen(edit mix))
  }

  peaks
}

test "the snare falls on the second beat, after a lull" {
  var mix = over_silence(true)
  peaks = play_a_bar(edit mix)
  expect peaks[28] < 0.01 and peaks[31] > 0.15
}

test "there's no beat until it's asked for" {
  var mix = over_silence(false)
  expect play_a_bar(edit mix).max() == 0.0
}

test "the beat rides out a short stall of the page, and stops in a long one" {
  var mix = over_silence(true)
  _ = play_a_bar(edit mix)
  stalled = List.filled_by(15, _ => listen(edit mix))
  expect stalled[5] > 0.02 and stalled[14] == 0.0
}
