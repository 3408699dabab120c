// How strongly one frequency sounds in the samples.
fn strength(samples: [F64], hertz: F64) -> F64 {
  var along = 0.0, across = 0.0
  for index, sample in samples {
    along += sample * (tau * hertz * F64(index) / rate).cos()
    across += sample * (tau * hertz * F64(index) / rate).sin()
  }

  along.hypot(across)
}

fn held(mouth: Mouth) -> List<F64> {
  render(:voice(Voice((200.0, 200.0, 200.0), (mouth, mouth, mouth), 0.0)), 4800)
}

test "a voice sounds the harmonics of its pitch" {
  ah = held(:ah)
  expect strength(ah, 800.0) > 10.0 * strength(ah, 700.0)
}

test "the mouth decides which harmonics are loud" {
  (ah, ee) = (held(:ah), held(:ee))
  expect strength(ah, 800.0) > 3.0 * strength(ee, 800.0)
  expect strength(ee, 2400.0) > 2.0 * strength(ah, 2400.0)
}

test "a splash dies away" {
  samples = render(:water(Water { pitch: 260.0, bubbles: 5, spray: 1.0 }), 20_000)
  expect samples[..5000].sum(s => s * s) > 5.0 * samples[15_000..].sum(s => s * s)
}
