test angle_of {
  0       => 0
  86_399  => 86_399
  86_400  => 0
  -1      => 86_399
  259_207 => 7
}

test shortest_way {
  100, 340    => 240
  340, 100    => -240
  86_000, 200 => 600
  200, 86_000 => -600
}

test "a position reads the same sample a million turns later, or earlier" {
  groove = Groove(List.filled_by(turn, i => F32(i)))
  expect groove.sample_at(1234) == 1234.0
  expect groove.sample_at(1234 + 1_000_000 * turn) == 1234.0
  expect groove.sample_at(1234 - 1_000_000 * turn) == 1234.0
}
