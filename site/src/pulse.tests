import ./helpers/drills { all_tempos }

expect all_tempos() == [60, 65, 70, 75, 80, 85, 90, 95, 100, 105, 110, 115, 120]

test length_ms {
  100, 1   => 600
  70, 1    => 857
  70, 18   => 15_429
  70, 4200 => 3_600_000
}

test "the next beat is the one at this very time, if there is one" {
  slow = Pulse { tempo: 70, start: 1000 }
  expect [143, 144, 1000, 1001, 16_429, 16_430].map(time => slow.next_beat(time))
    == [-1, 0, 0, 1, 18, 19]
}
