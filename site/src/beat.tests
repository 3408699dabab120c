import ./helpers/drills { all_tempos }

// The sharpest step between two samples, in the millisecond from this time. Only a hat or a snare
// has a sharp one, and there's a hat on every beat.
fn hiss(drums: Beat, from: F64) -> F64 {
  samples = List.filled_by(48, i => drums.sample_at(from + F64(i) / 48.0))
  List.filled_by(47, i => (samples[i + 1] - samples[i]).abs()).max() else panic("no samples")
}

test "a drum is struck within half a millisecond of each beat, at every tempo and hours later" {
  var drums = Beat()
  for tempo in all_tempos() {
    timing = Pulse { tempo, start: 1234 }
    drums.follow(timing)
    for number in [0, 1, 2, 3, 4, 6, 18, 40_000, 40_002] {
      time = F64(timing.time_of(number))
      expect hiss(drums, time - 1.5) < 0.02 and hiss(drums, time - 0.4) > 0.1
    }
  }
}

test "a new start is the top of a bar, even at the same tempo" {
  first = Beat()
  var drums = Beat()
  drums.follow(Pulse { start: 777 })
  for time in 0..2400 {
    expect drums.sample_at(F64(777 + time)) == first.sample_at(F64(time))
  }
}
