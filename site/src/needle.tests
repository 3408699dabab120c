import math { tau }
import ./groove { turn }

// The first half of this record is a tone of 1,000 Hz, and the second half is silent.
fn test_record() -> Groove {
  Groove(List.filled_by(turn, at => if at < turn / 2 {
    F32((tau * F64(at) / 48.0).sin())
  } else {
    F32(0.0)
  }))
}

// Gives the needle a reading every 20 ms, as the page would, and returns what it plays.
fn play(
  edit needle: Needle,
  ms: Int,
  position_at: fn(Int) -> Int,
  is_open: Bool = true,
) -> List<F64> {
  began = needle.latest.time
  var samples = List<F64>()
  for elapsed in 20..=ms by 20 {
    time = began + elapsed
    needle.follow([Reading { time, position: position_at(elapsed), is_open }], time)
    for _ in 0..960 { samples.push(needle.next_sample()) }
  }

  samples
}

// The pitch and the peak of the last 100 ms.
fn pitch(samples: [F64]) -> Int {
  var hertz = 0
  for i in samples.size - 4800..samples.size {
    if samples[i - 1] < 0.0 <= samples[i] { hertz += 10 }
  }

  hertz
}

fn peak(samples: [F64]) -> F64 {
  samples[samples.size - 4800..].map(s => s.abs()).max() else 0.0
}

test "the pitch follows the record's speed, in either direction" {
  (samples_per_ms, hertz) = each((48, 1000), (24, 500), (96, 2000), (-48, 1000), (-12, 250))
  var needle = Needle(test_record())
  samples = play(
    edit needle,
    400,
    ms => (if samples_per_ms < 0 { 40_000 } else { 0 }) + ms * samples_per_ms,
  )
  expect (pitch(samples) - hertz).abs() <= 10 and peak(samples) > 0.9
}

test "a record that's standing still is silent, even on a loud sample" {
  var needle = Needle(test_record())
  expect peak(play(edit needle, 400, _ => 12)) < 0.0001
}

test "a closed fader is silent, and the record goes on behind it" {
  var needle = Needle(test_record())
  expect peak(play(edit needle, 400, ms => ms * 48, is_open: false)) == 0.0
  expect peak(play(edit needle, 200, ms => (400 + ms) * 48)) > 0.9
  expect peak(play(edit needle, 600, ms => (600 + ms) * 48)) < 0.0001
}

test "a tap of the fader between two frames is heard for as long as it lasted" {
  var needle = Needle(test_record())
  _ = play(edit needle, 200, ms => ms * 48)
  tap = [
    Reading { time: 205, position: 9840, is_open: false },
    Reading { time: 215, position: 10_320 },
  ]
  needle.follow(tap, 215)
  silent = play(edit needle, 200, ms => (215 + ms) * 48).count(sample => sample == 0.0)

  // The fader spends the first 1.5 ms of the 10 in closing.
  expect 8 * 48 <= silent <= 9 * 48
}

test "after a long scratch, a year into the set, the needle is on the platter's own sample" {
  far = 17_520_000 * turn
  var needle = Needle(test_record())
  _ = play(edit needle, 10_000, ms => far + ms * 7919 % 30_011)
  _ = play(edit needle, 400, _ => far + 12)
  expect needle.position.is_near(F64(far + 12), 0.1)
  expect level_at(needle.pressing, needle.position).is_near(1.0, 0.01)
}

test "readings don't pile up while the browser isn't asking for sound" {
  var needle = Needle(test_record())
  for time in 20..60_000 by 20 {
    needle.follow([Reading { time, is_open: time % 40 == 0 }], time)
  }

  expect needle.waypoints.size < 10 and needle.flips.size < 10
}
