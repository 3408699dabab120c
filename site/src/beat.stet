// A bar of drums and bass to scratch over, at 100 beats a minute. It goes by the deck's time, so
// the duck can keep in step with it.
import math { tau }
import random
import ./groove { samples_per_ms }

pub const beat_ms = 600
const bar = 4 * beat_ms * samples_per_ms
const sixteenth = bar / 16

// Every other sixteenth comes this much late.
const swing = sixteenth / 7

table Drum | pattern: Str       | length_ms: Int {
  kick     | "x......x..x....." | 260
  snare    | "....x.......x..." | 200
  hat      | "x.x.x.x.x.xxx.x." | 50
  bass     | "x......x..x...x." | 330
}

// The bass walks down to G, which is the note of the mallard's "aah".
table bass_hertz(step: Int) -> F64 {
  7    => 73.4
  10   => 65.4
  14   => 58.3
  else => 49.0
}

fn Drum.sample(self, step: Int, seconds: F64, hiss: F64) -> F64 {
  match self {
    :kick => 0.8 * (tau * (48.0 * seconds + 3.2 * (1.0 - (-38.0 * seconds).exp()))).sin()
      * (-11.0 * seconds).exp()
    :snare => (0.4 * hiss + 0.35 * (tau * 185.0 * seconds).sin()) * (-22.0 * seconds).exp()
    :hat => 0.16 * hiss * (-70.0 * seconds).exp()
    :bass => 0.22 * (3.0 * (tau * bass_hertz(step) * seconds).sin()).tanh() * (-3.0 * seconds).exp()
  }
}

pub type Beat { samples: List<F64> }

pub fn Beat.new() -> Beat {
  var samples = List.filled(bar, 0.0)
  for drum in Drum.all {
    for step, mark in drum.pattern.bytes {
      if mark == 'x' { strike(edit samples, drum, step) }
    }
  }

  Beat { samples }
}

fn strike(edit samples: [F64], drum: Drum, step: Int) {
  (start, size) = (step * sixteenth + step % 2 * swing, drum.length_ms * samples_per_ms)
  var rng = random.new(step), last_noise = 0.0
  for index in 0..size {
    // The change in a noise is a brighter noise.
    noise = 2.0 * rng.float() - 1.0
    fade = min(1.0, 4.0 * F64(size - index) / F64(size))
    samples[(start + index) % bar] += fade
      * drum.sample(step, F64(index) / F64(groove.sample_rate), noise - 0.7 * last_noise)
    last_noise = noise
  }
}

pub fn Beat.sample_at(self, time: F64) -> F64 {
  @samples[(time * F64(samples_per_ms)).round().to_int_clamped().floor_mod(bar)]
}

// The first beat that isn't before this time.
pub fn next_beat(time: Int) -> Int {
  claim result % beat_ms == 0 and time <= result < time + beat_ms

  time + (-time).floor_mod(beat_ms)
}
