// A bar of drums and bass to scratch over. It goes by the deck's time, so the duck can keep in step
// with it.
import math { tau }
import random
import ./groove { samples_per_ms }
import ./pulse { Pulse, Tempo }

// How many samples a bar would take at one beat a minute.
const unit_bar = pulse.beats_per_bar * pulse.minute_ms * samples_per_ms

table Drum | pattern: Str       | length_ms: Int {
  kick     | "x......x..x....." | 260
  snare    | "....x.......x..." | 200
  hat      | "x.x.x.x.x.xxx.x." | 50
  bass     | "x......x..x...x." | 330
}

// The bass walks down to G, which is the note of the mallard's "aah".
table bass_hertz(step: Int) -> F64 {
  7    => 73.4
  10   => 65.4
  14   => 58.3
  else => 49.0
}

fn Drum.sample(self, step: Int, seconds: F64, hiss: F64) -> F64 {
  match self {
    :kick => 0.8 * (tau * (48.0 * seconds + 3.2 * (1.0 - (-38.0 * seconds).exp()))).sin()
      * (-11.0 * seconds).exp()
    :snare => (0.4 * hiss + 0.35 * (tau * 185.0 * seconds).sin()) * (-22.0 * seconds).exp()
    :hat => 0.16 * hiss * (-70.0 * seconds).exp()
    :bass => 0.22 * (3.0 * (tau * bass_hertz(step) * seconds).sin()).tanh() * (-3.0 * seconds).exp()
  }
}

// One drum's sound, and the sixteenth of the bar that it's struck on.
data Strike { step: Int, sound: List<F64> }

// The strikes are kept, since making them again for a new tempo would hold up the audio thread.
pub type Beat { strikes: List<Strike>, timing: Pulse, bar: List<F64> }

pub fn Beat.new() -> Beat {
  var strikes = List<Strike>()
  for drum in Drum.all {
    for step, mark in drum.pattern.bytes {
      if mark == 'x' { strikes.push(strike(drum, step)) }
    }
  }

  timing = Pulse {}
  Beat { bar: lay_out(strikes, timing.tempo), strikes, timing }
}

fn strike(drum: Drum, step: Int) -> Strike {
  size = drum.length_ms * samples_per_ms
  var sound = List<F64>(), rng = random.new(step), last_noise = 0.0
  for index in 0..size {
    // The change in a noise is a brighter noise.
    noise = 2.0 * rng.float() - 1.0
    fade = min(1.0, 4.0 * F64(size - index) / F64(size))
    seconds = F64(index) / F64(groove.sample_rate)
    sound.push(fade * drum.sample(step, seconds, noise - 0.7 * last_noise))
    last_noise = noise
  }

  Strike { step, sound }
}

fn lay_out(strikes: [Strike], tempo: Tempo) -> List<F64> {
  size = unit_bar.ceil_div(tempo)

  // Every other sixteenth comes this much late.
  swing = size / 16 / 7
  var bar = List.filled(size, 0.0)
  for struck in strikes {
    start = struck.step * size / 16 + struck.step % 2 * swing
    for index, sample in struck.sound { bar[(start + index) % size] += sample }
  }

  bar
}

pub fn Beat.follow(edit self, timing: Pulse) {
  if timing.tempo != @timing.tempo { @bar = lay_out(@strikes, timing.tempo) }
  @timing = timing
}

// A bar is seldom a whole number of samples, so this divides last, and the drums never drift.
pub fn Beat.sample_at(self, time: F64) -> F64 {
  played = ((time - F64(@timing.start)) * F64(samples_per_ms)).round().to_int_clamped()
  @bar[(played * @timing.tempo).floor_mod(unit_bar) / @timing.tempo]
}
