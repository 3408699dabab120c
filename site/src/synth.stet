// Computes the sounds. A voice is a buzz through a moving mouth, and a splash is noise and bubbles.
import math { pi, tau }
import random
import ./groove

const rate = F64(groove.sample_rate)

// A mouth's shape, as its three lowest resonances in hertz.
pub table Mouth | low: F64 | middle: F64 | high: F64 {
  oo            | 320.0    | 800.0       | 2300.0
  oh            | 500.0    | 880.0       | 2500.0
  ah            | 780.0    | 1220.0      | 2700.0
  eh            | 580.0    | 1850.0      | 2600.0
  ee            | 300.0    | 2300.0      | 3050.0
  beak          | 1080.0   | 1750.0      | 2750.0
}

// The pitch and the mouth each glide through three stages. `rasp` goes from a singer's 0 to a
// duck's 1.
pub data Voice { pitch: (F64, F64, F64), mouth: (Mouth, Mouth, Mouth), rasp: F64, syllables: Int }

pub fn Voice.new(
  pitch: (F64, F64, F64),
  mouth: (Mouth, Mouth, Mouth),
  rasp: F64,
  syllables: Int = 1,
) -> Voice {
  Voice { pitch, mouth, rasp, syllables }
}

// `pitch` is that of the largest bubble, in hertz.
pub data Water { pitch: F64, bubbles: Int, spray: F64 }

pub type Recipe = voice(Voice) | water(Water)

// The same recipe always gives the same samples. They start and end at silence, and peak at 1.
pub fn render(recipe: Recipe, size: Size) -> List<F64> {
  var samples = match recipe {
    :voice(voice) => sing(voice, size / voice.syllables).repeat(voice.syllables)
    :water(water) => splash(water, size)
  }

  samples.grow_by(size - samples.size, 0.0)
  peak = samples.map(sample => sample.abs()).max() else return samples
  samples.map(sample => sample / peak)
}

// A band-pass filter whose frequency can change at every sample.
type Resonator { band: F64 = 0.0, low: F64 = 0.0 }

fn Resonator.ring(edit self, input: F64, hertz: F64, sharpness: F64) -> F64 {
  step = 2.0 * (pi * hertz / rate).sin()
  @low += step * @band
  @band += step * (input - @low - @band / sharpness)
  @band / sharpness
}

// Reaches its middle stage a quarter of the way through, and lingers before it moves on.
fn glide(stages: (F64, F64, F64), progress: F64) -> F64 {
  if progress < 0.25 {
    return stages.0 + (stages.1 - stages.0) * (progress * tau).sin()
  }

  stages.1 + (stages.2 - stages.1) * ((progress - 0.25) / 0.75).powi(2)
}

// Scratching needs a sharp attack, so a sound rises in 4 ms. It fades over its last fifth.
fn envelope(index: Int, size: Int) -> F64 {
  min(1.0, F64(index) / (0.004 * rate)) * min(1.0, 5.0 * F64(size - 1 - index) / F64(size))
}

fn noise(edit rng: random.Rng) -> F64 { 2.0 * rng.float() - 1.0 }

fn sing(voice: Voice, size: Size) -> List<F64> {
  (first, second, third) = voice.mouth
  var rng = random.new(1), samples = List<F64>()
  var low = Resonator {}, middle = Resonator {}, high = Resonator {}
  var phase = 0.0, roughness = 0.0
  for index in 0..size {
    progress = F64(index) / F64(size)
    vibrato = 0.012 * (tau * 5.5 * F64(index) / rate).sin()
    phase += glide(voice.pitch, progress) * (1.0 + vibrato + 0.07 * roughness) / rate

    // A rasp is each beat of the throat differing from the last, in both length and strength.
    if phase >= 1.0 {
      phase -= 1.0
      roughness = voice.rasp * noise(edit rng)
    }

    buzz = (1.0 - 2.0 * phase) * (1.0 + 0.4 * roughness) + 0.16 * noise(edit rng)
    sound = low.ring(buzz, glide((first.low, second.low, third.low), progress), 6.0)
      + 1.3 * middle.ring(buzz, glide((first.middle, second.middle, third.middle), progress), 10.0)
      + 1.1 * high.ring(buzz, glide((first.high, second.high, third.high), progress), 12.0)
    samples.push((sound * (1.5 + 5.0 * voice.rasp)).tanh() * envelope(index, size))
  }

  samples
}

fn splash(water: Water, size: Size) -> List<F64> {
  var rng = random.new(2), samples = List<F64>(), hiss = Resonator {}
  for index in 0..size {
    progress = F64(index) / F64(size)
    spray = hiss.ring(noise(edit rng), glide((1200.0, 4600.0, 1800.0), progress), 1.1)
    samples.push(2.2 * water.spray * spray * (-2.6 * progress).exp())
  }

  add_bubble(edit samples, water.pitch, 1.0)
  for _ in 0..water.bubbles {
    start = rng.below(size * 4 / 5)
    add_bubble(edit samples[start..], water.pitch * (1.5 + 4.0 * rng.float()), 0.45)
  }

  List.filled_by(size, index => samples[index].tanh() * envelope(index, size))
}

// A bubble rings for about a dozen cycles, and its pitch rises as it nears the surface.
fn add_bubble(edit samples: [F64], hertz: F64, loudness: F64) {
  for index in 0..min(samples.size, (70.0 * rate / hertz).to_int_clamped()) {
    cycles = hertz * F64(index) / rate
    samples[index] += loudness * (tau * cycles * (1.0 + 0.02 * cycles)).sin()
      * (-cycles / 12.0).exp()
  }
}
