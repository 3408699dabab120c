// Plays the deck through the mix, as the page does, and compares what's heard with the groove.
import random
import ./deck { Deck, Input }
import ./groove { Angle, Groove, degree, samples_per_ms, turn }
import ./helpers/moves { band_at }
import ./mix { Mix }
import ./needle { Needle }
import ./records { Band, Record }
import ./strokes { Reading }

// Unlike a tone, noise is different at every place and in each direction. This is smooth for about
// eight samples, so it's still itself when it's played fast.
fn noise(seed: u64) -> Groove {
  var rng = random.new(seed)
  levels = List.filled_by(turn / 8, _ => rng.float())

  // Taking differences leaves out the deepest notes, which the needle removes as rumble.
  knots = List.filled_by(levels.size, at => levels[at] - levels[(at + 2) % levels.size])
  Groove(List.filled_by(turn, at => {
    (from, to) = (knots[at / 8], knots[(at / 8 + 1) % knots.size])
    F32(from + (to - from) * F64(at % 8) / 8.0)
  }))
}

const noises: List<Groove> = [noise(1), noise(2)]

const frame_ms = 16

// The slipmat's give puts the sound this many samples behind the needle's own time.
const slipmat_delay = 478

data Rig {
  deck: Deck = Deck(),
  mix: Mix,
  now: Int = 0,
  hand: Angle = 0,
  unsent: List<Reading> = [],
  // The latest frame's sound, and the needle's time as that began.
  heard: List<F32> = [],
  heard_from: F64 = 0.0,
}

fn Rig.new(pressing: Groove) -> Rig { Rig { mix: Mix { pickup: Needle(pressing) } } }

fn Rig.give(edit self, input: Input, after_ms: Int = 0) {
  @unsent.push(@deck.take_input(@now + after_ms, input).reading)
}

fn Rig.play(edit self, ms: Size) {
  @heard_from = @mix.pickup.time
  @heard = List.filled(ms * samples_per_ms, F32(0.0))
  @mix.fill(edit @heard)
}

// A frame goes by, in which a hand that's on the record moves by so many samples.
fn Rig.frame(edit self, moved: Int = 0, is_played: Bool = true) {
  @now += frame_ms
  @hand = groove.angle_of(@hand + moved)
  @give(:drag(@hand))
  @mix.pickup.follow(@unsent, @now)
  @unsent = []
  if is_played { @play(frame_ms) }
}

fn Rig.go_steadily(edit self, speed: Int, ms: Int = 320) {
  for _ in 0..ms / frame_ms { @frame(moved: speed * frame_ms) }
}

// The deck's time that a sample of the latest frame's sound comes from.
fn Rig.time_heard_at(self, index: Int) -> F64 {
  @heard_from + (@mix.pickup.time - @heard_from) * F64(index + 1 - slipmat_delay) / F64(@heard.size)
}

// How alike the latest frame's sound is to the groove along the platter's path, if that has been at
// a steady speed, in samples a millisecond. It's 1 for the same sound, and about 0 for another.
fn Rig.likeness(self, pressing: Groove, speed: Int) -> F64 {
  var both = 0.0, heard_power = 0.0, groove_power = 0.0
  for i, sample in @heard {
    behind = (F64(@now) - @time_heard_at(i)) * F64(speed)
    at = (@deck.platter.position - behind.round().to_int_clamped()).floor_mod(turn)
    (heard, wanted) = (F64(sample), F64(pressing.samples[at]))
    both += heard * wanted
    heard_power += heard * heard
    groove_power += wanted * wanted
  }

  both / (heard_power * groove_power).sqrt()
}

fn Rig.delay_ms(self) -> F64 { F64(@now) - @time_heard_at(0) }

test "the sound is the groove at the platter's position, in its direction, about 50 ms behind" {
  speed = each(48, -48, 16, -16, 96, -96)
  var rig = Rig(noises[0])
  rig.give(:grab(0))
  rig.go_steadily(speed, ms: 2400)
  expect rig.likeness(noises[0], speed) > 0.95 and 40.0 < rig.delay_ms() < 60.0

  // The comparison can tell the wrong direction and the wrong record.
  expect rig.likeness(noises[0], -speed) < 0.5 and rig.likeness(noises[1], speed) < 0.5
}

test "the sound has no seam where the groove's end joins its start" {
  speed = each(48, -48)
  var rig = Rig(noises[0])
  rig.give(:grab(0))
  rig.frame(moved: -400 * speed)
  rig.go_steadily(speed)
  for _ in 0..15 {
    rig.frame(moved: speed * frame_ms)
    expect rig.likeness(noises[0], speed) > 0.95
  }
}

test "after 60,000 turns and half a minute of scratching, the sound is still the platter's" {
  way = each(1, -1)
  var rig = Rig(noises[0])
  rig.give(:grab(0))
  for _ in 0..180_000 {
    rig.hand = groove.angle_of(rig.hand + way * 120 * degree)
    _ = rig.deck.take_input(0, :drag(rig.hand))
  }

  for frame in 0..30_000 / frame_ms { rig.frame(moved: frame * 7919 % 6001 - 3000) }
  for speed in [48, -48] {
    rig.go_steadily(speed)
    expect rig.likeness(noises[0], speed) > 0.95 and 40.0 < rig.delay_ms() < 60.0
  }
}

test "a cue plays its own band, and another record goes on from the same place" {
  (mallard, drake) = (Record.mallard.press(), Record.drake.press())
  var rig = Rig(mallard)
  rig.give(:motor(true))
  for band in [Band.splash, :vowel, :chatter] {
    rig.mix.pickup.change_record(mallard)
    rig.give(:cue(band.start()))
    while rig.deck.platter.speed < 48_000 { rig.frame() }
    rig.go_steadily(0, ms: 144)
    expect band_at(rig.deck.platter.position) == band and rig.likeness(mallard, 48) > 0.9

    rig.mix.pickup.change_record(drake)
    rig.frame()
    expect rig.likeness(drake, 48) > 0.9 and rig.likeness(mallard, 48) < 0.5
  }
}

test "after a cue in hand, a push plays the sound that was cued" {
  mallard = Record.mallard.press()
  var rig = Rig(mallard)
  rig.give(:grab(0))
  for band in [Band.splash, :vowel, :chatter] {
    rig.give(:cue(band.start()))
    while rig.deck.platter.target() is not none { rig.frame(moved: -degree) }
    rig.go_steadily(48, ms: 240)
    expect band_at(rig.deck.platter.position) == band and rig.likeness(mallard, 48) > 0.9
  }
}

test "working the fader between two drags doesn't bend the sound" {
  var rig = Rig(noises[0])
  rig.give(:grab(0))
  rig.go_steadily(-48)
  for _ in 0..10 {
    for is_open in [false, true] { rig.give(:fader(is_open), after_ms: 8) }
    rig.frame(moved: -48 * frame_ms)
    expect rig.likeness(noises[0], -48) > 0.95
  }
}

// In a `stall` the page is stuck while the sound plays on, and in a `dropout` it's the other way.
type Act =
  | scratch(degrees_a_frame: i8)
  | let_go
  | cue(Angle)
  | fader(is_open: Bool)
  | motor(is_on: Bool)
  | change_record
  | stall(ms: u8)
  | dropout(frames: u8)

type Acts = List<Act> where it.size <= 12
type Pace = Int where 16 <= it <= 96

test "whatever has been played, a steady hand then hears the groove that's under the needle" (
  acts: Acts,
  pace: Pace,
  is_push: Bool,
) {
  var rig = Rig(noises[0]), side = 0
  for act in acts {
    match act {
      :scratch(degrees) => {
        rig.give(:grab(rig.hand))
        for _ in 0..4 { rig.frame(moved: Int(degrees) * degree) }
      }
      :let_go => rig.give(:let_go)
      :cue(angle) => rig.give(:cue(angle))
      :fader(is_open) => rig.give(:fader(is_open))
      :motor(is_on) => rig.give(:motor(is_on))
      :change_record => {
        side = 1 - side
        rig.mix.pickup.change_record(noises[side])
      }
      :stall(ms) => {
        rig.play(ms)
        rig.now += min(Int(ms), 200 - frame_ms)
      }
      :dropout(frames) => for _ in 0..frames { rig.frame(is_played: false) }
    }

    for _ in 0..3 { rig.frame() }
  }

  speed = if is_push { pace } else { -pace }
  rig.give(:fader(true))
  rig.give(:grab(rig.hand))
  rig.go_steadily(speed)
  expect rig.likeness(noises[side], speed) > 0.95 and rig.delay_ms() < 200.0
}

test "a needle that has fallen behind catches up" {
  var rig = Rig(noises[0])
  rig.give(:grab(0))
  rig.go_steadily(48)
  for _ in 0..6 { rig.frame(moved: 48 * frame_ms, is_played: false) }
  rig.go_steadily(48)
  expect rig.delay_ms() > 100.0
  rig.go_steadily(48, ms: 8000)
  expect rig.likeness(noises[0], 48) > 0.95 and 40.0 < rig.delay_ms() < 60.0
}

// The loudest sample in so many frames, in which no hand moves.
fn Rig.peak_over(edit self, frames: Int) -> F32 {
  var peak = F32(0.0)
  for _ in 0..frames {
    @frame()
    for sample in @heard { peak = max(peak, sample.abs()) }
  }

  peak
}

test "changing a still record makes no pop, then or when it's touched" {
  is_held = each(false, true)
  var rig = Rig(Record.mallard.press())
  rig.give(:cue(90 * degree))
  _ = rig.peak_over(125)
  if is_held { rig.give(:grab(0)) }
  rig.mix.pickup.change_record(Record.duckling.press())
  expect rig.peak_over(125) <= 0.01
  rig.give(:grab(0))
  expect rig.peak_over(20) <= 0.01
}

type Speed = Int where -96 <= it <= 96

// A speed of 0 is a still record, and that's silent.
test "from the first sample, a changed record sounds as if it had been on all along" (
  angle: Angle,
  drawn_speed: Speed,
  is_still: Bool,
) {
  speed = if is_still { 0 } else { drawn_speed }
  var changed = Rig(noises[0]), unchanged = Rig(noises[1])
  for input in [Input.grab(0), :drag(angle), :grab(0)] {
    changed.give(input)
    unchanged.give(input)
  }

  changed.go_steadily(speed)
  unchanged.go_steadily(speed)
  changed.mix.pickup.change_record(noises[1])
  changed.go_steadily(speed, ms: frame_ms)
  unchanged.go_steadily(speed, ms: frame_ms)
  for i, sample in changed.heard {
    expect (sample - unchanged.heard[i]).abs() <= 0.01
    expect speed != 0 or sample.abs() <= 0.001
  }
}

// On a phone the sound can't start until a finger lifts, which may be after a drag.
test "a still record is silent as the sound starts, wherever it has been moved to" (angle: Angle) {
  var rig = Rig(Record.mallard.press())
  for input in [Input.grab(0), :drag(angle), :grab(0)] { rig.give(input) }
  rig.now = 1000
  rig.play(frame_ms)
  rig.give(:wait)
  expect rig.peak_over(10) <= 0.01
}
