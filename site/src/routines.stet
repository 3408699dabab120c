// How the duck performs each scratch. A routine is only a list of inputs, so the deck judges the
// duck just as it judges anyone else.
import math { pi }
import ./deck { Deck, Input }
import ./groove { degree }
import ./pulse { Pulse, Tempo }
import ./records { Band }
import ./scratches { Scratch }
import ./tape { Tape }

// The routines are written in ticks, which are equal parts of a beat.
const ticks_per_beat = 24

// A phrase is one bar. The duck cues the sound, scratches for three beats, and lets go. A cue takes
// as long at any tempo, and fits in a beat at the fastest.
const phrase_ticks = pulse.beats_per_bar * ticks_per_beat
const scratching_ticks = 3 * ticks_per_beat
const cueing_ms = 450

pub const step_ms = 5
const settling_ms = 130
const home = 270 * degree

pub data Move { time: Int, input: Input }

// `flips` are when the fader moves. Each is a percentage of a stroke, so the pull starts at 100.
data Figure { band: Band, degrees: Int, stroke_ticks: Int, starts_open: Bool, flips: List<Int> }

fn Figure.new(
  band: Band,
  degrees: Int,
  stroke_ticks: Int,
  starts_open: Bool = true,
  take flips: List<Int> = [],
) -> Figure {
  Figure { band, degrees, stroke_ticks, starts_open, flips }
}

// A drop has no degrees of its own, since it goes as far as the motor takes it.
table figure_of(scratch: Scratch, tempo: Tempo) -> Figure {
  :scribble     | _ => Figure(:vowel, 22, scribble_ticks(tempo))
  :baby         | _ => Figure(:quack, 52, 12)
  :tear         | _ => Figure(:vowel, 90, 18)
  :clover       | _ => Figure(:chatter, 80, 18)
  :stab         | _ => Figure(:quack, 56, 12, starts_open: false, flips: [20, 80])
  :chirp        | _ => Figure(:quack, 52, 12, flips: [70, 130])
  :drop         | _ => Figure(:quack, 0, 18, flips: [85, 199])
  :flare        | _ => Figure(:splash, 64, 12, flips: [42, 60])
  :orbit        | _ => Figure(:vowel, 70, 12, flips: [42, 60, 142, 160])
  :double_orbit | _ => Figure(:vowel, 100, 18, flips: [30, 41, 59, 70, 130, 141, 159, 170])
  :transformer  | _ => Figure(:vowel, 100, 18, starts_open: false, flips: [20, 42, 58, 80, 120, 142, 158, 180])
  :crab         | _ => Figure(:vowel, 100, 18, flips: [24, 31, 39, 46, 54, 61, 69, 76])
}

fn ms_of(ticks: Int, tempo: Tempo) -> Int {
  pulse.length_ms(tempo, ticks, per_beat: ticks_per_beat)
}

// A scribble that slowed down with the beat would become a baby, so a slow beat has more of them.
fn scribble_ticks(tempo: Tempo) -> Int {
  if ms_of(3, tempo) <= scratches.quick_ms { 3 } else { 2 }
}

// How far the motor takes a record that was still. It loses 80 ms in getting up to speed.
fn run_length(ms: Int) -> Int { (ms - 80) * groove.samples_per_ms }

pub fn perform(phrases: [Scratch], start_time: Int, tempo: Tempo) -> List<Move> {
  moves_of(phrases, start_time, tempo, _ => 0)
}

// The duck waits for the first beat that leaves it time to cue. A drill goes by when a try is first
// heard, so that's what falls on the beat, and the duck sets off a little before.
pub fn perform_on_beat(phrases: [Scratch], now: Int, timing: Pulse) -> List<Move> {
  start_time = timing.time_of(timing.next_beat(now + cueing_ms)) - cueing_ms
  moves_of(phrases, start_time, timing.tempo, scratch => ms_until_heard(scratch, timing.tempo))
}

// How long the duck takes from setting off to being heard, which it finds on a deck of its own.
fn ms_until_heard(scratch: Scratch, tempo: Tempo) -> Int {
  var player = Deck()
  for move in perform([scratch], 0, tempo) {
    _ = player.take_input(move.time, move.input)
    if player.try_under_way() is some(heard_at) { return heard_at - cueing_ms }
  }

  panic("the duck's {scratch.name} is never heard")
}

fn moves_of(
  phrases: [Scratch],
  start_time: Int,
  tempo: Tempo,
  early_ms: fn(Scratch) -> Int,
) -> List<Move> {
  var moves = List<Move>()
  for index, scratch in phrases {
    time = start_time + ms_of(index * phrase_ticks, tempo)
    add_phrase(edit moves, scratch, time, tempo, cueing_ms - early_ms(scratch))
  }

  moves.sort_by(move => move.time)
  moves
}

// The scratching sets off `start_ms` into the phrase.
fn add_phrase(edit moves: List<Move>, scratch: Scratch, time: Int, tempo: Tempo, start_ms: Int) {
  figure = figure_of(scratch, tempo)
  (phrase_ms, scratching_ms) = (ms_of(phrase_ticks, tempo), ms_of(scratching_ticks, tempo))
  add(edit moves, time, [:fader(false), :motor(false), :cue(figure.band.start() + 3 * degree)])
  add(edit moves, time + min(cueing_ms - 100, start_ms), [
    :grab(home),
    :fader(figure.starts_open),
    :motor(scratch == :drop),
  ])
  for elapsed in 0..phrase_ms by step_ms {
    if not (start_ms < elapsed <= start_ms + scratching_ms) {
      add(edit moves, time + elapsed, [:wait])
    }
  }

  for tick in 0..scratching_ticks by 2 * figure.stroke_ticks {
    (start, end) = (ms_of(tick, tempo), ms_of(tick + 2 * figure.stroke_ticks, tempo))
    add_figure(edit moves, scratch, figure, time + start_ms + start, (end - start) / 2)
  }

  add(edit moves, time + phrase_ms - step_ms, [:motor(false), :let_go, :wait])
}

fn add(edit moves: List<Move>, time: Int, inputs: [Input]) {
  for input in inputs { moves.push(Move { time, input }) }
}

// The push and the pull take `ms` each.
fn add_figure(edit moves: List<Move>, scratch: Scratch, figure: Figure, time: Int, ms: Int) {
  length = if scratch == :drop { run_length(ms) } else { figure.degrees * degree }
  for step in 1..=ms.ceil_div(step_ms) {
    elapsed = min(step * step_ms, ms)
    progress = F64(elapsed) / F64(ms)
    out = travel(length, progress, scratch == :clover)

    // A drop is pulled back early, so that the record is still when it's let go again.
    back = travel(
      length,
      if scratch == :drop { F64(elapsed) / F64(ms - settling_ms) } else { progress },
      scratch is :tear | :clover,
    )
    add(edit moves, time + elapsed, [if scratch == :drop { :wait } else { to(out) }])
    add(edit moves, time + ms + elapsed, [to(length - back)])
  }

  // In a drop, it's the motor that takes the record forward.
  if scratch == :drop {
    add(edit moves, time, [:let_go])
    add(edit moves, time + ms, [:grab(groove.angle_of(home + length))])
  }

  for index, percent in figure.flips {
    add(edit moves, time + ms * percent / 100, [:fader(figure.starts_open == (index % 2 == 1))])
  }
}

fn to(distance: Int) -> Input { :drag(groove.angle_of(home + distance)) }

// A hand speeds up and slows down smoothly. To tear, it does that twice, with a stop in between.
fn travel(length: Int, progress: F64, is_torn: Bool) -> Int {
  share = if is_torn {
    (ease(progress / 0.38) + ease((progress - 0.62) / 0.38)) / 2.0
  } else {
    ease(progress)
  }

  (F64(length) * share).round().to_int_clamped()
}

fn ease(progress: F64) -> F64 { (1.0 - (pi * progress.clamp(0.0, 1.0)).cos()) / 2.0 }

// What the chart would show after these phrases, on a deck of their own.
pub fn rehearse(phrases: [Scratch], tempo: Tempo = pulse.usual_tempo) -> Tape {
  var player = Deck(), recording = Tape()
  for move in perform(phrases, 0, tempo) { recording.add(player.take_input(move.time, move.input)) }
  recording
}
