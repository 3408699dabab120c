// How the duck performs each scratch. A routine is only a list of inputs, so the deck judges the
// duck just as it judges anyone else.
import math { pi }
import ./deck { Deck, Input }
import ./groove { degree }
import ./pulse { Pulse, Tempo }
import ./records { Band }
import ./scratches { Scratch }
import ./tape { Tape }

// What "Let the duck play" performs.
pub const ducks_set: List<Scratch> = [
  :baby, :stab, :chirp, :tear, :orbit, :transformer, :scribble, :double_orbit, :crab, :drop,
]

// The routines are written in ticks, which are equal parts of a beat.
const ticks_per_beat = 24

// A phrase is one bar. The duck cues the sound, scratches for three beats, and lets go. A cue takes
// as long at any tempo, and fits in a beat at the fastest.
const phrase_ticks = pulse.beats_per_bar * ticks_per_beat
const scratching_ticks = 3 * ticks_per_beat
const cueing_ms = 450

// The duck's foot comes down this long before the cueing is up. A grab would cut the cue short,
// but by then it has had the 300 ms that the longest takes.
const poised_ms = 100

// Each sound begins with 6° of silence. The duck cues to the middle of that, so it turns round
// clear of the sound and of the one before.
const into_silence = 3 * degree

// Each half of a torn stroke takes this share of its time. What's left between them is 90 ms at the
// fastest tempo, which is long enough for a stop.
const torn_share = 0.38

// A hurried pull ends this much early, so that the record is still when it's let go again.
const settling_ms = 130

pub const step_ms = 5
const home = 270 * degree

pub data Move { time: Int, input: Input }

type Pace = smooth | torn | hurried

// The record goes forward by a push, or else as far as the motor takes it.
type WayOut = push(degrees: Int, pace: Pace) | run

// `flips` are when the fader moves. Each is a percentage of a stroke, so the pull starts at 100.
data Figure {
  band: Band,
  stroke_ticks: Int,
  out: WayOut,
  pull: Pace,
  starts_open: Bool,
  flips: List<Int>,
}

fn Figure.new(
  band: Band,
  stroke_ticks: Int,
  out: WayOut,
  pull: Pace,
  starts_open: Bool = true,
  take flips: List<Int> = [],
) -> Figure {
  Figure { band, stroke_ticks, out, pull, starts_open, flips }
}

table figure_of(scratch: Scratch, tempo: Tempo) -> Figure {
  :scribble     | _ => Figure(:vowel, scribble_ticks(tempo), :push(22, :smooth), :smooth)
  :baby         | _ => Figure(:quack, 12, :push(52, :smooth), :smooth)
  :tear         | _ => Figure(:vowel, 18, :push(90, :smooth), :torn)
  :clover       | _ => Figure(:chatter, 18, :push(80, :torn), :torn)
  :stab         | _ => Figure(:quack, 12, :push(56, :smooth), :smooth, starts_open: false, flips: [20, 80])
  :chirp        | _ => Figure(:quack, 12, :push(52, :smooth), :smooth, flips: [70, 130])
  :drop         | _ => Figure(:quack, 18, :run, :hurried, flips: [85, 199])
  :flare        | _ => Figure(:splash, 12, :push(64, :smooth), :smooth, flips: [42, 60])
  :orbit        | _ => Figure(:vowel, 12, :push(70, :smooth), :smooth, flips: [42, 60, 142, 160])
  :double_orbit | _ => Figure(:vowel, 18, :push(100, :smooth), :smooth, flips: [30, 41, 59, 70, 130, 141, 159, 170])
  :transformer  | _ => Figure(:vowel, 18, :push(100, :smooth), :smooth, starts_open: false, flips: [20, 42, 58, 80, 120, 142, 158, 180])
  :crab         | _ => Figure(:vowel, 18, :push(100, :smooth), :smooth, flips: [24, 31, 39, 46, 54, 61, 69, 76])
}

fn ms_of(ticks: Int, tempo: Tempo) -> Int {
  pulse.length_ms(tempo, ticks, per_beat: ticks_per_beat)
}

// A scribble that slowed down with the beat would become a baby, so a slow beat has more of them.
fn scribble_ticks(tempo: Tempo) -> Int {
  if ms_of(3, tempo) <= scratches.quick_ms { 3 } else { 2 }
}

// One bar of a scratch, which sets off this long after the cue is asked for.
data Phrase { scratch: Scratch, start_ms: Int = cueing_ms }

pub fn perform(program: [Scratch], start_time: Int, tempo: Tempo) -> List<Move> {
  moves_for(program.map(scratch => Phrase { scratch }), start_time, tempo)
}

// The duck waits for the first beat that leaves it time to cue. A drill goes by when a try is first
// heard, so that's what falls on the beat, and the duck sets off a little before.
pub fn perform_on_beat(program: [Scratch], now: Int, timing: Pulse) -> List<Move> {
  start_time = timing.time_of(timing.next_beat(now + cueing_ms)) - cueing_ms
  phrases = program.map(scratch => Phrase {
    scratch,
    start_ms: cueing_ms - ms_until_heard(scratch, timing.tempo),
  })

  moves_for(phrases, start_time, timing.tempo)
}

// How long the duck takes from setting off to being heard, which it finds on a deck of its own.
fn ms_until_heard(scratch: Scratch, tempo: Tempo) -> Int {
  var player = Deck()
  for move in moves_for([Phrase { scratch }], 0, tempo) {
    _ = player.take_input(move.time, move.input)
    if player.try_under_way() is some(heard_at) { return heard_at - cueing_ms }
  }

  panic("the duck's {scratch.name} is never heard")
}

fn moves_for(phrases: [Phrase], start_time: Int, tempo: Tempo) -> List<Move> {
  var moves = List<Move>()
  for index, phrase in phrases {
    add_phrase(edit moves, phrase, start_time + ms_of(index * phrase_ticks, tempo), tempo)
  }

  moves.sort_by(move => move.time)
  moves
}

fn add_phrase(edit moves: List<Move>, phrase: Phrase, time: Int, tempo: Tempo) {
  (figure, start_ms) = (figure_of(phrase.scratch, tempo), phrase.start_ms)
  (phrase_ms, scratching_ms) = (ms_of(phrase_ticks, tempo), ms_of(scratching_ticks, tempo))
  add(edit moves, time, [:fader(false), :motor(false), :cue(figure.band.start() + into_silence)])
  add(edit moves, time + min(cueing_ms - poised_ms, start_ms), [
    :grab(home),
    :fader(figure.starts_open),
    :motor(figure.out == :run),
  ])
  for elapsed in 0..phrase_ms by step_ms {
    if not (start_ms < elapsed <= start_ms + scratching_ms) {
      add(edit moves, time + elapsed, [:wait])
    }
  }

  for tick in 0..scratching_ticks by 2 * figure.stroke_ticks {
    (start, end) = (ms_of(tick, tempo), ms_of(tick + 2 * figure.stroke_ticks, tempo))
    add_figure(edit moves, figure, time + start_ms + start, (end - start) / 2)
  }

  add(edit moves, time + phrase_ms - step_ms, [:motor(false), :let_go, :wait])
}

fn add(edit moves: List<Move>, time: Int, inputs: [Input]) {
  for input in inputs { moves.push(Move { time, input }) }
}

// The way out and the pull take `ms` each.
fn add_figure(edit moves: List<Move>, figure: Figure, time: Int, ms: Int) {
  steps = List.filled_by(ms.ceil_div(step_ms), step => min((step + 1) * step_ms, ms))
  length = figure.out.length(ms)
  match figure.out {
    :push(_, pace) => for elapsed in steps {
      add(edit moves, time + elapsed, [to(pace.travel(length, elapsed, ms))])
    }
    :run => {
      add(edit moves, time, [:let_go])
      for elapsed in steps { add(edit moves, time + elapsed, [:wait]) }
      add(edit moves, time + ms, [:grab(groove.angle_of(home + length))])
    }
  }

  for elapsed in steps {
    add(edit moves, time + ms + elapsed, [to(length - figure.pull.travel(length, elapsed, ms))])
  }

  for index, percent in figure.flips {
    add(edit moves, time + ms * percent / 100, [:fader(figure.starts_open == (index % 2 == 1))])
  }
}

// The motor loses 80 ms in getting a still record up to speed.
table WayOut.length(self, ms: Int) -> Int {
  :push(degrees, _) | _ => degrees * degree
  :run              | _ => (ms - 80) * groove.samples_per_ms
}

fn to(distance: Int) -> Input { :drag(groove.angle_of(home + distance)) }

// How far a stroke of `ms` has got. A hand speeds up and slows down smoothly. To tear, it does that
// twice, with a stop in between.
fn Pace.travel(self, length: Int, elapsed: Int, ms: Int) -> Int {
  progress = F64(elapsed) / F64(ms)
  share = match self {
    :smooth => ease(progress)
    :torn =>
      (ease(progress / torn_share) + ease((progress - (1.0 - torn_share)) / torn_share)) / 2.0
    :hurried => ease(F64(elapsed) / F64(ms - settling_ms))
  }

  (F64(length) * share).round().to_int_clamped()
}

fn ease(progress: F64) -> F64 { (1.0 - (pi * progress.clamp(0.0, 1.0)).cos()) / 2.0 }

// What the chart would show after these scratches, on a deck of their own.
pub fn rehearse(program: [Scratch], tempo: Tempo = pulse.usual_tempo) -> Tape {
  var player = Deck(), recording = Tape()
  for move in perform(program, 0, tempo) { recording.add(player.take_input(move.time, move.input)) }
  recording
}
