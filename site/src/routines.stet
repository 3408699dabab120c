// How the duck performs each scratch. A routine is only a list of inputs, so the deck judges the
// duck just as it judges anyone else.
import math { pi }
import ./deck { Deck, Input }
import ./groove { degree }
import ./records { Band }
import ./scratches { Scratch }
import ./tape { Tape }

// A phrase is one bar. The duck cues the sound, scratches for three beats, and lets go.
pub const phrase_ms = 2400
pub const cueing_ms = 450
const scratching_ms = 1800

pub const step_ms = 5
const home = 270 * degree

pub data Move { time: Int, input: Input }

// `flips` are when the fader moves. Each is a percentage of a stroke, so the pull starts at 100.
data Figure { band: Band, degrees: Int, stroke_ms: Int, starts_open: Bool, flips: List<Int> }

fn Figure.new(
  band: Band,
  degrees: Int,
  stroke_ms: Int,
  starts_open: Bool = true,
  take flips: List<Int> = [],
) -> Figure {
  Figure { band, degrees, stroke_ms, starts_open, flips }
}

table figure_of(scratch: Scratch) -> Figure {
  :scribble     => Figure(:vowel, 22, 75)
  :baby         => Figure(:quack, 52, 300)
  :tear         => Figure(:vowel, 90, 450)
  :clover       => Figure(:chatter, 80, 450)
  :stab         => Figure(:quack, 56, 300, starts_open: false, flips: [20, 80])
  :chirp        => Figure(:quack, 52, 300, flips: [70, 130])
  :drop         => Figure(:quack, 74, 450, flips: [85, 199])
  :flare        => Figure(:splash, 64, 300, flips: [42, 60])
  :orbit        => Figure(:vowel, 70, 300, flips: [42, 60, 142, 160])
  :double_orbit => Figure(:vowel, 100, 450, flips: [30, 41, 59, 70, 130, 141, 159, 170])
  :transformer  => Figure(:vowel, 100, 450, starts_open: false, flips: [20, 42, 58, 80, 120, 142, 158, 180])
  :crab         => Figure(:vowel, 100, 450, flips: [24, 31, 39, 46, 54, 61, 69, 76])
}

pub fn perform(phrases: [Scratch], start_time: Int) -> List<Move> {
  var moves = List<Move>()
  for index, scratch in phrases {
    add_phrase(edit moves, scratch, start_time + index * phrase_ms)
  }

  moves.sort_by(move => move.time)
  moves
}

fn add_phrase(edit moves: List<Move>, scratch: Scratch, time: Int) {
  figure = figure_of(scratch)
  add(edit moves, time, [:fader(false), :motor(false), :cue(figure.band.start() + 3 * degree)])
  add(edit moves, time + cueing_ms - 100, [
    :grab(home),
    :fader(figure.starts_open),
    :motor(scratch == :drop),
  ])
  for elapsed in 0..phrase_ms by step_ms {
    if not (cueing_ms < elapsed <= cueing_ms + scratching_ms) {
      add(edit moves, time + elapsed, [:wait])
    }
  }

  for elapsed in 0..scratching_ms by 2 * figure.stroke_ms {
    add_figure(edit moves, scratch, figure, time + cueing_ms + elapsed)
  }

  add(edit moves, time + phrase_ms - step_ms, [:motor(false), :let_go, :wait])
}

fn add(edit moves: List<Move>, time: Int, inputs: [Input]) {
  for input in inputs { moves.push(Move { time, input }) }
}

fn add_figure(edit moves: List<Move>, scratch: Scratch, figure: Figure, time: Int) {
  (length, ms) = (figure.degrees * degree, figure.stroke_ms)
  for elapsed in step_ms..=ms by step_ms {
    progress = F64(elapsed) / F64(ms)
    out = travel(length, progress, scratch == :clover)

    // A drop is pulled back early, so that the record is still when it's let go again.
    back = travel(
      length,
      if scratch == :drop { progress * 1.4 } else { progress },
      scratch is :tear | :clover,
    )
    add(edit moves, time + elapsed, [if scratch == :drop { :wait } else { to(out) }])
    add(edit moves, time + ms + elapsed, [to(length - back)])
  }

  // In a drop, it's the motor that takes the record forward.
  if scratch == :drop {
    add(edit moves, time, [:let_go])
    add(edit moves, time + ms, [:grab(groove.angle_of(home + length))])
  }

  for index, percent in figure.flips {
    add(edit moves, time + ms * percent / 100, [:fader(figure.starts_open == (index % 2 == 1))])
  }
}

fn to(distance: Int) -> Input { :drag(groove.angle_of(home + distance)) }

// A hand speeds up and slows down smoothly. To tear, it does that twice, with a stop in between.
fn travel(length: Int, progress: F64, is_torn: Bool) -> Int {
  share = if is_torn {
    (ease(progress / 0.38) + ease((progress - 0.62) / 0.38)) / 2.0
  } else {
    ease(progress)
  }

  (F64(length) * share).round().to_int_clamped()
}

fn ease(progress: F64) -> F64 { (1.0 - (pi * progress.clamp(0.0, 1.0)).cos()) / 2.0 }

// What the chart would show after these phrases, on a deck of their own.
pub fn rehearse(phrases: [Scratch]) -> Tape {
  var player = Deck(), recording = Tape()
  for move in perform(phrases, 0) { recording.add(player.take_input(move.time, move.input)) }
  recording
}
