// A test writes down what it plays as a list of moves, which are inputs and their times in
// milliseconds. The same list can be given to a bare deck, to a drill or to the page.
import ../deck { Attempt, Deck, Input, Outcome }
import ../groove { degree }
import ../records { Band }
import ../routines { Move }

pub fn at(time: Int, input: Input) -> List<Move> { [Move { time, input }] }

pub fn to(degrees: Int) -> Input { :drag(groove.angle_of(degrees * degree)) }

pub fn spaced(from: Int, inputs: [Input], apart: Int = 50) -> List<Move> {
  List.filled_by(inputs.size, i => Move { time: from + apart * i, input: inputs[i] })
}

// Moves to each of these angles, 50 ms apart.
pub fn moving(from: Int, angles: [Int]) -> List<Move> { spaced(from, angles.map(to)) }

pub fn babies(times: [Int]) -> List<Move> {
  times.flat_map(time => moving(time, [15, 30, 45, 60, 45, 30, 15, 0]))
}

// Where a hand is, to a third of a degree, as it pushes and pulls over and over, easing in and out.
pub fn eased_angle(degrees: Int, stroke_ms: Int, time: Int) -> Int {
  x = F64(time % stroke_ms) / F64(stroke_ms)
  gone = x * x * x * (10.0 - 15.0 * x + 6.0 * x * x)
  share = if time / stroke_ms % 2 == 0 { gone } else { 1.0 - gone }
  (F64(3 * degrees) * share).round().to_int_clamped() * degree / 3
}

// A frame every 10 ms, from 0 until just before this time.
pub fn frames(until: Int) -> List<Move> {
  spaced(0, List.filled(until / 10, Input.wait), apart: 10)
}

pub fn end_of(moves: [Move]) -> Int { moves.last()?.time else 0 }

// Joins these parts, with the times of each counted from the last move before it.
pub fn in_turn(parts: [List<Move>]) -> List<Move> {
  var moves = List<Move>()
  for part in parts {
    start = end_of(moves)
    moves += part.map(move => Move { ..move, time: start + move.time })
  }

  moves
}

// Moves that have the same time stay in their order.
pub fn in_time_order(moves: [Move]) -> List<Move> { moves.sorted_by(move => move.time) }

// What comes of each move, on a new deck.
pub fn outcomes_of(moves: [Move]) -> List<Outcome> {
  var player = Deck()
  in_time_order(moves).map(move => player.take_input(move.time, move.input))
}

pub fn attempts_in(moves: [Move]) -> List<Attempt> {
  outcomes_of(moves).filter_map(outcome => outcome.attempt)
}

pub fn name_of(attempt: Attempt) -> Text { attempt.scratch?.name else "no name" }

pub fn names_in(moves: [Move]) -> List<Text> { attempts_in(moves).map(name_of) }

// The sound that's under the needle at this position.
pub fn band_at(position: Int) -> Band {
  angle = groove.angle_of(position)
  Band.all.last_where(band => band.start() <= angle) else panic("the first band starts at 0")
}
