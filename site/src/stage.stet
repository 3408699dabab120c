// The deck as the player and the duck share it. The duck's moves wait in here, so they can reach
// the deck only as the duck's.
import ./deck { Attempt, Deck, Input, Outcome }
import ./routines { Move }

pub type Performer = player | duck

// Whether the duck made any step from the start of the first stroke to the end of the pull. Each
// reading has a performer, and a step belongs to the reading that it ends at.
pub spec fn has_ducks_step(attempt: Attempt, performers: [Performer]) -> Bool {
  any i in attempt.out.first + 1..=attempt.back.last { performers.get(i) == Performer.duck }
}

// What came of an input. Only this file can make one, so nothing else decides whose an attempt is.
pub type Played {
  pub readonly outcome: Outcome,
  pub readonly is_ducks: Bool,
  // Time passed, and nothing else happened.
  pub readonly is_idle: Bool,
  pub readonly performers: ProofOnly<List<Performer>>,
}
  claim if @outcome.attempt is some(attempt) { @is_ducks == has_ducks_step(attempt, @performers) }

pub type Stage {
  pub readonly deck: Deck = Deck(),
  // What the duck has still to do.
  moves: Deque<Move> = Deque(),
  // How many inputs there have been, and which of them was the duck's latest, or 0.
  inputs: Int = 0,
  ducks_latest: Int = 0,
  // Who made each reading in the deck's history.
  pub readonly performers: ProofOnly<List<Performer>> = proof_only([Performer.player]),
}
  claim @performers.size == @deck.splitter.history.size == @inputs + 1
  claim 0 <= @ducks_latest <= @inputs
    and (@ducks_latest == 0 or @performers[@ducks_latest] == :duck)
  claim every i in @ducks_latest + 1..=@inputs { @performers[i] == :player }

pub fn Stage.new() -> Stage { Stage {} }

pub fn Stage.take_input(edit self, performer: Performer, time: Int, input: Input) -> Played {
  claim @performers == old @performers + [performer] and result.performers == @performers
  claim @deck.splitter.history == old @deck.splitter.history + [result.outcome.reading]
  claim identical(@moves, old @moves)

  before = @deck.platter.position
  outcome = @deck.take_input(time, input)
  is_idle = input == :wait and outcome.reading.position == before

  // An attempt comes out one input after its last step, so this input isn't part of it.
  is_ducks = outcome.attempt is some(attempt) and @ducks_latest > attempt.out.first
  @inputs += 1
  if performer == :duck { @ducks_latest = @inputs }
  @performers = proof_only(@performers + [performer])
  Played { outcome, is_ducks, is_idle, performers: @performers }
}

// Replaces whatever the duck had still to do.
pub fn Stage.give_duck(edit self, moves: [Move]) {
  claim @performers == old @performers

  @moves = Deque()
  for move in moves { @moves.push_back(move) }
}

pub fn Stage.is_duck_done(self) -> Bool { @moves.is_empty() }

// Makes the duck's next move, if that's due.
pub fn Stage.play_ducks_move(edit self, now: Int) -> Played? {
  claim if result is some(played) {
    @performers == old @performers + [Performer.duck] and played.performers == @performers
  } else {
    identical(self, old self)
  }

  move = try @moves.first()
  if move.time > now { return none }
  _ = @moves.pop_front()
  @take_input(:duck, move.time, move.input)
}

// The duck drops what it had still to do, catches the record and lets it go. It leaves the fader
// and the motor as it's told.
pub fn Stage.stop_duck(edit self, is_open: Bool, is_motor_on: Bool) -> List<Played> {
  // Nothing that the duck set going carries on, so whatever the record does next is the player's.
  claim @deck.platter.speed == 0
  claim @deck.platter.drive == :free
  claim @deck.splitter.current is none
  claim @performers == old @performers + [Performer.duck, :duck, :duck, :duck]

  @moves = Deque()
  now = @deck.time()
  [
    @take_input(:duck, now, :grab(0)),
    @take_input(:duck, now, :let_go),
    @take_input(:duck, now, :fader(is_open)),
    @take_input(:duck, now, :motor(is_motor_on)),
  ]
}
