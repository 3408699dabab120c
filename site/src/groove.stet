// The record has one locked groove, which is exactly one turn long. A position counts the samples
// that have passed under the needle. It's a whole number, so rounding errors can't build up in it.

pub const sample_rate = 48_000
pub const samples_per_ms = sample_rate / 1000

// At 33⅓ rpm a turn takes 1.8 seconds.
pub const turn = 1800 * samples_per_ms
pub const degree = turn / 360

pub type Angle = Int where 0 <= it < turn

pub fn angle_of(position: Int) -> Angle {
  claim (position - result) % turn == 0

  position.floor_mod(turn)
}

// The shortest way round from one angle to another, which is negative if that's backward.
pub fn shortest_way(from: Angle, to: Angle) -> Int {
  claim (from + result - to) % turn == 0
  claim -turn / 2 <= result < turn / 2

  angle_of(to - from + turn / 2) - turn / 2
}

// Nothing can change a groove once it has been pressed.
pub type Groove { pub readonly samples: List<F32> } where samples.size == turn

pub fn Groove.new(take samples: List<F32>) -> Groove {
  require samples.size == turn

  Groove { samples }
}

pub fn Groove.sample_at(self, position: Int) -> F32 { @samples[angle_of(position)] }

// However many turns the platter has made, either way, an angle points to its own sample.
pub proof fn an_angle_keeps_its_sample(groove: Groove, angle: Angle, turns: Int, position: Int) {
  require position == angle + turns * turn
  claim identical(groove.sample_at(position), groove.samples[angle])
}
