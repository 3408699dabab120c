// When the beats fall, in the deck's time. The drums, the duck, the chart and a drill all go by
// this.

pub const slowest = 60
pub const fastest = 120
pub const tempo_step = 5

// In beats a minute.
pub type Tempo = Int where slowest <= it <= fastest and it % tempo_step == 0

pub const usual_tempo: Tempo = 100
pub const beats_per_bar = 4
pub const minute_ms = 60_000

// How long some beats take, or some equal parts of one, to the nearest millisecond. A beat is
// seldom a whole number of those, so adding up single beats would drift.
pub fn length_ms(tempo: Tempo, count: Int, per_beat: Int = 1) -> Int {
  (2 * count * minute_ms + tempo * per_beat).floor_div(2 * tempo * per_beat)
}

// Beat 0 falls at `start`, and is the top of a bar.
pub data Pulse { tempo: Tempo = usual_tempo, start: Int = 0 }

pub fn Pulse.time_of(self, beat: Int) -> Int {
  // It's within half a millisecond of the true time, however many beats have gone by.
  claim 2 * ((result - @start) * @tempo - beat * 60_000).abs() <= @tempo

  @start + length_ms(@tempo, beat)
}

// The number of the first beat that isn't before this time.
pub fn Pulse.next_beat(self, time: Int) -> Int {
  claim @time_of(result - 1) < time <= @time_of(result)

  ((2 * (time - @start) - 1) * @tempo).ceil_div(2 * minute_ms)
}
