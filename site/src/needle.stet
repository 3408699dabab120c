// Turns the deck's readings into sound, on the audio thread. The needle follows the platter's
// position and never adds up speeds, so it can't drift away from it. It runs a little behind the
// page, so that it always has a reading ahead to move toward.
import ./groove { Groove }
import ./strokes { Reading }

const sample_ms = 1.0 / F64(groove.samples_per_ms)

// The needle's lead is the time between frames, plus this much for the audio thread's own bursts.
const margin_ms = 22.0

// Further out of step than this, the needle skips. Nearer, it changes pace by too little to hear.
const longest_lag_ms = 120.0
const hurry_per_ms = 0.0005

// If the page stalls, time runs on for this long, so that the beat doesn't stumble.
const overrun_ms = 150.0

// The record has some give, as on a slipmat, which rounds off the corners between readings.
const give = sample_ms / 5.0

// The fader takes a millisecond and a half, which is sharp but doesn't pop.
const fader_step = sample_ms / 1.5

// The rumble is the groove's recent level. It moves by this share at each sample, so it has all but
// forgotten what was played this many samples ago.
const rumble_share = 0.004
const rumble_memory = 2000

data Waypoint { time: F64, position: F64 }
data Flip { time: F64, is_open: Bool }

pub type Needle {
  pressing: Groove,
  latest: Reading = Reading {},
  passed: Waypoint = Waypoint { time: 0.0, position: 0.0 },
  waypoints: Deque<Waypoint> = Deque(),
  flips: Deque<Flip> = Deque(),
  // The deck's time that's being played, and the latest that the page has told of.
  pub readonly time: F64 = 0.0,
  known_time: F64 = 0.0,
  frame_ms: F64 = 17.0,
  lag_ms: F64 = 0.0,
  slipmat: F64 = 0.0,
  position: F64 = 0.0,
  is_open: Bool = true,
  volume: F64 = 1.0,
  rumble: F64 = 0.0,
}

pub fn Needle.new(take pressing: Groove) -> Needle { Needle { pressing } }

pub fn Needle.change_record(edit self, take pressing: Groove) {
  // The needle keeps its place, its time and the readings that it has yet to play.
  claim identical(self, Needle { ..old self, pressing: old pressing, rumble: @rumble })

  @pressing = pressing
  @settle_rumble()
}

// The rumble of another record or another place would come out as a pop, even from a still record.
// So this works out what it would be, had this groove been playing at the present speed.
fn Needle.settle_rumble(edit self) {
  speed = give * (@slipmat - @position)
  for ago in reverse 0..rumble_memory {
    level = level_at(@pressing, @position - speed * F64(ago))
    @rumble += rumble_share * (level - @rumble)
  }
}

// Takes the readings since the last frame, and the time of this one.
pub fn Needle.follow(edit self, readings: [Reading], now: Int) {
  for reading in readings {
    is_flip = reading.is_open != @latest.is_open
    if is_flip {
      @flips.push_back(Flip { time: F64(reading.time), is_open: reading.is_open })
    }

    // When the fader moves, the hand's position is an old one, and would put a kink in the sound.
    if not (is_flip and reading.mover == :hand) {
      @waypoints.push_back(Waypoint { time: F64(reading.time), position: F64(reading.position) })
    }

    @latest = reading
  }

  is_first = @known_time == 0.0
  @keep_time(F64(now))
  @catch_up()

  // The record may have been moved before the sound could start.
  if is_first {
    @position = @platter_position()
    @slipmat = @position
    @settle_rumble()
  }
}

pub fn Needle.is_running(self) -> Bool { @time < @known_time + overrun_ms }

fn Needle.keep_time(edit self, now: F64) {
  @frame_ms += 0.05 * (min(now - @known_time, 50.0) - @frame_ms)
  lag = now - @frame_ms - margin_ms - @time
  if not @is_running() or lag.abs() > longest_lag_ms {
    @time += lag
  } else {
    @lag_ms += 0.05 * (lag - @lag_ms)
  }

  @known_time = now
}

fn Needle.catch_up(edit self) {
  while @waypoints.first() is some(next) and next.time <= @time {
    @passed = next
    _ = @waypoints.pop_front()
  }

  while @flips.first() is some(next) and next.time <= @time {
    @is_open = next.is_open
    _ = @flips.pop_front()
  }
}

fn Needle.platter_position(self) -> F64 {
  next = @waypoints.first() else return @passed.position
  if @time <= @passed.time { return @passed.position }
  share = (@time - @passed.time) / (next.time - @passed.time)
  @passed.position + (next.position - @passed.position) * share
}

pub fn Needle.next_sample(edit self) -> F64 {
  @time = min(@time + sample_ms * (1.0 + @lag_ms * hurry_per_ms), @known_time + overrun_ms)
  @catch_up()

  from = @position
  @slipmat += give * (@platter_position() - @slipmat)
  @position += give * (@slipmat - @position)
  level = trace_groove(@pressing, from, @position)

  // A record that's standing still makes no sound, whatever sample it has stopped on.
  @rumble += rumble_share * (level - @rumble)
  @volume += ((if @is_open { 1.0 } else { 0.0 }) - @volume).clamp(-fader_step, fader_step)
  (level - @rumble) * @volume
}

// The groove's mean level between two positions. Reading only one would make a fast stroke harsh.
fn trace_groove(pressing: Groove, from: F64, to: F64) -> F64 {
  count = (to - from).abs().round().to_int_clamped(1, 8)
  var sum = 0.0
  for step in 1..=count {
    sum += level_at(pressing, from + (to - from) * F64(step) / F64(count))
  }

  sum / F64(count)
}

fn level_at(pressing: Groove, position: F64) -> F64 {
  whole = position.floor().to_int_clamped()
  (before, after) = (F64(pressing.sample_at(whole)), F64(pressing.sample_at(whole + 1)))
  before + (after - before) * (position - F64(whole))
}
