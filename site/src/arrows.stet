// A hand that's worked by the left and right arrow keys, for anyone without a pointer to drag.
import ./booth
import ./groove { Angle }
import ./strokes { Direction }

// In samples a millisecond. The hand gains or loses one of those in each millisecond.
const top_speed = 64

// The hand stays on the record this long after the last key, so that a stroke can stop and go on.
const linger_ms = 400.0

var held = Set<Direction>()
var angle: Angle = 0
var speed = 0
var moved_at = 0.0
var lifted_at = 0.0

pub fn press(direction: Direction, stamp: F64) {
  if booth.hand != booth.Hand.arrows {
    @speed = 0
    @moved_at = stamp
    booth.grab(:arrows, @angle, stamp)
  }

  move(stamp)
  @held.add(direction)
}

pub fn lift(direction: Direction, stamp: F64) {
  move(stamp)
  @held.swap_remove(direction)
  @lifted_at = stamp
}

pub fn lift_all() { @held = Set() }

pub fn are_all_up() -> Bool { @held.is_empty() }

// Brings the hand up to date, at each key and each frame.
fn move(stamp: F64) {
  wanted = top_speed * (Int(@held.has(:forward)) - Int(@held.has(:back)))
  for _ in 0..(stamp.round() - @moved_at.round()).to_int_clamped(0, 200) {
    @speed += (wanted - @speed).clamp(-1, 1)
    @angle = groove.angle_of(@angle + @speed)
  }

  @moved_at = max(@moved_at, stamp)
  booth.drag(:arrows, @angle, stamp)
}

pub fn on_frame(stamp: F64) {
  move(stamp)
  if are_all_up() and stamp - @lifted_at > linger_ms { booth.let_go(:arrows, stamp) }
}
