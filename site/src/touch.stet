// Follows a pointer round the record. Both ends of each move are measured from where the spindle is
// now, so if the deck shifts or changes size under the pointer, that's no part of the move.
import math { tau }
import ./groove { Angle }

// Close to the spindle, the smallest slip of the pointer would spin the record wildly.
const spindle_share = 0.05

// In pixels from the window's top left corner.
pub data Point { x: F64, y: F64 }

// Where the record is drawn.
pub data Disc { center: Point, width: F64 }

// The angle goes clockwise from the top. A point on the spindle has none.
fn Disc.angle_at(self, point: Point) -> Angle? {
  (right, up) = (point.x - @center.x, @center.y - point.y)
  if right.hypot(up) < @width * spindle_share { return none }
  groove.angle_of((right.atan2(up) / tau * F64(groove.turn)).round().to_int_clamped())
}

pub type Touch {
  // The angle at which it came down, plus all that it has moved since.
  pub readonly hand: Angle,
  pub readonly at: Point,
  // While it's on the spindle, this is the angle that it came in from.
  entry: Angle? = none,
}

pub fn begin(at: Point, disc: Disc) -> Touch? { Touch { hand: try disc.angle_at(at), at } }

pub fn Touch.move_to(edit self, to: Point, disc: Disc) {
  // Wherever the deck has gone, a pointer that keeps its place turns nothing.
  claim if identical(to, old @at) { @hand == old @hand }
  claim identical(@at, to)

  (before, after) = (disc.angle_at(@at) else @entry, disc.angle_at(to))
  if before is some(from) and after is some(angle) { @hand = groove.angle_of(@hand + angle - from) }
  @entry = if after is none { before } else { none }
  @at = to
}

// The window has moved or been zoomed, so the same place on the screen is another point in it.
pub fn Touch.find_again(edit self, at: Point) { @at = at }
