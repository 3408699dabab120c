// Follows a pointer round the record. Both ends of each move are measured from where the spindle is
// now, so if the deck shifts or changes size under the pointer, that's no part of the move. Nor is
// it if the window moves or is zoomed.
import math { tau }
import ./groove { Angle }

// Close to the spindle, the smallest slip of the pointer would spin the record wildly.
const spindle_share = 0.05

// In pixels from the window's top left corner, unless it says otherwise.
pub data Point { x: F64, y: F64 }

// With `!=`, a NaN would be apart from itself, and `follow` couldn't keep its claim.
fn Point.is_apart_from(self, other: Point) -> Bool {
  @x < other.x or @x > other.x or @y < other.y or @y > other.y
}

// Where the record is drawn.
pub data Disc { center: Point, width: F64 }

// How the window lies on the screen. If any of this changes, the same place on the screen is
// another point in the window.
pub data Viewport {
  corner_on_screen: Point,
  toolbar_height: F64,
  pixel_ratio: F64,
  pinch_scale: F64,
  pinch_offset: Point,
}

// Where a pointer is, and how things stand around it.
pub data Sighting { at: Point, on_screen: Point, viewport: Viewport, disc: Disc }

// The angle goes clockwise from the top. A point on the spindle has none.
fn Disc.angle_at(self, point: Point) -> Angle? {
  (right, up) = (point.x - @center.x, @center.y - point.y)
  if right.hypot(up) < @width * spindle_share { return none }
  groove.angle_of((right.atan2(up) / tau * F64(groove.turn)).round().to_int_clamped())
}

pub type Touch {
  // The angle at which it came down, plus all that it has moved since.
  pub readonly hand: Angle,
  at: Point,
  // How things stood when it last moved.
  on_screen: Point,
  viewport: Viewport,
  // While it's on the spindle, this is the angle that it came in from.
  entry: Angle? = none,
}

pub fn begin(seen: Sighting) -> Touch? {
  hand = try seen.disc.angle_at(seen.at)
  Touch { hand, at: seen.at, on_screen: seen.on_screen, viewport: seen.viewport }
}

pub fn Touch.follow(edit self, seen: Sighting) {
  // Rule: Only your hand's own movement, or a cue, turns a record that you're holding.
  // Wherever the deck has gone, a pointer that keeps its place turns nothing.
  claim if identical(seen.at, old @at) { @hand == old @hand }
  claim identical(@at, seen.at)

  // A scroll repeats the pointer's last point, which says nothing of where it is on the screen.
  if seen.at.is_apart_from(@at) {
    if seen.viewport != @viewport { @at = @found_again(seen) }
    @on_screen = seen.on_screen
    @viewport = seen.viewport
  }

  (before, after) = (seen.disc.angle_at(@at) else @entry, seen.disc.angle_at(seen.at))
  if before is some(from) and after is some(angle) { @hand = groove.angle_of(@hand + angle - from) }
  @entry = if after is none { before } else { none }
  @at = seen.at
}

// The point that's now at the pointer's last place on the screen.
fn Touch.found_again(self, seen: Sighting) -> Point {
  Point {
    x: seen.at.x - seen.on_screen.x + @on_screen.x,
    y: seen.at.y - seen.on_screen.y + @on_screen.y,
  }
}
