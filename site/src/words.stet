// What the page calls things.
import ./groove
import ./scratches { Scratch }
import ./strokes { Direction, Mover, Stroke }

pub table title(scratch: Scratch) -> Str {
  :scribble     => "Scribble"
  :baby         => "Baby"
  :tear         => "Tear"
  :clover       => "Clover"
  :stab         => "Stab"
  :chirp        => "Chirp"
  :drop         => "Drop"
  :flare        => "Flare"
  :orbit        => "Orbit"
  :double_orbit => "Double orbit"
  :transformer  => "Transformer"
  :crab         => "Crab"
}

pub table motion(mover: Mover, direction: Direction) -> Str {
  :hand | :forward => "Push"
  :hand | :back    => "Pull"
  _     | :forward => "Run"
  _     | :back    => "Backspin"
}

// For example, "Push 60°, 2 cuts".
pub fn describe(stroke: Stroke) -> Text {
  degrees = (stroke.length() + groove.degree / 2) / groove.degree
  "{motion(stroke.mover, stroke.direction)} {degrees}°, {stroke.cuts.with_noun("cut", "cuts")}"
}
