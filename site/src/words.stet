// What the page calls things.
import ./drill { Verdict }
import ./groove
import ./scratches { Condition, Scratch }
import ./strokes { Direction, Mover, Stroke }

pub table title(scratch: Scratch) -> Str {
  :scribble     => "Scribble"
  :baby         => "Baby"
  :tear         => "Tear"
  :clover       => "Clover"
  :stab         => "Stab"
  :chirp        => "Chirp"
  :drop         => "Drop"
  :flare        => "Flare"
  :orbit        => "Orbit"
  :double_orbit => "Double orbit"
  :transformer  => "Transformer"
  :crab         => "Crab"
}

pub fn repeated(scratch: Scratch, count: Int) -> Text {
  if count == 1 { title(scratch) } else { "{title(scratch)} ×{count}" }
}

pub table motion(mover: Mover, direction: Direction) -> Str {
  :hand | :forward => "Push"
  :hand | :back    => "Pull"
  _     | :forward => "Run"
  _     | :back    => "Backspin"
}

// For example, "Push 60°, 2 cuts".
pub fn describe(stroke: Stroke) -> Text {
  degrees = (stroke.length() + groove.degree / 2) / groove.degree
  "{motion(stroke.mover, stroke.direction)} {degrees}°, {stroke.cuts.with_noun("cut", "cuts")}"
}

pub table advice(scratch: Scratch) -> Str {
  :scribble     => "Tense your arm and shake the record. It's a baby scratch at a shiver."
  :baby         => "Push the record forward and pull it back. Leave the fader alone."
  :tear         => "Push smoothly, then pull back in two goes, with a short stop between them."
  :clover       => "Stop once on the way out and once on the way back, for four sounds in all."
  :stab         => "Let one burst of the push through, and rewind in silence. Try “Hold to play”."
  :chirp        => "Close the fader as you finish the push, and open it once you're pulling back."
  :drop         => "Let the record run: the motor is the easy way, but a throw will do. Cut it, and rewind in silence."
  :flare        => "Tap the fader once in the middle of the push, and come back with it open."
  :orbit        => "Tap the fader once in the middle of the push, and once in the pull."
  :double_orbit => "Two taps on the way out, and two on the way back. Long strokes help."
  :transformer  => "Drag slowly, and tap the sound on in bursts both ways. Try “Hold to play”."
  :crab         => "Rattle off three or more taps in one push. Two fingers can share X and C."
}

pub const late_close = "A late close, after the record stops, will do."

pub table demand(condition: Condition) -> Text {
  :starts_open            => "starts open"
  :starts_closed          => "starts closed"
  :cuts(0)                => "no cuts"
  :cuts(count)            => count.with_noun("cut", "cuts")
  :cuts_at_least(count)   => "{count} or more cuts"
  :closes(count)          => "{count.with_noun("cut", "cuts")}, counting a late close"
  :closes_at_least(count) => "{count} or more cuts, counting a late close"
  :no_stops               => "no stops"
  :stops_partway          => "stops partway"
  :heard                  => "is heard"
  :silent                 => "is silent"
  :quick                  => "{scratches.quick_ms} ms at most"
}

fn cuts_and_late_close(stroke: Stroke) -> Text {
  if stroke.has_late_close() { "{stroke.cuts} and a late close" } else { "{stroke.cuts}" }
}

// What a stroke did, when it failed to meet a condition.
pub table shortfall(condition: Condition, stroke: Stroke) -> Text {
  :starts_open                      | _ => "was closed"
  :starts_closed                    | _ => "was open"
  :cuts(_) or :cuts_at_least(_)     | _ => "had {stroke.cuts}"
  :closes(_) or :closes_at_least(_) | _ => "had {cuts_and_late_close(stroke)}"
  :no_stops                         | _ => "had {stroke.stops}"
  :stops_partway or :heard          | _ => "missed"
  :silent                           | _ => "was heard"
  :quick                            | _ => "took {stroke.moving_ms()}"
}

pub fn score(hits: Int) -> Text { "{hits} of {drill.marks}" }

pub fn off(ms: Int) -> Text {
  if ms < 0 { "{-ms} ms early" } else if ms > 0 { "{ms} ms late" } else { "0 ms off" }
}

// A verdict's word, and what's said beneath it.
pub table verdict(given: Verdict) -> (Text, Text) {
  :hit(ms)             => ("Hit", off(ms))
  :early(ms)           => ("Early", "{ms} ms")
  :late(ms)            => ("Late", "{ms} ms")
  :wrong(some(played)) => ("Wrong", title(played))
  :wrong(none)         => ("Wrong", "No name")
  :missed              => ("Missed", "")
}
