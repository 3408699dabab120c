// The scratches, and what each one takes. Every scratch is a stroke forward and then a stroke back.
import ./strokes { Mover, Stroke }

pub const quick_ms = 100

// After catching a running record, the hand has this long to start pulling it back.
const catch_ms = 600

// A scribble comes before a baby, since it's a baby too, and the first that fits gives the name.
pub type Scratch =
  | scribble
  | baby
  | tear
  | clover
  | stab
  | chirp
  | drop
  | flare
  | orbit
  | double_orbit
  | transformer
  | crab

pub type Condition =
  | starts_open
  | starts_closed
  | cuts(Int)
  | cuts_at_least(Int)
  // In these two, a late close stands for one of the cuts.
  | closes(Int)
  | closes_at_least(Int)
  | no_stops
  | stops_partway
  | heard
  | silent
  | quick

fn closes_of(stroke: Stroke) -> Int { stroke.cuts + Int(stroke.has_late_close()) }

pub table Condition.holds(self, stroke: Stroke) -> Bool {
  :starts_open            | _ => stroke.start.is_open
  :starts_closed          | _ => not stroke.start.is_open
  :cuts(count)            | _ => stroke.cuts == count
  :cuts_at_least(count)   | _ => stroke.cuts >= count
  :closes(count)          | _ => closes_of(stroke) == count
  :closes_at_least(count) | _ => closes_of(stroke) >= count
  :no_stops               | _ => stroke.stops == 0
  :stops_partway          | _ => stroke.stops > 0
  :heard                  | _ => stroke.is_heard()
  :silent                 | _ => not stroke.is_heard()
  :quick                  | _ => stroke.moving_ms() <= quick_ms
}

// What moves the record forward. It's always a hand that brings it back.
pub fn Scratch.mover(self) -> Mover {
  if self == :drop { :deck } else { :hand }
}

pub table Scratch.going_out(self) -> List<Condition> {
  :scribble     => [:starts_open, :cuts(0), :no_stops, :quick]
  :baby         => [:starts_open, :cuts(0), :no_stops]
  :tear         => [:starts_open, :cuts(0), :no_stops]
  :clover       => [:starts_open, :cuts(0), :stops_partway]
  :stab         => [:heard, :closes(1)]
  :chirp        => [:starts_open, :closes(1)]
  :drop         => [:heard]
  :flare        => [:starts_open, :cuts(1)]
  :orbit        => [:starts_open, :cuts(1)]
  :double_orbit => [:starts_open, :cuts(2)]
  :transformer  => [:starts_closed, :closes_at_least(2)]
  :crab         => [:starts_open, :cuts_at_least(3)]
}

pub table Scratch.coming_back(self) -> List<Condition> {
  :scribble     => [:starts_open, :cuts(0), :no_stops, :quick]
  :baby         => [:starts_open, :cuts(0), :no_stops]
  :tear         => [:starts_open, :cuts(0), :stops_partway]
  :clover       => [:starts_open, :cuts(0), :stops_partway]
  :stab         => [:starts_closed, :cuts(0), :silent]
  :chirp        => [:starts_closed, :cuts(0), :heard]
  :drop         => [:starts_closed, :cuts(0), :silent]
  :flare        => [:starts_open, :cuts(0)]
  :orbit        => [:starts_open, :cuts(1)]
  :double_orbit => [:starts_open, :cuts(2)]
  :transformer  => [:starts_closed, :closes_at_least(2)]
  :crab         => [:starts_open, :cuts(0)]
}

pub fn Scratch.takes_a_late_close(self) -> Bool {
  claim result == (self is :stab | :chirp | :transformer)

  (@going_out() + @coming_back()).any(condition => condition is :closes(_) | :closes_at_least(_))
}

// Whether `back` is a pull that brings the record straight back from `out`.
pub fn are_a_pair(out: Stroke, back: Stroke) -> Bool {
  is_next = if out.mover == :hand {
    back.first == out.last
  } else {
    back.first >= out.last and back.start.time - out.end.time <= catch_ms
  }

  out.direction == :forward and back.direction == :back and back.mover == :hand and is_next
}

// Whether a pull that sets out at this time, after a gap, would still make a pair with `out`.
pub fn can_wait_for_pull(out: Stroke, time: Int) -> Bool {
  out.direction == :forward and out.mover != :hand and time - out.end.time <= catch_ms
}

pub fn Scratch.fits(self, out: Stroke, back: Stroke) -> Bool {
  are_a_pair(out, back)
    and out.mover == @mover()
    and @going_out().all(condition => condition.holds(out))
    and @coming_back().all(condition => condition.holds(back))
}

pub fn name_of(out: Stroke, back: Stroke) -> Scratch? {
  claim if result is some(scratch) { scratch.fits(out, back) }

  // Strokes that fit a definition get its name, so no scratch is hidden behind another.
  claim every scratch: Scratch {
    if scratch.fits(out, back) {
      result == scratch or (scratch == :baby and result == Scratch.scribble)
    }
  }

  // Nobody is credited with strokes in the wrong order, or with fader work that they didn't do.
  claim if result is not none {
    out.direction == :forward and back.direction == :back and out.last <= back.first
  }

  // A late close stands for a cut only in a stab, a chirp or a transformer.
  spec out_late = Int(out.has_late_close())
  spec back_late = Int(back.has_late_close())
  claim match result {
    some(:scribble | :baby | :tear | :clover) => out.cuts == 0 and back.cuts == 0
    some(:stab | :chirp) => out.cuts + out_late == 1 and back.cuts == 0
    some(:transformer) => out.cuts + out_late >= 2 and back.cuts + back_late >= 2
    some(:flare) => out.cuts == 1 and back.cuts == 0
    some(:orbit) => out.cuts == 1 and back.cuts == 1
    some(:double_orbit) => out.cuts == 2 and back.cuts == 2
    some(:crab) => out.cuts >= 3 and back.cuts == 0
    some(:drop) => back.cuts == 0
    none => true
  }

  // Nor with a speed, a stop or a silence that wasn't there. These don't go through the tables.
  spec is_quick = out.moving_ms() <= 100 and back.moving_ms() <= 100
  claim match result {
    some(:scribble) => out.stops == 0 and back.stops == 0 and is_quick
    some(:baby) => out.stops == 0 and back.stops == 0 and not is_quick
    some(:tear) => out.stops == 0 and back.stops > 0
    some(:clover) => out.stops > 0 and back.stops > 0
    some(:stab | :drop) => out.is_heard() and not back.is_heard()
    some(:chirp) => back.is_heard()
    else => true
  }

  Scratch.all.first_where(scratch => scratch.fits(out, back))
}
