// A drill: eight marks on the beat, and the verdict on each.
import ./pulse { Pulse, beats_per_bar }
import ./scratches { Scratch }
import ./stage { Played }

pub const marks = 8
const beats_per_mark = 2
const hit_ms = 70

pub type Score = Int where 0 <= it <= marks

pub type Verdict =
  // `off` is negative for a hit that came before its mark.
  | hit(off: Int)
  | early(ms: Int)
  | late(ms: Int)
  | wrong(Scratch?)
  | missed

// How long after its mark the try came, if it had the lesson's name.
table Verdict.off(self) -> Int? {
  :hit(off)            => off
  :early(ms)           => -ms
  :late(ms)            => ms
  :wrong(_) or :missed => none
}

// The first bar is counted in.
pub fn beat_of(mark: Int) -> Int { beats_per_bar + mark * beats_per_mark }

pub type Drill {
  pub readonly scratch: Scratch,
  pub readonly timing: Pulse,
  pub readonly verdicts: List<Verdict?>,
  // All that has been played in it. Only the proofs have this.
  seen: ProofOnly<List<Played>> = proof_only([]),
}
  claim @verdicts.size == marks
  claim every mark, verdict in @verdicts {
    if verdict is some(:hit(_)) {
      any played in @seen { earns_a_hit(played, @scratch, @timing, mark) }
    }
  }
  // A verdict never changes, and nor does what's being drilled.
  claim every method {
    (@scratch, @timing) == (old @scratch, old @timing)
      and every mark, verdict in old @verdicts { verdict is none or @verdicts[mark] == verdict }
  }

// It's an attempt with no step of the duck's and with this name, heard at most 70 ms from the mark.
spec fn earns_a_hit(played: Played, scratch: Scratch, timing: Pulse, mark: Int) -> Bool {
  played.outcome.attempt is some(attempt)
    and not stage.has_ducks_step(attempt, played.performers)
    and attempt.scratch == scratch
    and attempt.out.heard_at is some(time)
    and (time - timing.time_of(4 + 2 * mark)).abs() <= 70
}

pub proof fn each_hit_has_its_own_try(
  played: Played,
  scratch: Scratch,
  timing: Pulse,
  a: Int,
  b: Int,
) {
  require 0 <= a < b < marks
  claim not (earns_a_hit(played, scratch, timing, a) and earns_a_hit(played, scratch, timing, b))
}

spec fn is_within_half_a_beat(time: Int, timing: Pulse, mark: Int) -> Bool {
  2 * (time - timing.time_of(4 + 2 * mark)).abs() * timing.tempo <= 60_000
}

// What a mark that had no verdict should have after this input. The drill ends on beat 26.
spec fn is_judged_rightly(drill: Drill, mark: Int, played: Played, under_way: Int?) -> Bool {
  (timing, verdict, now) = (drill.timing, drill.verdicts[mark], played.outcome.reading.time)
  (due, end) = (timing.time_of(4 + 2 * mark), timing.time_of(26))
  if now <= end
      and played.outcome.attempt is some(attempt)
      and not stage.has_ducks_step(attempt, played.performers)
      and (attempt.scratch is not none or attempt.out.mover != :deck)
      and attempt.out.heard_at is some(time)
      and is_within_half_a_beat(time, timing, mark) {
    is_named = attempt.scratch == drill.scratch
    return match verdict {
      some(:hit(off)) => is_named and off == time - due and off.abs() <= 70
      some(:early(ms)) => is_named and ms == due - time and ms > 70
      some(:late(ms)) => is_named and ms == time - due and ms > 70
      some(:wrong(name)) => not is_named and name == attempt.scratch
      some(:missed) | none => false
    }
  }

  is_past = now > due and not is_within_half_a_beat(now, timing, mark)
  is_awaited = under_way is some(time) and is_within_half_a_beat(time, timing, mark)
  if now >= end or (is_past and not is_awaited) {
    verdict == Verdict.missed
  } else {
    verdict is none
  }
}

pub fn Drill.new(scratch: Scratch, timing: Pulse) -> Drill {
  claim result.scratch == scratch and result.timing == timing
  claim every verdict in result.verdicts { verdict is none }

  Drill { scratch, timing, verdicts: List.filled(marks, none) }
}

pub fn Drill.time_of(self, mark: Int) -> Int { @timing.time_of(beat_of(mark)) }
fn Drill.end_time(self) -> Int { @timing.time_of(beat_of(marks - 1) + 2 * beats_per_bar) }

// Times are whole milliseconds, so rounding this down leaves out none that's within half a beat.
fn Drill.reach_ms(self) -> Int { pulse.minute_ms / 2 / @timing.tempo }

fn Drill.is_in_reach(self, mark: Int, time: Int) -> Bool {
  (time - @time_of(mark)).abs() <= @reach_ms()
}

pub fn Drill.is_finished(self) -> Bool { @verdicts.all(verdict => verdict is not none) }
pub fn Drill.hits(self) -> Score { @verdicts.count(verdict => verdict is some(:hit(_))) }

// It's negative for early. A half rounds away from 0, so rushing and dragging are treated alike.
pub fn Drill.average_off(self) -> Int? {
  offs = @verdicts.filter_map(verdict => verdict?.off())
  if offs.is_empty() { return none }
  total = offs.sum()
  size = (2 * total.abs() + offs.size) / (2 * offs.size)
  if total < 0 { -size } else { size }
}

// Takes what came of an input, and the time of any try that's under way after it.
pub fn Drill.note(edit self, played: Played, under_way: Int?) {
  claim @seen == old @seen + [played]
  claim every mark, verdict in old @verdicts {
    if verdict is none { is_judged_rightly(self, mark, played, under_way) }
  }

  @seen = proof_only(@seen + [played])
  for mark in 0..marks {
    if @verdicts[mark] is none { @verdicts[mark] = @verdict_on(mark, played, under_way) }
  }
}

fn Drill.verdict_on(self, mark: Int, played: Played, under_way: Int?) -> Verdict? {
  now = played.outcome.reading.time
  if now <= @end_time()
      and not played.is_ducks
      and played.outcome.attempt is some(attempt)
      and attempt.try_time() is some(time)
      and @is_in_reach(mark, time) {
    if attempt.scratch != @scratch { return :wrong(attempt.scratch) }
    return timed(time - @time_of(mark))
  }

  can_be_taken =
    now <= @time_of(mark) + @reach_ms() or (under_way is some(time) and @is_in_reach(mark, time))
  if can_be_taken and now < @end_time() { none } else { :missed }
}

fn timed(off: Int) -> Verdict {
  if off < -hit_ms { :early(-off) } else if off > hit_ms { :late(off) } else { :hit(off) }
}
