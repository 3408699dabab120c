// Splits the record's motion into strokes, and counts the cuts in each.
import ./groove
import ./measures { has_the_cuts_of, has_the_stops_of, is_clear, is_measured_by, readings_in }

// Motion of up to a degree and a half doesn't start or turn a stroke, and isn't a gain.
const tremble = groove.degree * 3 / 2

// A stroke that goes this long with no gain has made a stop, if it then goes on.
const stop_ms = 80

// A hand eases in and out, so a stop counts only if it begins more than this far from both ends.
const end_margin = 5 * groove.degree

// The wait at a stroke's far end begins more than this long after its last gain, and has no cuts.
const before_wait_ms = 100

// A stroke is over once the record has stood still this long.
pub const rest_ms = 500

// What moves the record. With `deck`, it's the motor or the platter's own momentum.
pub type Mover = hand | deck | cue
pub type Direction = forward | back

// The deck at one instant. One is taken for every input, so the quickest tap has two readings.
pub data Reading { time: Int = 0, position: Int = 0, is_open: Bool = true, mover: Mover = :deck }

pub fn is_closure(from: Reading, to: Reading) -> Bool { from.is_open and not to.is_open }

// A run of motion one way. It lasts through the wait at its far end, until the record turns round.
pub data Stroke {
  direction: Direction,
  mover: Mover,
  // Readings are numbered from 0. The stroke begins at `first`, and takes every step up to `last`.
  first: Int,
  last: Int,
  start: Reading,
  end: Reading,
  // The position that it set out from, and the furthest that it has got.
  origin: Int,
  reach: Int,
  // It gains at its first step, and whenever it gets more than a tremble past its last gain.
  last_gain: Reading,
  cuts: Int = 0,
  // The closures in its wait. If it gains again, that wasn't the far end, and they become cuts.
  pending_cuts: Int = 0,
  // How the fader stood as its wait began, or how it stands now if the stroke isn't waiting.
  was_open_before_wait: Bool = false,
  stops: Int = 0,
  // Where it has stopped within the margin of `reach`. These count only if it goes far enough on.
  pending_stops: List<Int> = [],
  // How much new ground it has covered with the fader open. A tremble covers the same ground again.
  heard: Int = 0,
  // The time of the reading at which it first counted as heard.
  heard_at: Int? = none,
}

// How far it is from one position to another, which is negative if that's against the direction.
fn Direction.distance(self, from: Int, to: Int) -> Int {
  if self == :forward { to - from } else { from - to }
}

pub fn Stroke.length(self) -> Int { @direction.distance(@origin, @reach) }
pub fn Stroke.moving_ms(self) -> Int { @last_gain.time - @start.time }
pub fn Stroke.is_heard(self) -> Bool { @heard > tremble }
pub fn Stroke.has_late_close(self) -> Bool { @was_open_before_wait and not @end.is_open }

fn Stroke.is_waiting_at(self, reading: Reading) -> Bool {
  reading.time - @last_gain.time > before_wait_ms
}

// Which of these readings are its cuts. They have to be a stretch of its own.
pub fn Stroke.cuts_among(self, readings: [Reading]) -> List<Reading> {
  var cuts = List<Reading>()
  for i in 1..readings.size {
    if is_closure(readings[i - 1], readings[i]) and not @is_waiting_at(readings[i]) {
      cuts.push(readings[i])
    }
  }

  cuts
}

fn Stroke.goes_on(self, reading: Reading) -> Bool {
  reading.mover == @mover
    and @direction.distance(reading.position, @reach) <= tremble
    and @end.time - @last_gain.time < rest_ms
}

// `earlier` has the stroke's readings so far, which only the proofs need.
fn Stroke.extend(edit self, reading: Reading, earlier: ProofOnly<List<Reading>>) {
  proved require earlier.last() == @end
  proved require not measures.is_a_turn(@direction, earlier, reading.position)
  proved require if earlier.size == 1 {
    self == stroke_toward(reading, @origin, @start, @first)
      and @start == @end
      and (@origin - @start.position).abs() <= tremble
  } else {
    is_measured_by(self, earlier)
      and has_the_cuts_of(self, earlier)
      and has_the_stops_of(self, earlier)
  }

  claim is_measured_by(self, earlier + [reading])
  claim has_the_cuts_of(self, earlier + [reading])
  claim has_the_stops_of(self, earlier + [reading])

  if is_closure(@end, reading) {
    if @is_waiting_at(reading) { @pending_cuts += 1 } else { @cuts += 1 }
  }

  new_ground = @direction.distance(@reach, reading.position)
  if new_ground > 0 {
    @reach = reading.position
    if @end.is_open { @heard += new_ground }
    if @heard_at is none and @is_heard() { @heard_at = reading.time }
  }

  if @direction.distance(@last_gain.position, reading.position) > tremble {
    if @end.time - @last_gain.time >= stop_ms
        and @direction.distance(@origin, @last_gain.position) > end_margin {
      @pending_stops.push(@last_gain.position)
    }

    @cuts += @pending_cuts
    @pending_cuts = 0
    @last_gain = reading
  }

  if not @is_waiting_at(reading) { @was_open_before_wait = reading.is_open }
  @count_stops_left_behind()
  @end = reading
  @last += 1

  prove (earlier + [reading])[..earlier.size] == earlier
  proof measures.going_further(
    @direction,
    @origin,
    old @reach,
    @reach,
    measures.stops_in(@direction, earlier),
    old @last_gain.position,
  )
}

fn Stroke.count_stops_left_behind(edit self) {
  claim @stops
    == old @stops + (old @pending_stops).count(place => is_clear(@direction, place, @reach))
  claim @pending_stops
    == (old @pending_stops).filter(place => not is_clear(@direction, place, @reach))

  (direction, reach) = (@direction, @reach)
  @stops += @pending_stops.count(place => direction.distance(place, reach) > end_margin)
  @pending_stops.retain(place => direction.distance(place, reach) <= end_margin)
}

// The stroke is a stretch of the history, and has the cuts, the speed, the sound and the stops that
// it shows.
pub spec fn is_true_to(stroke: Stroke, history: [Reading]) -> Bool {
  0 <= stroke.first < stroke.last < history.size
    and stroke.start == history[stroke.first]
    and stroke.end == history[stroke.last]
    and has_the_cuts_of(stroke, readings_in(stroke, history))
    and is_measured_by(stroke, readings_in(stroke, history))
    and has_the_stops_of(stroke, readings_in(stroke, history))
}

// The stroke has come to rest, or else the record turns back by going to this position.
pub spec fn rests_or_turns(stroke: Stroke, history: [Reading], position: Int) -> Bool {
  readings = readings_in(stroke, history)
  measures.is_at_rest(stroke.direction, readings)
    or measures.is_a_turn(stroke.direction, readings, position)
}

pub type Splitter {
  pub readonly current: Stroke? = none,
  pub readonly latest: Reading = Reading {},
  latest_number: Int = 0,
  // Where the next stroke will set out from.
  anchor: Int = 0,
  // Every reading so far. Only the proofs have this, so it takes no memory.
  pub readonly history: ProofOnly<List<Reading>> = proof_only([Reading {}]),
}
  claim @latest_number == @history.size - 1 and @history.last() == @latest
  claim if @current is some(stroke) { is_true_to(stroke, @history) and stroke.mover != :cue }
  claim if @current is some(stroke) { stroke.last == @latest_number and stroke.length() > tremble }
  claim if @current is some(stroke) { stroke.mover == @latest.mover }
  claim if @current is none and @latest.mover != :cue {
    (@latest.position - @anchor).abs() <= measures.tremble
  }
  claim if @current is some(stroke) {
    0 <= stroke.direction.distance(@latest.position, stroke.reach) <= measures.tremble
  }

pub fn Splitter.new() -> Splitter { Splitter {} }

// Takes the next reading. If that ends a stroke, it's returned. Each "Rule" is one of README.md's.
pub fn Splitter.feed(edit self, reading: Reading) -> Stroke? {
  claim @history == old @history + [reading]

  // Rule: A stroke ends at a turn, a rest, a grab, a release or a cue, and at no other time.
  // The last three are each a change of mover.
  spec has_new_mover = reading.mover != old @latest.mover
  claim if old @current is some(before) {
    (result is not none)
      == (has_new_mover or rests_or_turns(before, old @history, reading.position))
  }

  // A turn also begins a stroke the other way.
  claim if old @current is some(before)
      and reading.mover == before.mover
      and before.direction.distance(reading.position, before.reach) > tremble {
    result == before and @current is some(after) and after.direction != before.direction
  }

  // The next sets out from the far end of the last, or from where its own mover took over. It
  // begins as soon as the record is more than 1.5° from there, except in a cue.
  spec base = if has_new_mover { old @latest.position } else { result?.reach else old @anchor }
  claim if result is not none or old @current is none {
    (@current is not none)
        == (reading.mover != :cue and (reading.position - base).abs() > measures.tremble)
      and (@current?.origin else @anchor) == base
  }

  // So nobody's clear move is lost, or taken for one the other way.
  spec moved = reading.position - old @latest.position
  claim if moved.abs() > 3 * groove.degree and reading.mover != :cue {
    @current is some(stroke) and (stroke.direction == :forward) == (moved > 0)
  }

  // Rule: A stroke's cut count is exactly the closures within it.
  // Rule: A stroke's stops, its speed and whether it was heard are what its readings show.
  claim if result is some(stroke) { is_true_to(stroke, @history) and stroke == old @current }

  // Nothing is counted twice, since a new stroke takes no step that an earlier one could have.
  claim if @current is some(stroke) and (result is not none or old @current is none) {
    stroke.first == old @latest_number
  }

  // Nothing is lost, since a stroke that isn't returned goes on, with its cuts and what was heard.
  claim if result is none and old @current is some(before) {
    @current is some(after)
      and (after.first, after.origin, after.direction)
        == (before.first, before.origin, before.direction)
      and after.cuts >= before.cuts
      and after.heard >= before.heard
  }

  // Rule: Until the drill ends, a mark isn't Missed while a try could take it.
  // A stroke is first heard now, unless it had been already, so a try's time is never backdated.
  claim if @current?.heard_at is some(time) {
    time == reading.time or (result is none and old @current?.heard_at == time)
  }

  finished = if @current is some(stroke) and not stroke.goes_on(reading) { @current } else { none }
  if finished is some(stroke) {
    @anchor = stroke.reach
    @current = none
  }

  if reading.mover != @latest.mover { @anchor = @latest.position }
  if @current is none {
    @current = stroke_toward(reading, @anchor, @latest, @latest_number)
  }

  if edit @current is some(stroke) {
    spec earlier = readings_in(stroke, @history)
    stroke.extend(reading, proof_only(earlier))
    prove readings_in(stroke, @history + [reading]) == earlier + [reading]
  }

  @latest = reading
  @latest_number += 1
  @history = proof_only(@history + [reading])
  finished
}

// A stroke that has yet to take its first step, if the record has moved far enough for one.
fn stroke_toward(reading: Reading, origin: Int, start: Reading, number: Int) -> Stroke? {
  if reading.mover == :cue or (reading.position - origin).abs() <= tremble { return none }
  Stroke {
    direction: if reading.position > origin { :forward } else { :back },
    mover: reading.mover,
    first: number,
    last: number,
    start,
    end: start,
    origin,
    reach: start.position,
    last_gain: reading,
  }
}
