// What a stroke's measures mean, worked out from its readings alone. Only the proofs run this. It
// has its own numbers and helpers, taken from README.md, so that a slip in strokes.stet isn't in
// both.
import ./groove { degree }
import ./strokes { Direction, Reading, Stroke }

part proofs/measures

pub const tremble = degree + degree / 2
const shortest_stop_ms = 80
const latest_cut_ms = 100
const shortest_rest_ms = 500
const margin = 5 * degree

// How far on a position is, for a stroke that goes this way.
pub spec fn along(way: Direction, position: Int) -> Int {
  match way {
    :forward => position
    :back => -position
  }
}

pub spec fn readings_in(stroke: Stroke, history: [Reading]) -> [Reading] {
  history[stroke.first..stroke.last + 1]
}

// How much new ground the record covers this way, in all the steps that begin with the fader open.
pub spec fn open_travel(way: Direction, readings: [Reading]) -> Int {
  if readings.size < 2 { return 0 }
  earlier = readings[..readings.size - 1]
  gone = furthest(way, readings) - furthest(way, earlier)
  open_travel(way, earlier) + if readings[readings.size - 2].is_open { gone } else { 0 }
}

// The time of the first reading by which there has been more than 1.5° of that.
spec fn first_heard(way: Direction, readings: [Reading]) -> Int? {
  claim (result is none) == (open_travel(way, readings) <= tremble)

  if readings.size < 2 or open_travel(way, readings) <= tremble { return none }
  first_heard(way, readings[..readings.size - 1]) else readings[readings.size - 1].time
}

// The furthest on that the record gets.
pub spec fn furthest(way: Direction, readings: [Reading]) -> Int {
  last = readings.last() else return 0
  newest = along(way, last.position)
  if readings.size == 1 {
    newest
  } else {
    max(furthest(way, readings[..readings.size - 1]), newest)
  }
}

// Which reading is the last gain. A stroke's first step is a gain, and so is each that gets more
// than 1.5° past the gain before it.
pub spec fn last_gain(way: Direction, readings: [Reading]) -> Int {
  claim if readings.size >= 2 { 1 <= result < readings.size }

  newest = readings.size - 1
  if newest <= 1 { return newest }
  before = last_gain(way, readings[..newest])
  gone = along(way, readings[newest].position) - along(way, readings[before].position)
  if gone > tremble { newest } else { before }
}

// The fader goes from open to closed at this reading.
spec fn closes_at(readings: [Reading], at: Int) -> Bool {
  readings[at - 1].is_open and not readings[at].is_open
}

// How many times the fader closes.
spec fn closures(readings: [Reading]) -> Int {
  if readings.size < 2 { return 0 }
  closures(readings[..readings.size - 1]) + Int(closes_at(readings, readings.size - 1))
}

// If a stroke's last gain is reading `gain`, this one is in the wait at its far end.
spec fn is_in_wait(readings: [Reading], gain: Int, at: Int) -> Bool {
  0 <= gain < at and readings[at].time - readings[gain].time > latest_cut_ms
}

// How many times the fader closes, other than in the wait that follows reading `gain`.
spec fn closures_outside_wait(readings: [Reading], gain: Int) -> Int {
  claim if gain >= readings.size - 1 { result == closures(readings) }
  claim result <= closures(readings)

  if readings.size < 2 { return 0 }
  newest = readings.size - 1
  closures_outside_wait(readings[..newest], gain)
    + Int(closes_at(readings, newest) and not is_in_wait(readings, gain, newest))
}

// Whether the fader is open at the last reading before that wait.
spec fn is_open_before_wait(readings: [Reading], gain: Int) -> Bool {
  last = readings.last() else return false
  if is_in_wait(readings, gain, readings.size - 1) {
    is_open_before_wait(readings[..readings.size - 1], gain)
  } else {
    last.is_open
  }
}

// The stroke has one cut for each closure, but for those in the wait at its far end. It has a late
// close if the fader is open as that wait begins, and closed as the stroke ends.
pub spec fn has_the_cuts_of(stroke: Stroke, readings: [Reading]) -> Bool {
  gain = last_gain(stroke.direction, readings)
  stroke.cuts == closures_outside_wait(readings, gain)
    and stroke.cuts + stroke.pending_cuts == closures(readings)
    and stroke.was_open_before_wait == is_open_before_wait(readings, gain)
    and stroke.end == readings.last()
}

// Each place where the record gained, then went 80 ms with no gain, and then gained again. A stop
// is listed at the gain that ends it, so it's listed once, whether or not it's partway.
pub spec fn stops_in(way: Direction, readings: [Reading]) -> [Int] {
  newest = readings.size - 1
  if newest <= 1 { return [] }
  began = readings[last_gain(way, readings[..newest])]
  is_stop = last_gain(way, readings) == newest
    and readings[newest - 1].time - began.time >= shortest_stop_ms
  if is_stop {
    stops_in(way, readings[..newest]) + [began.position]
  } else {
    stops_in(way, readings[..newest])
  }
}

pub spec fn is_clear(way: Direction, from: Int, to: Int) -> Bool {
  along(way, to) - along(way, from) > margin
}

// How many of these places are more than 5° from both ends.
pub spec fn partway(way: Direction, origin: Int, reach: Int, places: [Int]) -> Int {
  places.count(place => is_clear(way, origin, place) and is_clear(way, place, reach))
}

// Those that will be, if the stroke goes far enough on.
pub spec fn not_yet_partway(way: Direction, origin: Int, reach: Int, places: [Int]) -> [Int] {
  places.filter(place => is_clear(way, origin, place) and not is_clear(way, place, reach))
}

// The stroke counts each of its stops that's partway, and no others.
pub spec fn has_the_stops_of(stroke: Stroke, readings: [Reading]) -> Bool {
  (way, origin, reach) = (stroke.direction, stroke.origin, stroke.reach)
  stroke.stops == partway(way, origin, reach, stops_in(way, readings))
    and stroke.pending_stops == not_yet_partway(way, origin, reach, stops_in(way, readings))
}

pub spec fn is_in_time_order(readings: [Reading]) -> Bool {
  every later in 0..readings.size {
    every earlier in 0..later { readings[earlier].time <= readings[later].time }
  }
}

// The record never comes back more than 1.5° from the furthest that it has got.
spec fn never_turns(way: Direction, readings: [Reading]) -> Bool {
  last = readings.last() else return true
  furthest(way, readings) - along(way, last.position) <= tremble
    and never_turns(way, readings[..readings.size - 1])
}

// The stroke's far end, its speed, and whether and when it was heard are just what its readings
// show.
pub spec fn is_measured_by(stroke: Stroke, readings: [Reading]) -> Bool {
  way = stroke.direction
  readings.size >= 2
    and stroke.start == readings[0]
    and (stroke.origin - readings[0].position).abs() <= tremble
    and along(way, readings[1].position) - along(way, stroke.origin) > tremble
    and never_turns(way, readings)
    and along(way, stroke.reach) == furthest(way, readings)
    and stroke.last_gain == readings[last_gain(way, readings)]
    and stroke.heard == open_travel(way, readings)
    and stroke.heard_at == first_heard(way, readings)
}

// This position is more than 1.5° back from the furthest that the readings get.
pub spec fn is_a_turn(way: Direction, readings: [Reading], position: Int) -> Bool {
  furthest(way, readings) - along(way, position) > tremble
}

// The readings end with half a second in which there's no gain.
pub spec fn is_at_rest(way: Direction, readings: [Reading]) -> Bool {
  last = readings.last() else return false
  last.time - readings[last_gain(way, readings)].time >= shortest_rest_ms
}

// Here `from` is any reading of the stroke after its first.
pub proof fn what_a_rest_is(way: Direction, readings: [Reading], from: Int) {
  require is_in_time_order(readings) and 1 <= from < readings.size

  spec last = readings[readings.size - 1]
  spec is_long_ago = last.time - readings[from].time >= shortest_rest_ms

  // A record that has stood still for half a second is at rest.
  spec is_still = every i in from..readings.size { readings[i].position == readings[from].position }
  claim if is_long_ago and is_still { is_at_rest(way, readings) }

  // One that has gone more than 3° on in less time than that isn't.
  spec gone = along(way, last.position) - along(way, readings[from].position)
  claim if not is_long_ago and gone > 3 * degree and never_turns(way, readings) {
    not is_at_rest(way, readings)
  }

  nothing_is_past_the_furthest(way, readings[..from + 1])
}

spec fn is_still_while_open(readings: [Reading]) -> Bool {
  every i in 1..readings.size {
    not readings[i - 1].is_open or readings[i].position == readings[i - 1].position
  }
}

// A stroke is heard if it covers more than 1.5° of new ground while the fader is open.
pub proof fn what_is_heard(stroke: Stroke, readings: [Reading]) {
  require is_measured_by(stroke, readings)
  claim stroke.is_heard() == (open_travel(stroke.direction, readings) > tremble)

  // Nobody is told that a stroke was heard if the fader was closed whenever the record moved.
  claim if is_still_while_open(readings) { not stroke.is_heard() }

  // Nor that it was silent, if it went more than 3° with the fader open all the way.
  claim if stroke.length() > 3 * degree and every reading in readings { reading.is_open } {
    stroke.is_heard()
  }

  standing_still_covers_no_ground(stroke.direction, readings)
  open_travel_covers_the_reach(stroke.direction, readings)
}

// Whenever the fader is open, the record stays in the 1.5° that begin this far on.
spec fn only_trembles_while_open(way: Direction, place: Int, readings: [Reading]) -> Bool {
  every i in 1..readings.size {
    if readings[i - 1].is_open {
      place <= along(way, readings[i - 1].position)
        and along(way, readings[i].position) <= place + tremble
    }
  }
}

// However long a hand trembles in one place, that doesn't make a silent stroke heard.
pub proof fn a_tremble_is_not_heard(stroke: Stroke, readings: [Reading], place: Int) {
  require is_measured_by(stroke, readings)
  require only_trembles_while_open(stroke.direction, place, readings)
  claim not stroke.is_heard()

  a_tremble_covers_its_ground_once(stroke.direction, place, readings)
}

// The wait at the far end is all the readings from `from` on.
spec fn wait_begins_at(way: Direction, readings: [Reading], from: Int) -> Bool {
  gain = last_gain(way, readings)
  2 <= from <= readings.size
    and every at in 0..readings.size { is_in_wait(readings, gain, at) == (at >= from) }
}

// Nothing that the fader does in the wait is a cut, and all that matters is how it's left. So a tap
// that begins and ends there, from open or from closed, isn't a late close either.
pub proof fn taps_in_the_wait_count_for_nothing(stroke: Stroke, readings: [Reading], from: Int) {
  require has_the_cuts_of(stroke, readings) and wait_begins_at(stroke.direction, readings, from)
  claim stroke.cuts == closures(readings[..from])
  claim stroke.has_late_close()
    == (readings[from - 1].is_open and not readings[readings.size - 1].is_open)

  // This takes the readings of the wait off the end, one at a time.
  a_wait_adds_nothing(readings, last_gain(stroke.direction, readings), from)
}

// A stroke is timed from its first reading to its last gain.
pub proof fn how_long_it_takes(stroke: Stroke, readings: [Reading]) {
  require is_measured_by(stroke, readings)

  spec way = stroke.direction
  spec timed_to = last_gain(way, readings)
  claim stroke.moving_ms() == readings[timed_to].time - readings[0].time

  // The clock doesn't stop until the record is within 1.5° of its far end.
  claim along(way, stroke.reach) - along(way, readings[timed_to].position) <= tremble

  // It only runs to somewhere new, so waiting at the far end doesn't make a stroke slow.
  claim every i in 1..timed_to {
    along(way, readings[i].position) < along(way, readings[timed_to].position)
  }

  a_gain_is_near_the_front(way, readings)
}

// The record reached this place, and then got no more than 1.5° further for 80 ms.
spec fn lingers_at(way: Direction, place: Int, readings: [Reading]) -> Bool {
  any from in 0..readings.size {
    any to in from..readings.size {
      readings[from].position == place
        and readings[to].time - readings[from].time >= shortest_stop_ms
        and every i in from..=to {
          along(way, readings[i].position) - along(way, place) <= tremble
        }
    }
  }
}

// Nobody is marked with a stop unless they made one partway. A short stroke has no room for one.
pub proof fn no_stop_is_made_up(stroke: Stroke, readings: [Reading]) {
  require has_the_stops_of(stroke, readings) and stroke.stops > 0

  spec way = stroke.direction
  claim any place in stops_in(way, readings) {
    lingers_at(way, place, readings)
      and is_clear(way, stroke.origin, place)
      and is_clear(way, place, stroke.reach)
  }

  claim stroke.length() > 10 * degree

  each_stop_lingered(way, readings)
}

// However long the hand stays in one place, that isn't counted as two stops.
pub proof fn no_stop_is_counted_twice(way: Direction, readings: [Reading]) {
  spec places = stops_in(way, readings)
  claim every later in 0..places.size {
    every earlier in 0..later {
      along(way, places[later]) - along(way, places[earlier]) > tremble
    }
  }

  stops_move_on(way, readings)
}

// If the record stands still for 80 ms, the stroke has a stop. A stop can begin up to 1.5° from
// where the record stands, so that has to be more than 6.5° from both ends.
pub proof fn no_stop_is_missed(stroke: Stroke, readings: [Reading], from: Int, to: Int) {
  require is_measured_by(stroke, readings) and has_the_stops_of(stroke, readings)
  require is_in_time_order(readings)
  require 0 <= from < to < readings.size
  require readings[to].time - readings[from].time >= shortest_stop_ms
  require every i in from..=to { readings[i].position == readings[from].position }

  spec way = stroke.direction
  spec place = along(way, readings[from].position)
  claim if place - along(way, stroke.origin) > margin + tremble
      and along(way, stroke.reach) - place > margin + tremble {
    stroke.stops > 0
  }

  if place - along(way, stroke.origin) > margin + tremble
      and along(way, stroke.reach) - place > margin + tremble {
    a_gain_is_near_the_front(way, readings[..from + 1])
    never_turned(way, readings, from)
    standing_still_is_a_stop(way, readings, from, to)
  }
}
