// The inductions behind the claims in measures.stet and strokes.stet.
part of measures

proof fn open_travel_covers_the_reach(way: Direction, readings: [Reading]) {
  require readings.size >= 1
  claim if every reading in readings { reading.is_open } {
    open_travel(way, readings) >= furthest(way, readings) - along(way, readings[0].position)
      and along(way, readings[readings.size - 1].position) <= furthest(way, readings)
  }

  if readings.size > 1 {
    open_travel_covers_the_reach(way, readings[..readings.size - 1])
  }
}

proof fn standing_still_covers_no_ground(way: Direction, readings: [Reading]) {
  claim if is_still_while_open(readings) { open_travel(way, readings) == 0 }

  if readings.size > 1 {
    standing_still_covers_no_ground(way, readings[..readings.size - 1])
  }
}

proof fn a_tremble_covers_its_ground_once(way: Direction, place: Int, readings: [Reading]) {
  require only_trembles_while_open(way, place, readings)
  claim open_travel(way, readings) <= max(0, min(furthest(way, readings) - place, tremble))

  if readings.size > 1 {
    a_tremble_covers_its_ground_once(way, place, readings[..readings.size - 1])
  }
}

proof fn a_wait_adds_nothing(readings: [Reading], gain: Int, from: Int) {
  require 1 <= from <= readings.size
  require every at in 0..readings.size { is_in_wait(readings, gain, at) == (at >= from) }
  claim closures_outside_wait(readings, gain) == closures(readings[..from])
  claim is_open_before_wait(readings, gain) == readings[from - 1].is_open

  if readings.size > 1 {
    a_wait_adds_nothing(readings[..readings.size - 1], gain, min(from, readings.size - 1))
  }
}

proof fn nothing_is_past_the_furthest(way: Direction, readings: [Reading]) {
  claim every i in 0..readings.size { along(way, readings[i].position) <= furthest(way, readings) }

  if readings.size > 1 {
    nothing_is_past_the_furthest(way, readings[..readings.size - 1])
  }
}

proof fn a_gain_is_near_the_front(way: Direction, readings: [Reading]) {
  require readings.size >= 2 and along(way, readings[0].position) < along(way, readings[1].position)

  spec gain = last_gain(way, readings)
  spec place = along(way, readings[gain].position)
  claim place <= furthest(way, readings) <= place + tremble
  claim every i in 0..gain { along(way, readings[i].position) < place }

  if readings.size > 2 { a_gain_is_near_the_front(way, readings[..readings.size - 1]) }
}

// As a stroke goes further, a stop can only go from being not yet partway to being partway.
pub proof fn going_further(
  way: Direction,
  origin: Int,
  reach: Int,
  further: Int,
  places: [Int],
  next: Int,
) {
  require along(way, reach) <= along(way, further)

  spec pending = not_yet_partway(way, origin, reach, places)
  claim partway(way, origin, further, places)
    == partway(way, origin, reach, places) + pending.count(place => is_clear(way, place, further))
  claim not_yet_partway(way, origin, further, places)
    == pending.filter(place => not is_clear(way, place, further))
  claim not_yet_partway(way, origin, further, places + [next])
    == (if is_clear(way, origin, next) { pending + [next] } else { pending }).filter(
      place => not is_clear(way, place, further)
    )

  if places.size > 0 {
    going_further(way, origin, reach, further, places[..places.size - 1], next)
  }
}

proof fn each_stop_lingered(way: Direction, readings: [Reading]) {
  claim every place in stops_in(way, readings) { lingers_at(way, place, readings) }

  if readings.size > 2 {
    spec earlier = readings[..readings.size - 1]
    each_stop_lingered(way, earlier)
    stays_near_the_gain(way, earlier)
  }
}

proof fn stays_near_the_gain(way: Direction, readings: [Reading]) {
  require readings.size >= 2

  spec gain = last_gain(way, readings)
  claim every i in gain..readings.size {
    along(way, readings[i].position) - along(way, readings[gain].position) <= tremble
  }

  if readings.size > 2 { stays_near_the_gain(way, readings[..readings.size - 1]) }
}

proof fn stops_move_on(way: Direction, readings: [Reading]) {
  spec places = stops_in(way, readings)
  claim every place in places {
    along(way, readings[last_gain(way, readings)].position) - along(way, place) > tremble
  }

  claim every later in 0..places.size {
    every earlier in 0..later {
      along(way, places[later]) - along(way, places[earlier]) > tremble
    }
  }

  if readings.size > 2 { stops_move_on(way, readings[..readings.size - 1]) }
}

// The gain before a standstill is still the last, or else it has been listed as a stop.
proof fn standing_still_is_a_stop(way: Direction, readings: [Reading], from: Int, to: Int) {
  require is_in_time_order(readings) and 1 <= from < to < readings.size
  require readings[to].time - readings[from].time >= shortest_stop_ms
  require every i in from..=to { readings[i].position == readings[from].position }

  spec gain = last_gain(way, readings[..from + 1])
  claim last_gain(way, readings) == gain or stops_in(way, readings).has(readings[gain].position)

  if readings.size > to + 1 {
    standing_still_is_a_stop(way, readings[..readings.size - 1], from, to)
  }
}

proof fn never_turned(way: Direction, readings: [Reading], at: Int) {
  require never_turns(way, readings) and 0 <= at < readings.size
  claim furthest(way, readings[..at + 1]) - along(way, readings[at].position) <= tremble

  if readings.size > at + 1 { never_turned(way, readings[..readings.size - 1], at) }
}
