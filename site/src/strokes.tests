import ./groove { degree }
import ./helpers/moves { eased_angle }

// `move` turns the record by some degrees in 20 ms, and `wait` lets up to 255 ms go by.
type Step = move(i8) | wait(u8) | flip | use(Mover)

fn readings_of(steps: [Step]) -> List<Reading> {
  var reading = Reading { mover: :hand }
  var readings: List<Reading> = [Reading {}, reading]
  for step in steps {
    match step {
      :move(degrees) => {
        reading.position += Int(degrees) * degree
        reading.time += 20
      }
      :wait(ms) => reading.time += ms
      :flip => reading.is_open = not reading.is_open
      :use(mover) => reading.mover = mover
    }

    readings.push(reading)
  }

  readings
}

fn split(steps: [Step]) -> List<Stroke> { strokes_of(readings_of(steps)[1..]) }

fn strokes_of(readings: [Reading]) -> List<Stroke> {
  var splitter = Splitter(), strokes = List<Stroke>()
  for reading in readings {
    if splitter.feed(reading) is some(stroke) { strokes.push(stroke) }
  }

  if splitter.current is some(stroke) { strokes.push(stroke) }
  strokes
}

// Each stroke's degrees, which are negative for a pull, and its cuts.
fn outline(steps: [Step]) -> List<(Int, Int)> {
  split(steps).map(stroke => ((stroke.reach - stroke.origin) / degree, stroke.cuts))
}

test "each change of direction begins a stroke" {
  expect outline([:move(20), :move(20), :move(-30), :move(5)]) == [(40, 0), (-30, 0), (5, 0)]
}

test "a tremble isn't a stroke, and doesn't split one" {
  expect outline([:move(1), :move(-1), :move(-1)]).is_empty()
  expect outline([:move(20), :move(-1), :move(21)]) == [(40, 0)]
}

test "closing the fader is a cut, and opening it isn't" {
  expect outline([:move(20), :flip, :move(-20), :flip, :move(-5)]) == [(20, 1), (-25, 0)]
}

test "taps within one millisecond all count" {
  expect outline([:move(20), :flip, :flip, :flip, :flip, :move(5)]) == [(25, 2)]
}

test "a cut while the record is at rest belongs to no stroke" {
  steps: List<Step> = [:move(20), :wait(250), :wait(250), :flip, :flip, :move(20)]
  expect outline(steps) == [(20, 0), (20, 0)]
}

test "a stroke rests after half a second with no gain, even if the hand trembles" {
  expect outline([:move(20), :wait(250), :wait(249), :move(20)]) == [(40, 0)]
  expect outline([:move(20), :wait(230), :move(1), :wait(250), :move(20)]) == [(21, 0), (20, 0)]
}

test "a stop partway counts, but a wait at the turn doesn't" {
  strokes = split([:move(20), :wait(200), :move(-10), :wait(80), :move(-5), :wait(79), :move(-5)])
  expect strokes.map(stroke => stroke.stops) == [0, 1]
}

test "letting go ends a stroke, and a cue makes none" {
  strokes = split([:move(9), :use(:deck), :move(9), :use(:cue), :move(90), :use(:deck), :wait(9)])
  expect strokes.map(stroke => stroke.mover) == [:hand, :deck]
}

test "a stroke is heard only if it moves while the fader is open" {
  strokes = split([:move(20), :flip, :move(-20), :flip, :wait(30), :move(20)])
  expect strokes.map(stroke => stroke.is_heard()) == [true, false, true]
}

test "strokes don't overlap, and their cuts match a recount" (steps: List<Step>) {
  readings = readings_of(steps)
  var previous_last = 0
  for stroke in split(steps) {
    way = if stroke.direction == :forward { 1 } else { -1 }
    var gain = readings[stroke.first + 1]
    for reading in readings[stroke.first + 1..stroke.last + 1] {
      if way * (reading.position - gain.position) > 360 { gain = reading }
    }

    var closed = 0
    for i in stroke.first..stroke.last {
      if readings[i + 1].time > gain.time + 100 { break }
      if readings[i].is_open and not readings[i + 1].is_open { closed += 1 }
    }

    expect stroke.cuts == closed and stroke.first >= previous_last
    previous_last = stroke.last
  }
}

test "every clear move is in a stroke that goes its way" (steps: List<Step>) {
  readings = readings_of(steps)
  strokes = split(steps)
  for i in 1..readings.size {
    moved = readings[i].position - readings[i - 1].position
    if moved.abs() <= 2 * tremble or readings[i].mover == :cue { continue }
    way = if moved > 0 { Direction.forward } else { :back }
    expect strokes.any(stroke => stroke.first < i <= stroke.last and stroke.direction == way)
  }
}

fn hand_at(time: Int, position: Int) -> Reading { Reading { time, position, mover: :hand } }

// A push of 40°, which is silent but for one step of this many samples.
fn is_heard_after(open_for: Int) -> Bool {
  strokes_of([
    Reading { ..hand_at(0, 0), is_open: false },
    hand_at(20, 20 * degree),
    Reading { ..hand_at(40, 20 * degree + open_for), is_open: false },
    Reading { ..hand_at(60, 40 * degree), is_open: false },
  ])[0].is_heard()
}

// A degree and a half is 360 samples.
test is_heard_after {
  0    => false
  360  => false
  361  => true
  -360 => false
}

test "a stroke's time includes its stops, but no wait before it or at its far end" {
  strokes = split([
    :wait(200), :move(20), :wait(90), :move(20), :move(1), :wait(200), :move(-20), :move(-20),
  ])
  expect strokes.map(stroke => stroke.moving_ms()) == [130, 40]
}

// The hand strides on to a new place, and then creeps up to 1.5° past it while some time goes by.
// Distances are in half degrees, so that many places are exactly 5° from an end.
data Leg { stride: Stride, creep: Creep, delay: Delay }
type Stride = Int where 4 <= it <= 14
type Creep = Int where 0 <= it <= 3

table Delay   | ms: Int {
  passing     | 0
  brief       | 79
  just_enough | 80
  long        | 400
}

test "a stroke counts just those of its stops that begin over 5° from both ends" (
  legs: List<Leg>,
  is_push: Bool,
) {
  half = if is_push { degree / 2 } else { -degree / 2 }

  // The stroke sets out from the far end of another, 20° from where the record was grabbed.
  var readings: List<Reading> = [hand_at(0, 0), hand_at(20, -40 * half)]
  var time = 20, place = 0, far_end = 0, places = List<Int>()
  for leg in legs {
    place += leg.stride
    far_end = place + leg.creep
    readings.push(hand_at(time + 20, (place - 40) * half))
    time += 20 + leg.delay.ms
    readings.push(hand_at(time, (far_end - 40) * half))
    if leg.delay.ms >= 80 { places.push(place) }
  }

  stops = places.count(began => began > 10 and far_end - began > 10)
  expect strokes_of(readings).sum(stroke => stroke.stops) == stops
}

type Sweep = Int where 15 <= it <= 170
type StrokeMs = Int where 100 <= it <= 1000
type ReportMs = Int where 4 <= it <= 33

test "easing in and out is never a stop" (degrees: Sweep, stroke_ms: StrokeMs, gap: ReportMs) {
  var readings = List<Reading>()
  for time in 0..=2 * stroke_ms by gap {
    readings.push(hand_at(time, eased_angle(degrees, stroke_ms, time)))
  }

  expect strokes_of(readings).map(stroke => stroke.stops) == [0, 0]
}

// The stops in a push that's brisk at both ends, and goes through its middle at a steady speed.
fn stops_at_speed(degrees_a_second: Int) -> Int {
  var readings: List<Reading> = [hand_at(0, 0)]
  for ms in 0..=100 {
    readings.push(hand_at(20 + ms, 20 * degree + ms * degrees_a_second * degree / 1000))
  }

  readings.push(hand_at(140, 60 * degree))
  strokes_of(readings).sum(stroke => stroke.stops)
}

test "a crawl through the middle is a stop, up to 18.75° a second" {
  expect stops_at_speed(18) == 1 and stops_at_speed(19) == 0
}
