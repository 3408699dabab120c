import ./groove { Angle, degree }
import ./helpers/moves { at, eased_angle, names_in, outcomes_of, spaced, to }

// The inputs in this file are 50 ms apart, and the first is at 50.
fn names_from(inputs: [Input]) -> List<Text> { names_in(spaced(50, inputs)) }

const push: List<Input> = [to(20), to(40), to(60)]
const pull: List<Input> = [to(40), to(20), to(0)]
const grab: List<Input> = [:grab(0)]
const close: List<Input> = [:fader(false)]
const open: List<Input> = [:fader(true)]
const finish: List<Input> = [:let_go, :wait]

test "each stroke is in one scratch at most" {
  expect names_from(grab + push + pull + push + pull + push + finish) == ["baby", "baby"]
}

test "a pull and then a push isn't an attempt" {
  expect names_from(grab + [to(-30), to(-60)] + push + finish).is_empty()
}

test "the fader decides between scratches that move alike" {
  expect names_from(grab + push + close + [to(50), :fader(true)] + pull + finish) == ["chirp"]
  expect names_from(grab + push + close + pull + finish) == ["stab"]
  expect names_from(grab + push + close + open + pull + finish) == ["flare"]
  expect names_from(grab + close + push + pull + finish) == ["no name"]
}

test "a stab is still a stab if the hand trembles once the fader has been opened again" {
  trembling: List<Input> = [:drag(degree / 2), :drag(0)]
  expect names_held(push + close + pull + open + trembling.repeat(4)) == ["stab"]
}

test "closing a fader that's already closed isn't another cut" {
  expect names_from(grab + push + close + close + open + pull + finish) == ["flare"]
}

test "letting go between the strokes breaks the scratch" {
  // The record coasts on, and it's that stroke that the pull follows.
  expect names_from(grab + push + [:let_go, :grab(60 * degree)] + pull + finish) == ["no name"]
}

test "catching the motor's run and pulling it back in silence is a drop" {
  run: List<Input> = [:motor(true), :wait, :wait, :fader(false), :grab(60 * degree), :wait]
  expect names_from(run + pull + finish) == ["drop"]
}

test "a drop doesn't need the motor" {
  thrown = grab + push + [:let_go, :wait, :fader(false), :grab(60 * degree), :wait]
  expect names_from(thrown + pull + finish) == ["drop"]
}

test "a run that came to rest, or was cued away, can't be pulled back" {
  run: List<Input> = [:motor(true), :wait, :wait, :motor(false), :wait, :fader(false)]
  caught: List<Input> = [:grab(60 * degree)]
  cued: List<Input> = [:cue(180 * degree), :wait]
  expect names_from(run + caught + pull + finish) == ["drop"]
  expect names_from(run + List.filled(16, Input.wait) + caught + pull + finish).is_empty()
  expect names_from(run + cued + caught + pull + finish).is_empty()
  expect names_from(run + caught + [:let_go] + cued + caught + pull + finish).is_empty()
}

test "an input that arrives late doesn't turn the clock back" {
  var deck = Deck()
  _ = deck.take_input(100, :wait)
  expect deck.take_input(90, :fader(false)).reading == Reading { time: 100, is_open: false }
}

// With one input every 50 ms, the angle after this is reached 200 ms after the one before it.
const linger: List<Input> = [:wait, :wait, :wait]
const hold_on = List.filled(12, Input.wait)

fn names_held(moves: List<Input>) -> List<Text> { names_from(grab + moves + hold_on) }

test "hesitating near either end of a stroke doesn't spoil a baby" {
  expect names_held(push + linger + [to(62)] + pull) == ["baby"]
  expect names_held([to(2)] + linger + push + pull) == ["baby"]
  expect names_held(push + [to(40), to(20), to(4)] + linger + [to(0)]) == ["baby"]
}

test "a stop partway counts, and partway goes by where the stroke finally reaches" {
  expect names_held([to(6), to(12), to(6)] + linger + [to(0)]) == ["tear"]

  torn_push = [to(15), to(30)] + linger + [to(45), to(60)]
  torn_pull = [to(45), to(30)] + linger + [to(15), to(0)]
  expect names_held(torn_push + torn_pull) == ["clover"]
  expect names_held([to(20), to(40), to(58)] + linger + [to(60), to(80)] + pull) == ["no name"]
}

test "a slow baby that eases in and out is a baby" {
  (degrees, stroke_ms) = each((30, 800), (60, 1000))
  var slow = at(0, :grab(0))
  for time in 16..4 * stroke_ms + 600 by 16 {
    slow += at(time, :drag(eased_angle(degrees, stroke_ms, min(time, 4 * stroke_ms))))
  }

  expect names_in(slow) == ["baby", "baby"]
}

test "a second hand that grabs the record ends the first one's stroke" {
  takeover: List<Input> = [:grab(60 * degree)]
  expect names_held(push + takeover + pull).is_empty()
  expect names_held([to(-30), :grab(0)] + push + pull) == ["baby"]
}

test "a run ends at the input after a grab, even if that's another grab" {
  caught = spaced(50, [:motor(true), :wait, :wait, :grab(0)])
  expect outcomes_of(caught + at(200, :grab(0))).last()?.finished?.mover == Mover.deck
}

fn under_way_after(inputs: [Input]) -> Int? {
  var deck = Deck()
  for move in spaced(50, inputs) { _ = deck.take_input(move.time, move.input) }
  deck.try_under_way()
}

test "a try is under way from when its push is first heard until its pull is over" {
  expect under_way_after(grab + close + push) is none
  expect under_way_after(grab + close + push + open) is none
  expect under_way_after(grab + close + push + open + [to(61), to(62), to(80)]) == 400
  expect under_way_after(grab + push + pull) == 100
  expect under_way_after(grab + push + pull + finish) is none
}

test "a push that has rested can't become a try" {
  expect under_way_after(grab + push + hold_on) is none
  expect under_way_after(grab + push + hold_on + pull) is none
}

// The motor covers exactly 1.5° in its first 50 ms, so the run is heard one reading later.
test "a caught run is under way for as long as it could be a drop" {
  caught: List<Input> = [:motor(true), :wait, :wait, :grab(60 * degree)]
  expect under_way_after(caught + hold_on) == 150
  expect under_way_after(caught + hold_on + [:wait]) is none
  expect under_way_after(caught + close + pull) == 150
  expect under_way_after(caught + pull) is none
}

test "with the motor on, a cue runs on just as if it had landed and the motor were then started" (
  angle: Angle,
  frames: List<u8>,
) {
  var running = Deck(), standing = Platter()
  for input in [Input.motor(true), :cue(angle)] { _ = running.take_input(0, input) }
  standing.cue(angle)
  for ms in frames + [150, 150] {
    for _ in 0..ms {
      standing.advance(1)
      if standing.target() is none and not standing.is_motor_on {
        expect groove.angle_of(standing.position) == angle
        standing.switch_motor(true)
      }
    }

    expect running.take_input(running.time() + ms, :wait).reading.position == standing.position
  }
}
