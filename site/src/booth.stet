// The page's state: the deck, whose hand is on it, and the loop that keeps it turning.
import ./deck { Deck, Input }
import ./groove { Angle }
import ./records { Record }
import ./speaker
import ./strokes
import ./tape { Tape }
import ./timekeeper { Timekeeper }

// A moving pointer reports more often than this, and its own times make a smoother curve than the
// frames' would. So frames leave a held record alone until the pointer has been quiet this long.
const pointer_gap_ms = 24

// The deck stays awake long enough for the last stroke to end, and then stops using the battery.
const doze_ms = strokes.rest_ms + 300

pub type Hand = pointer(id: Int)

pub var deck = Deck()
pub var recent = Tape()
pub var record = Record.mallard
pub live pressing = @record.press()

var hand: Hand? = none
var keeper = Timekeeper()
var stirred_at = -doze_ms

// The first touch of the record starts the motor, unless someone has used its switch.
var is_motor_set = false

pub live position = @deck.platter.position
pub live is_motor_on = @deck.platter.is_motor_on
live is_awake = @deck.time() - @stirred_at < doze_ms

fn take_input(time: Int, input: Input) {
  before = @position
  outcome = @deck.take_input(time, input)
  speaker.send(outcome.reading)
  @recent.add(outcome)
  if input != :wait or @position != before or @hand is not none { @stirred_at = @deck.time() }
}

task turn {
  run while @is_awake

  loop {
    now = @keeper.time_at(await Window.next_frame())
    if @hand is none or now - @deck.time() >= pointer_gap_ms { take_input(now, :wait) }
    speaker.end_frame(now)
  }
}

// The record has room for one hand, so a second finger is ignored.
pub fn grab(who: Hand, angle: Angle, stamp: F64) {
  if @hand is not none { return }
  @hand = who
  take_input(@keeper.time_at(stamp), :grab(angle))
  if not @is_motor_set { switch_motor(true, stamp) }
}

pub fn drag(who: Hand, angle: Angle, stamp: F64) {
  if @hand == who { take_input(@keeper.time_at(stamp), :drag(angle)) }
}

pub fn let_go(who: Hand, stamp: F64) {
  if @hand != who { return }
  @hand = none
  take_input(@keeper.time_at(stamp), :let_go)
}

pub fn switch_motor(is_on: Bool, stamp: F64) {
  @is_motor_set = true
  take_input(@keeper.time_at(stamp), :motor(is_on))
}

pub fn set_fader(is_open: Bool, stamp: F64) {
  if is_open != @deck.is_open() { take_input(@keeper.time_at(stamp), :fader(is_open)) }
}

pub fn free_the_record(stamp: F64) {
  if @hand is some(who) { let_go(who, stamp) }
}
