// The page's state: the deck, whose hand is on it, and the loop that keeps it turning.
import ./arrows
import ./deck { Input }
import ./groove { Angle }
import ./metronome
import ./practice
import ./pulse { Pulse, Tempo }
import ./records { Band, Record }
import ./routines
import ./scorecard
import ./scratches { Scratch }
import ./speaker
import ./stage { Played, Stage }
import ./strokes
import ./tape { Tape }
import ./timekeeper { Timekeeper }

// A moving pointer reports more often than this, and its own times make a smoother curve than the
// frames' would. So frames leave a held record alone until the pointer has been quiet this long.
const pointer_gap_ms = 24

// Once it's left alone, the deck stays awake long enough for the last stroke to end, and then stops
// using the battery.
const doze_ms = strokes.rest_ms + 300

pub type Hand = pointer(id: Int) | arrows | duck

var shared = Stage()
pub live deck = @shared.deck
pub var recent = Tape()
pub var record = Record.mallard
pub live pressing = @record.press()
pub var has_beat = false
pub var timing = Pulse { tempo: metronome.remembered() }

pub var hand: Hand? = none
pub var has_been_grabbed = false
var keeper = Timekeeper()
var stirred_at = -doze_ms

// How the player has set the motor and the fader. The duck leaves them like this when it's done.
// Until the motor's switch has been used, the first touch of the record starts it.
var motor_switch: Bool? = none
var is_fader_open = true

pub live position = @deck.platter.position
pub live is_motor_on = @deck.platter.is_motor_on
pub live is_duck_playing = @hand == Hand.duck
pub live is_held_by_pointer = @hand is some(:pointer(_))
live is_awake = @hand is not none or @has_beat or @deck.time() - @stirred_at < doze_ms

// Something has happened that the chart or the speaker has to hear of, which takes frames.
fn stir() { @stirred_at = @deck.time() }

fn take_input(time: Int, input: Input) {
  pass_on(@shared.take_input(if @is_duck_playing { :duck } else { :player }, time, input))
}

fn pass_on(played: Played) {
  speaker.send(played.outcome.reading)
  @recent.add(played.outcome)
  scorecard.note(played, @recent)
  practice.note(played)
  if not played.is_idle { stir() }
}

task turn {
  run while @is_awake

  loop {
    stamp = await Window.next_frame()
    now = @keeper.time_at(stamp)
    match @hand {
      none => take_input(now, :wait)
      some(:pointer(_)) => if now - @deck.time() >= pointer_gap_ms { take_input(now, :wait) }
      some(:arrows) => arrows.on_frame(stamp)
      some(:duck) => play_moves(now)
    }

    speaker.end_frame(now)
  }
}

// Whatever the player does, the duck makes way for it.
fn take_over(stamp: F64, input: Input) {
  stop_duck()
  take_input(@keeper.time_at(stamp), input)
}

// The record has room for one hand, so a second finger is ignored.
pub fn grab(who: Hand, angle: Angle, stamp: F64) {
  if @is_held_by_pointer { return }
  take_over(stamp, :grab(angle))
  @hand = who
  @has_been_grabbed = true
  if @motor_switch is none { switch_motor(true, stamp) }
}

pub fn drag(who: Hand, angle: Angle, stamp: F64) {
  if @hand != who { return }

  // If a cue has landed since the last reading, this move is a stroke's, and not part of the spin.
  if @deck.platter.target() is not none { take_over(stamp, :wait) }
  take_over(stamp, :drag(angle))
}

pub fn let_go(who: Hand, stamp: F64) {
  if @hand != who { return }
  take_over(stamp, :let_go)
  @hand = none
}

pub fn switch_motor(is_on: Bool, stamp: F64) {
  @motor_switch = is_on
  take_over(stamp, :motor(is_on))
}

pub fn set_fader(is_open: Bool, stamp: F64) {
  if is_open == @is_fader_open { return }
  @is_fader_open = is_open
  take_over(stamp, :fader(is_open))
}

// A pointer keeps hold of a record that's cued. The arrows let go of it, unless one is down.
pub fn cue(band: Band, stamp: F64) {
  if @hand == Hand.arrows and not arrows.are_all_up() { return }
  let_go(:arrows, stamp)
  take_over(stamp, :cue(band.start()))
}

pub fn put_on(chosen: Record) { @record = chosen }

pub fn switch_beat(is_on: Bool) {
  if not is_on { practice.abandon() }
  @has_beat = is_on
  stir()
}

pub fn restart_beat(stamp: F64) {
  take_over(stamp, :wait)
  @timing.start = @deck.time()
  switch_beat(true)
}

pub fn set_tempo(tempo: Tempo) {
  practice.abandon()
  stop_duck()
  @timing = Pulse { tempo, start: @deck.time() }
}

pub fn free_the_record(stamp: F64) {
  if @hand is some(who) { let_go(who, stamp) }
}

pub fn start_duck(program: [Scratch], stamp: F64) {
  // This comes first, since letting go of the record could end a try, and so finish the drill.
  practice.abandon()
  free_the_record(stamp)
  take_over(stamp, :wait)
  @shared.give_duck(
    if @has_beat {
      routines.perform_on_beat(program, @deck.time(), @timing)
    } else {
      routines.perform(program, @deck.time(), @timing.tempo)
    }
  )
  @hand = Hand.duck
  scorecard.forget_calls()
}

fn play_moves(now: Int) {
  while @shared.play_ducks_move(now) is some(played) { pass_on(played) }

  // The duck may be waiting for the beat.
  if now - @deck.time() > routines.step_ms { take_input(now, :wait) }
  if @shared.is_duck_done() { stop_duck() }
}

pub fn stop_duck() {
  if not @is_duck_playing { return }
  for played in @shared.stop_duck(@is_fader_open, @motor_switch else false) { pass_on(played) }
  @hand = none
}
