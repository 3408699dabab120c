// What the tests do on the page. An angle on the record goes clockwise from the top.
import test_tabs { BrowserTab, css, role, wait }
import ../groove { degree }
import ../routines { Move }
import ./moves { at, band_at, in_time_order }

pub const vinyl = role(:img, "The record")

// The record is drawn with a radius of 230, and this is where a hand usually takes it.
const usual_radius = 180.0

pub data Pixel { x: F64, y: F64 }

// Where an angle is, from the spindle.
pub fn from_spindle(degrees: F64, radius: F64) -> Pixel {
  Pixel { x: radius * degrees.to_radians().sin(), y: -radius * degrees.to_radians().cos() }
}

pub fn grab(tab: BrowserTab, degrees: Int, is_finger: Bool = false, radius: F64 = usual_radius) {
  place = from_spindle(F64(degrees), radius)
  if is_finger { return tab.finger_down(vinyl, place.x, place.y) }
  move_over(tab, vinyl, place, is_finger)
  tab.pointer_down()
}

// A finger's move comes in eight steps, which take no time.
fn move_over(tab: BrowserTab, target: Str, to: Pixel, is_finger: Bool) {
  if is_finger { tab.finger_move(target, to.x, to.y) } else { tab.point_at(target, to.x, to.y) }
}

pub fn point(tab: BrowserTab, degrees: Int, is_finger: Bool = false) {
  move_over(tab, vinyl, from_spindle(F64(degrees), usual_radius), is_finger)
}

// Goes to a place in the window. Unlike an angle on the record, that stays put if the deck moves.
pub fn move_to(tab: BrowserTab, to: Pixel, is_finger: Bool = false) {
  box = tab.bounding_box(css("main"))
  move_over(tab, css("main"), Pixel { x: to.x - box.x, y: to.y - box.y }, is_finger)
}

// Drags through each of these angles, 60 ms apart.
pub fn sweep(tab: BrowserTab, angles: [Int]) {
  for degrees in angles {
    wait(60ms)
    point(tab, degrees)
  }
}

pub fn tap_fader(tab: BrowserTab) {
  tab.key_down("space")
  tab.key_up("space")
}

// A push of 60 degrees from the top, and a pull back, with some taps of the fader in each.
pub fn scratch_once(tab: BrowserTab, push_taps: Int = 0, pull_taps: Int = 0) {
  sweep(tab, [20, 40])
  for _ in 0..push_taps { tap_fader(tab) }
  sweep(tab, [60, 40])
  for _ in 0..pull_taps { tap_fader(tab) }
  sweep(tab, [20, 0])
}

// Makes these moves with the mouse and the keys, while the time goes on from `from` to `until`.
pub fn play(tab: BrowserTab, made: [Move], until: Int, from: Int = 0) {
  var now = from
  for move in in_time_order(made) + at(until, :wait) {
    wait(Duration.from_ms(move.time - now))
    now = move.time
    match move.input {
      :drag(angle) =>
        move_over(tab, vinyl, from_spindle(F64(angle) / F64(degree), usual_radius), false)
      :fader(is_open) => if is_open { tab.key_up("x") } else { tab.key_down("x") }
      :cue(angle) => tab.press("{Int(band_at(angle)) + 1}")
      :let_go => tab.pointer_up()
      :wait => {}
      else => panic("the tests' hands can't do that")
    }
  }
}

// The pointer may be holding the record, so this uses the keyboard.
pub fn press(tab: BrowserTab, button: Str) { tab.press_in(button, "enter") }

pub fn begin_drill(tab: BrowserTab) {
  press(tab, "Drill it")
  if tab.count(css(".platter.held")) == 0 { grab(tab, 0) }
}

pub fn set_tempo(tab: BrowserTab, tempo: Int) {
  now = tab.texts(css(".metronome b")).join("").to_int() else panic("no tempo is shown")
  for _ in 0..(tempo - now).abs() / 5 {
    tab.click(if tempo > now { "Faster" } else { "Slower" })
  }
}
