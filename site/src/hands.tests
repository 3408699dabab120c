// What the tests do with their hands.
import test_tabs { BoundingBox, BrowserTab, css, open_blank_tab, open_tab, role, wait }
import ./groove { degree }

// Puts the pointer on the record, at an angle that goes clockwise from the top.
pub fn point(tab: BrowserTab, degrees: Int) { point_finely(tab, degrees * degree) }

pub fn point_finely(tab: BrowserTab, angle: Int) {
  radians = (F64(angle) / F64(degree)).to_radians()
  tab.point_at(role(:img, "The record"), 180.0 * radians.sin(), -180.0 * radians.cos())
}

pub fn grab(tab: BrowserTab, degrees: Int) {
  point(tab, degrees)
  tab.pointer_down()
}

// Drags through each of these angles, 60 ms apart.
pub fn sweep(tab: BrowserTab, angles: [Int]) {
  for degrees in angles {
    wait(60ms)
    point(tab, degrees)
  }
}

// How far round the vinyl is drawn, to the nearest degree.
pub fn turned(tab: BrowserTab) -> Int {
  style = tab.attribute(css(".vinyl"), "style") else panic("the vinyl has no style")
  number = style.replace("rotate:", "").replace("deg;", "").trim().to_float()
    else panic("no angle in {style}")
  number.round().to_int_clamped() % 360
}

pub fn is_on(tab: BrowserTab, button: Str) -> Bool {
  tab.attribute(button, "aria-pressed") == "true"
}

pub fn tap_fader(tab: BrowserTab) {
  tab.key_down("space")
  tab.key_up("space")
}

// Opens the page with the motor off, so that only the test moves the record.
pub fn open_still() -> BrowserTab {
  tab = open_tab("/")
  tab.click("Motor")
  tab.click("Motor")
  tab
}

pub fn set_tempo(tab: BrowserTab, tempo: Int) {
  now = tab.texts(css(".metronome b")).join("").to_int() else panic("no tempo is shown")
  for _ in 0..(tempo - now).abs() / 5 {
    tab.click(if tempo > now { "Faster" } else { "Slower" })
  }
}

pub fn names(tab: BrowserTab) -> List<Text> { tab.texts(css(".names li")) }

// A push of 60 degrees from the top, and a pull back, with some taps of the fader in each.
pub fn scratch_once(tab: BrowserTab, push_taps: Int = 0, pull_taps: Int = 0) {
  sweep(tab, [20, 40])
  for _ in 0..push_taps { tap_fader(tab) }
  sweep(tab, [60, 40])
  for _ in 0..pull_taps { tap_fader(tab) }
  sweep(tab, [20, 0])
}

// Where a hand is, to a third of a degree, as it pushes and pulls over and over, easing in and out.
pub fn eased_angle(degrees: Int, stroke_ms: Int, time: Int) -> Int {
  x = F64(time % stroke_ms) / F64(stroke_ms)
  gone = x * x * x * (10.0 - 15.0 * x + 6.0 * x * x)
  share = if time / stroke_ms % 2 == 0 { gone } else { 1.0 - gone }
  (F64(3 * degrees) * share).round().to_int_clamped() * degree / 3
}

// A place in the window, in pixels. Unlike an angle on the record, it stays put if the deck moves.
pub data Pixel { x: F64, y: F64 }

// Where this angle of the record is now, at a share of the way out.
pub fn pixel_at(disc: BoundingBox, degrees: Int, share: F64 = 0.6) -> Pixel {
  (radians, radius) = (F64(degrees).to_radians(), share * disc.width / 2.0)
  Pixel {
    x: disc.x + disc.width / 2.0 + radius * radians.sin(),
    y: disc.y + disc.height / 2.0 - radius * radians.cos(),
  }
}

pub fn move_to(tab: BrowserTab, to: Pixel, is_finger: Bool = false) {
  box = tab.bounding_box(css("main"))
  (x, y) = (to.x - box.x, to.y - box.y)
  if is_finger { tab.finger_move(css("main"), x, y) } else { tab.point_at(css("main"), x, y) }
}

pub fn open_phone(width: Int, height: Int) -> BrowserTab {
  tab = open_blank_tab()
  tab.add_touch_screen()
  tab.resize(width, height)
  tab.visit("/")
  tab
}
