// The deck moves under a pointer that's holding the record.
import random
import test_tabs { BoundingBox, BrowserTab, css, open_tab, wait }
import ./helpers/hands { Pixel, from_spindle, grab, move_to, press, scratch_once }
import ./helpers/screen { open_phone, open_still, ticked_tiles, turned }

with test_tabs

fn disc(tab: BrowserTab) -> BoundingBox { tab.bounding_box(css(".platter")) }

// The hand in these tests is 60% of the way out.
const share = 0.6

fn take_hold(tab: BrowserTab, degrees: Int, is_finger: Bool = false) {
  grab(tab, degrees, is_finger: is_finger, radius: share * 230.0)
}

// Where an angle is in the window, while the record is in this box.
fn pixel_at(box: BoundingBox, degrees: Int) -> Pixel {
  place = from_spindle(F64(degrees), share * box.width / 2.0)
  Pixel { x: box.x + box.width / 2.0 + place.x, y: box.y + box.height / 2.0 + place.y }
}

// Goes round where the record was, through each of these angles, 40 ms apart.
fn go_round(tab: BrowserTab, was: BoundingBox, angles: [Int], is_finger: Bool = false) {
  for degrees in angles {
    wait(40ms)
    move_to(tab, pixel_at(was, degrees), is_finger: is_finger)
  }
}

test "a lone pull is no try, though the deck jumps as it's taken from the duck" {
  set_time_limit(120s)
  (width, height) = each((344, 882), (912, 1368))
  tab = open_phone(width, height)
  for button in ["Motor", "Motor", "Let the duck play"] { tab.tap(button) }
  wait(1s)
  before = disc(tab)
  take_hold(tab, 270, is_finger: true)
  go_round(tab, before, [268, 260, 250, 240, 230], is_finger: true)
  wait(700ms)
  expect tab.attribute(css(".strokes li:last-child"), "class") == "back"
  expect tab.count(css(".tries li")) == 0 and tab.stored(:local, "tally") is none
}

test "a baby gains no scribble when the checklist changes on a scrolled page" {
  set_time_limit(120s)
  tab = open_tab("/")
  tab.resize(1920, 950)
  tab.click("Transformer")
  grab(tab, 0)
  scratch_once(tab)
  wait(600ms)
  tab.pointer_up()
  tab.scroll_by(css(".chart"), 0.0, 2000.0)
  wait(500ms)

  before = disc(tab)
  take_hold(tab, 135)
  go_round(tab, before, [120, 105, 90])
  go_round(tab, before, List.filled_by(20, i => 140 - 5 * (9 - i).abs()))
  wait(700ms)
  expect ticked_tiles(tab) == ["Baby ✓ 2"]
  expect tab.texts(css(".tries b")) == ["Baby", "Baby"]
}

test "the wheel doesn't turn a record that's held" {
  tab = open_still()
  tab.resize(1280, 700)
  before = disc(tab)
  take_hold(tab, 270)
  tab.scroll_by(css(".platter"), 0.0, 60.0)
  wait(100ms)
  at = pixel_at(before, 270)
  move_to(tab, Pixel { ..at, y: at.y - 1.0 })
  expect disc(tab).y == before.y - 60.0 and turned(tab) == 0
}

// Some of these move the deck, or change its size, only at some widths.
type Upset = scroll_down | scroll_up | widen | narrow | shorten | drill

fn upset(tab: BrowserTab, how: Upset, edit size: (Int, Int)) {
  match how {
    :scroll_down => tab.scroll_by(css(".platter"), 0.0, 70.0)
    :scroll_up => tab.scroll_by(css(".platter"), 0.0, -45.0)
    :widen => size = (1500, 700)
    :narrow => size = (1000, 700)
    :shorten => size = (700, 520)
    :drill => press(tab, "Drill it")
  }

  if how is :widen | :narrow | :shorten { tab.resize(size.0, size.1) }
}

// Where a hand gets to by going round the spindle, or none if it's too near that to go round.
fn round_from(at: Pixel, box: BoundingBox, degrees: Int) -> Pixel? {
  (x, y) = (at.x - box.x - box.width / 2.0, at.y - box.y - box.height / 2.0)
  if x.hypot(y) < 0.1 * box.width { return none }
  (sin, cos) = (F64(degrees).to_radians().sin(), F64(degrees).to_radians().cos())
  Pixel { x: at.x - x + x * cos - y * sin, y: at.y - y + x * sin + y * cos }
}

test "whatever the deck does, a held record turns just as far as the hand goes round it" {
  set_time_limit(180s)
  (hour, is_finger) = (each(1, 3, 6, 8), each(false, true))
  var rng = random.new(u64(2 * hour + Int(is_finger)))
  tab = open_still()
  tab.resize(1280, 700)
  var at = pixel_at(disc(tab), 30 * hour), gone = 0, size = (1280, 700)
  take_hold(tab, 30 * hour, is_finger: is_finger)
  for _ in 0..16 {
    degrees = rng.below(61) - 30
    upset(tab, Upset.all[rng.below(Upset.all.size)], edit size)
    expect turned(tab) == gone.floor_mod(360)
    to = round_from(at, disc(tab), degrees) else continue

    // A test's pointer can't leave the window.
    if not (0.0 < to.x < F64(size.0) and 0.0 < to.y < F64(size.1)) { continue }
    at = to
    move_to(tab, at, is_finger: is_finger)
    gone += degrees
    expect turned(tab) == gone.floor_mod(360)
  }
}

test "a page that's scrolled into the record doesn't creep as that turns" {
  tab = open_still()
  tab.resize(1280, 700)
  take_hold(tab, 30)
  tab.scroll_by(css(".platter"), 0.0, 210.0)
  before = disc(tab)
  go_round(tab, before, [60, 120, 180, 240])
  wait(100ms)
  expect disc(tab) == before
}
