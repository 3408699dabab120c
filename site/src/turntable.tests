import test_tabs { css, open_tab, wait }
import ./helpers/hands { grab, point, sweep, vinyl }
import ./helpers/screen { is_on, turned }

with test_tabs

test "the record follows the pointer both ways, and stays put while it's held" {
  tab = open_tab("/")
  grab(tab, 330)
  sweep(tab, [0, 40])
  expect turned(tab) == 70
  wait(1s)
  expect turned(tab) == 70
  sweep(tab, [350, 300])
  expect turned(tab) == 330
}

test "the first touch starts the motor, which pulls the record up to 200 degrees a second" {
  tab = open_tab("/")
  expect not is_on(tab, "Motor")
  grab(tab, 0)
  tab.pointer_up()
  wait(300ms)
  before = turned(tab)
  wait(1s)
  expect is_on(tab, "Motor") and 196 <= turned(tab) - before <= 204
}

test "a motor that was switched off stays off" {
  tab = open_tab("/")
  tab.click("Motor")
  tab.click("Motor")
  grab(tab, 0)
  sweep(tab, [30])
  wait(300ms)
  tab.pointer_up()
  point(tab, 90)
  wait(1s)
  expect turned(tab) == 30 and not is_on(tab, "Motor")
}

test "a second finger doesn't take the record, and an interrupted touch lets it go" {
  tab = open_tab("/")
  grab(tab, 0, is_finger: true)
  tab.finger_down(vinyl, 0.0, 180.0, finger: 2)
  tab.finger_move(vinyl, -180.0, 0.0, finger: 2)
  tab.finger_up(finger: 2)
  point(tab, 90, is_finger: true)
  wait(300ms)
  expect turned(tab) == 90
  tab.cancel_touch()
  wait(500ms)
  expect turned(tab) > 150
}

test "the invitation stays until the record itself is touched" {
  tab = open_tab("/")
  tab.click("Beat")
  tab.press("space")
  wait(100ms)
  expect tab.count(css(".invitation")) == 1
  grab(tab, 0)
  expect tab.count(css(".invitation")) == 0
}

test "each sound is printed where it will be under the needle when it plays" {
  tab = open_tab("/")
  for (key, band) in [("2", "vowel"), ("3", "splash")] {
    tab.press(key)
    wait(400ms)

    // The needle is at 125 degrees, and the middle of a sticker is 204.5 units from the spindle.
    (disc, sticker) = (tab.bounding_box(css(".platter")), tab.bounding_box(css(".{band} .sticker")))
    scale = 460.0 / disc.width
    expect ((sticker.x + sticker.width / 2.0 - disc.x) * scale).is_near(397.5, 2.0)
    expect ((sticker.y + sticker.height / 2.0 - disc.y) * scale).is_near(347.3, 2.0)
  }
}
