import test_tabs { css, open_blank_tab, open_tab, role, wait }
import ./hands { grab, names, open_still, sweep }

with test_tabs

test "nothing spills off the side, whatever the width" {
  tab = open_tab("/")
  for width in [320, 390, 700, 900, 1150, 1600] {
    tab.resize(width, 800)
    expect not tab.overflows_horizontally(css("html"))
    expect not tab.overflows_horizontally(css(".tile"))
  }
}

test "on a phone, two thumbs can play a flare without scrolling" {
  tab = open_blank_tab()
  tab.add_touch_screen()
  tab.resize(390, 800)
  tab.visit("/")
  fader_box = tab.bounding_box("Fader")
  expect fader_box.y + fader_box.height < 800.0

  record = role(:img, "The record")
  tab.finger_down(record, 0.0, -180.0)
  tab.finger_move(record, 90.0, -156.0)
  tab.finger_down("Fader", 20.0, 20.0, finger: 2)
  tab.finger_up(finger: 2)
  tab.finger_move(record, 156.0, -90.0)
  tab.finger_move(record, 0.0, -180.0)
  wait(600ms)
  expect names(tab) == ["Flare"]
}

test "leaving the tab in the middle of a stroke takes the hand off the record" {
  tab = open_still()
  grab(tab, 0)
  sweep(tab, [30])
  expect tab.count(css(".platter.held")) == 1
  tab.hide()
  wait(1m)
  tab.show()
  expect tab.count(css(".platter.held")) == 0
}

test "random use doesn't break the page" {
  set_time_limit(120s)
  tab = open_tab("/")
  tab.set_frame_rate(10)
  tab.run_random_steps(30)
}
