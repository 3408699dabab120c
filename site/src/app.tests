import test_tabs { css, open_tab, wait }
import ./helpers/hands { grab, play, point, sweep }
import ./helpers/moves { at, spaced, to }
import ./helpers/screen { names, open_phone, open_still, remark, tries_shown }

with test_tabs

test "README.md's first scratches go as it says" {
  set_time_limit(120s)
  tab = open_tab("/")
  tab.set_frame_rate(20)
  there_and_back = spaced(50, List.filled_by(20, i => to(60 - 6 * (9 - i).abs())))
  grab(tab, 0)
  play(tab, there_and_back + at(1100, :let_go), 2000)
  expect remark(tab) == "Baby!" and tries_shown(tab) == ["Baby Push 60°, 0 cuts Pull 60°, 0 cuts"]
  grab(tab, 0)
  tap = at(250, :fader(false)) + at(320, :fader(true))
  play(tab, there_and_back + tap + at(1100, :let_go), 2000)
  expect remark(tab) == "Flare!"
}

test "nothing spills off the side, whatever the width" {
  tab = open_tab("/")
  for width in [320, 390, 700, 900, 1150, 1600] {
    tab.resize(width, 800)
    expect not tab.overflows_horizontally(css("html"))
    expect not tab.overflows_horizontally(css(".tile"))
  }
}

test "on a phone, two thumbs can play a flare without scrolling" {
  tab = open_phone(390, 800)
  fader_box = tab.bounding_box("Fader")
  expect fader_box.y + fader_box.height < 800.0

  grab(tab, 0, is_finger: true)
  point(tab, 30, is_finger: true)
  tab.finger_down("Fader", 20.0, 20.0, finger: 2)
  tab.finger_up(finger: 2)
  point(tab, 60, is_finger: true)
  point(tab, 0, is_finger: true)
  wait(600ms)
  expect names(tab) == ["Flare"]
}

test "leaving the tab in the middle of a stroke takes the hand off the record" {
  tab = open_still()
  grab(tab, 0)
  sweep(tab, [30])
  expect tab.count(css(".platter.held")) == 1
  tab.hide()
  wait(1m)
  tab.show()
  expect tab.count(css(".platter.held")) == 0
}

test "random use doesn't break the page" {
  set_time_limit(120s)
  tab = open_tab("/")
  tab.set_frame_rate(10)
  tab.run_random_steps(30)
}
