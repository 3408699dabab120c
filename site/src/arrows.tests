import test_tabs { BrowserTab, css, open_tab, wait }
import ./helpers/hands { grab, sweep }
import ./helpers/screen { names, open_still, tries_shown, turned }

with test_tabs

fn hold(tab: BrowserTab, key: Str, time: Duration) {
  tab.key_down(key)
  wait(time)
  tab.key_up(key)
}

test "the arrow keys can play a tear" {
  tab = open_still()
  hold(tab, "right", 300ms)
  hold(tab, "left", 150ms)
  wait(250ms)
  hold(tab, "left", 150ms)
  wait(1s)
  expect names(tab) == ["Tear"]
}

test "an arrow turns the record 80 degrees in 300 ms, and it's then left to the motor" {
  tab = open_tab("/")
  hold(tab, "right", 300ms)
  wait(300ms)
  expect turned(tab) == 80
  wait(600ms)
  expect turned(tab) > 130
}

test "a pointer takes the record from the arrows, but not the other way about" {
  tab = open_still()
  hold(tab, "right", 300ms)
  wait(100ms)
  grab(tab, 0)
  hold(tab, "right", 300ms)
  sweep(tab, [10])
  expect turned(tab) == 90
  expect tab.attribute(css(".strokes li:first-child"), "title") == "Push 80°, 0 cuts"
  expect tab.attribute(css(".strokes li:last-child"), "title") == "Push 10°, 0 cuts"
}

test "a nudge of an arrow at the end of the push doesn't spoil a baby" {
  tab = open_still()
  hold(tab, "right", 300ms)
  wait(250ms)
  hold(tab, "right", 25ms)
  wait(50ms)
  hold(tab, "left", 300ms)
  wait(1s)
  expect names(tab) == ["Baby"]
}

test "a sound can be cued just after an arrow has been let go" {
  tab = open_still()
  hold(tab, "right", 300ms)
  wait(300ms)
  tab.press("3")
  wait(400ms)
  expect turned(tab) == 180
}

test "both arrows hold the record still, and nothing is cued while they're down" {
  set_time_limit(120s)
  tab = open_still()
  tab.key_down("right")
  wait(300ms)
  tab.key_down("left")
  wait(200ms)
  tab.press("3")
  expect turned(tab) == 80
  wait(150ms)
  tab.key_up("right")
  expect turned(tab) == 80
  wait(300ms)
  tab.key_up("left")
  wait(1050ms)
  expect turned(tab) == 0 and tries_shown(tab) == ["Baby Push 80°, 0 cuts Pull 80°, 0 cuts"]
}
