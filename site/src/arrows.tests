import test_tabs { BrowserTab, css, open_tab, wait }
import ./helpers/hands { grab, sweep }
import ./helpers/screen { names, open_still, turned }

with test_tabs

fn hold(tab: BrowserTab, key: Str, time: Duration) {
  tab.key_down(key)
  wait(time)
  tab.key_up(key)
}

test "the arrow keys can play a tear" {
  tab = open_still()
  hold(tab, "right", 300ms)
  hold(tab, "left", 150ms)
  wait(250ms)
  hold(tab, "left", 150ms)
  wait(1s)
  expect names(tab) == ["Tear"]
}

test "an arrow turns the record 80 degrees in 300 ms, and it's then left to the motor" {
  tab = open_tab("/")
  hold(tab, "right", 300ms)
  wait(300ms)
  expect turned(tab) == 80
  wait(600ms)
  expect turned(tab) > 130
}

test "a pointer takes the record from the arrows, but not the other way about" {
  tab = open_still()
  hold(tab, "right", 300ms)
  wait(100ms)
  grab(tab, 0)
  hold(tab, "right", 300ms)
  sweep(tab, [10])
  expect turned(tab) == 90
  expect tab.attribute(css(".strokes li:first-child"), "title") == "Push 80°, 0 cuts"
  expect tab.attribute(css(".strokes li:last-child"), "title") == "Push 10°, 0 cuts"
}

test "a nudge of an arrow at the end of the push doesn't spoil a baby" {
  tab = open_still()
  hold(tab, "right", 300ms)
  wait(250ms)
  hold(tab, "right", 25ms)
  wait(50ms)
  hold(tab, "left", 300ms)
  wait(1s)
  expect names(tab) == ["Baby"]
}

test "a sound can be cued just after an arrow has been let go" {
  tab = open_still()
  hold(tab, "right", 300ms)
  wait(300ms)
  tab.press("3")
  wait(400ms)
  expect turned(tab) == 180
}
