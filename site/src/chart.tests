import test_tabs { BrowserTab, css, open_tab, wait }
import ./helpers/hands { grab, play, set_tempo, sweep, tap_fader }
import ./helpers/moves { at, spaced, to }
import ./helpers/screen { beats_ago, names, open_held, open_still, stroke_titles, tries_shown }

with test_tabs

// The height of each point on one of the chart's lines, in whole degrees, without repeats.
fn heights(tab: BrowserTab, line: Str) -> List<Int> {
  path = tab.attribute(css(".chart .line.{line}"), "d") else ""
  var degrees = List<Int>()
  for point in path.replace("h0", "").replace("M", "L").split('L') {
    y = point.cut(' ').1?.to_int() else continue
    angle = (3605 - y) / 10
    if degrees.last() != angle { degrees.push(angle) }
  }

  degrees
}

test "the chart draws the motion, counts each stroke's cuts, and names only what fits" {
  set_time_limit(120s)
  tab = open_still()
  grab(tab, 0)
  sweep(tab, [20, 40])
  tap_fader(tab)
  sweep(tab, [70, 50, 30, 10, 30])
  tap_fader(tab)
  tap_fader(tab)
  sweep(tab, [60, 45])
  tap_fader(tab)
  sweep(tab, [20])
  wait(1s)

  expect stroke_titles(tab)
    == ["Push 70°, 1 cut", "Pull 60°, 0 cuts", "Push 50°, 2 cuts", "Pull 40°, 1 cut"]
  expect tab.texts(css(".strokes b")) == ["1", "0", "2", "1"]
  expect names(tab) == ["Flare"]
  expect heights(tab, "open") == [0, 20, 40, 70, 50, 30, 10, 30, 60, 45, 20]
  expect heights(tab, "cuts") == [40, 30, 45]
}

test "a tap in the wait at the far end is drawn as closed, and has a dot only if the push goes on" {
  set_time_limit(120s)
  (next, titles, dots) =
    each((20, "Push 40°, 0 cuts; Pull 20°, 0 cuts", 0), (60, "Push 60°, 1 cut", 1))
  tab = open_still()
  grab(tab, 0)
  sweep(tab, [20, 40])
  wait(150ms)
  tab.key_down("space")
  wait(25ms)
  tab.key_up("space")
  expect stroke_titles(tab) == ["Push 40°, 0 cuts"] and heights(tab, "cuts").is_empty()
  sweep(tab, [next])
  expect stroke_titles(tab).join("; ") == titles and heights(tab, "cuts") == List.filled(dots, 40)
  expect heights(tab, "closed") == [40]
}

test "a name sits over its two strokes" {
  tab = open_still()
  grab(tab, 0)
  sweep(tab, [20, 40, 60, 40, 20, 0])
  wait(1s)
  name = tab.bounding_box(css(".names li"))
  [push, pull] = tab.bounding_boxes(css(".strokes li")) else panic("there should be two strokes")
  expect names(tab) == ["Baby"] and name.x.is_near(push.x, 1.0)
  expect pull.x.is_near(push.x + push.width, 1.0)
    and name.width.is_near(push.width + pull.width, 1.0)
}

test "a key that repeats while it's held makes one cut, and what it hides is drawn as closed" {
  tab = open_still()
  grab(tab, 0)
  sweep(tab, [20])
  tab.key_down("space")
  sweep(tab, [40])
  tab.key_repeat("space")
  sweep(tab, [60])
  expect stroke_titles(tab) == ["Push 60°, 1 cut"] and heights(tab, "closed") == [20, 40, 60]
}

test "cuts are counted while the motor runs the record" {
  tab = open_still()
  tab.click("Motor")
  for _ in 0..3 {
    wait(200ms)
    tap_fader(tab)
  }

  expect tab.texts(css(".strokes li")) == ["Run 3"]
}

test "a record that's thrown back has a pull and then a backspin, which are no try" {
  tab = open_held()
  play(tab, spaced(0, [to(-15), to(-30), to(-45), to(-60)], apart: 16) + at(48, :let_go), 2000)
  [pull, spin] = stroke_titles(tab) else panic("there should be two strokes")
  expect pull == "Pull 60°, 0 cuts" and tries_shown(tab).is_empty()
  expect spin.starts_with("Backspin ") and spin.ends_with("°, 0 cuts")
}

test "the chart stops with the record, so that it can be read" {
  tab = open_still()
  grab(tab, 0)
  sweep(tab, [20, 40, 60, 40, 20, 0])
  wait(200ms)
  tab.pointer_up()
  wait(20s)
  expect names(tab) == ["Baby"]
}

test "the chart opens on an example, which goes at the first touch" {
  tab = open_tab("/")
  expect names(tab) == ["Chirp ×3", "Double orbit ×2"] and tab.count(css(".legend")) == 1
  grab(tab, 0)
  expect names(tab).is_empty() and tab.count(css(".legend")) == 0
}

test "the curve ends at the pen, which is level with the sound under the needle" {
  tab = open_still()
  grab(tab, 0)
  sweep(tab, [100, 200, 250])
  path = tab.attribute(css(".chart .line.open"), "d") else ""
  expect path.ends_with("L4500 1100")

  // The splash runs from 180 degrees to 270, so 250 is two ninths of the way down it.
  pen = tab.bounding_box(css(".pen"))
  for splash in [tab.bounding_box(css(".lane.splash")), tab.bounding_box("Cue Splash")] {
    expect (pen.y + pen.height / 2.0).is_near(splash.y + splash.height * 2.0 / 9.0, 1.5)
  }
}

test "the chart shows the beats while they play, at the chosen tempo" {
  set_time_limit(120s)
  tab = open_still()
  tab.set_frame_rate(20)
  wait(200ms)
  expect beats_ago(tab).is_empty()
  tab.click("Beat")
  set_tempo(tab, 120)
  wait(2250ms)
  latest = beats_ago(tab).last() else panic("no beat is drawn")
  expect 200 <= latest <= 300
  expect beats_ago(tab).map(ago => ago - latest) == [2000, 1500, 1000, 500, 0]
  expect tab.count(css(".tick.bar")) == 2 and tab.count(css(".line ~ .tick")) == 0

  wait(3s)
  expect beats_ago(tab).size == 9
  tab.click("Beat")
  expect beats_ago(tab).is_empty()
}
