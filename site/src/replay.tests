import test_tabs { css, wait }
import ./helpers/hands { grab, point, scratch_once, sweep, tap_fader }
import ./helpers/screen { open_still, tries_shown }

with test_tabs

test "the player's tries are listed newest first, and the duck's aren't" {
  set_time_limit(120s)
  tab = open_still()
  tab.click("Baby")
  wait(1200ms)
  grab(tab, 0)
  expect tab.count(css(".tries li")) == 0
  scratch_once(tab, push_taps: 3)
  scratch_once(tab, pull_taps: 1)
  wait(600ms)
  expect tries_shown(tab)
    == ["No name Push 60°, 0 cuts Pull 60°, 1 cut", "Crab Push 60°, 3 cuts Pull 60°, 0 cuts"]
  dots = tab.attribute(css(".tries li:last-of-type .cuts"), "d") else ""
  expect dots.bytes.count(byte => byte == 'M') == 3
}

test "only the last six are kept" {
  tab = open_still()
  grab(tab, 0)
  for size in 1..=7 { sweep(tab, [10 * size, 0]) }
  wait(600ms)
  tries = tries_shown(tab)
  expect tries.size == 6 and tries[0].contains("Push 70°") and tries[5].contains("Push 20°")
}

test "a finger that waits at the far end and creeps on has played a baby, creep and all" {
  set_time_limit(120s)
  tab = open_still()
  grab(tab, 0, is_finger: true)
  for degrees in [20, 40, 60, 62, 40, 20, 0] {
    wait(if degrees == 62 { 200ms } else { 50ms })
    point(tab, degrees, is_finger: true)
  }

  wait(600ms)
  expect tries_shown(tab) == ["Baby Push 62°, 0 cuts Pull 62°, 0 cuts"]
}

test "a slow try's picture has all of its cuts, even one made after the pull has stopped" {
  set_time_limit(120s)
  tab = open_still()
  grab(tab, 0)
  for degrees in 4..=80 by 4 {
    sweep(tab, [degrees])
    if degrees is 8 | 60 { tap_fader(tab) }
  }

  sweep(tab, [40, 0])
  wait(100ms)
  tap_fader(tab)
  wait(600ms)
  expect tries_shown(tab) == ["No name Push 80°, 2 cuts Pull 80°, 1 cut"]
  dots = tab.attribute(css(".tries .cuts"), "d") else ""
  expect dots.bytes.count(byte => byte == 'M') == 3
}
