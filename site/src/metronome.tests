import test_tabs { BrowserTab, css, open_blank_tab, open_tab, wait }
import ./hands { names, set_tempo }

with test_tabs

fn shown(tab: BrowserTab) -> Text { tab.texts(css(".metronome output")).join("") }

test "the tempo starts at 100, goes from 60 to 120 in fives, and is remembered" {
  tab = open_tab("/")
  expect shown(tab) == "100 bpm"
  for tempo in [105, 110, 115, 120, 120] {
    tab.click("Faster")
    expect shown(tab) == "{tempo} bpm"
  }

  for _ in 0..13 { tab.click("Slower") }
  expect shown(tab) == "60 bpm"
  tab.reload()
  expect shown(tab) == "60 bpm"
}

test "a remembered tempo that isn't one of the steps is 100" {
  tab = open_blank_tab()
  tab.store(:local, "tempo", each("0", "63", "125", "fast"))
  tab.visit("/")
  expect shown(tab) == "100 bpm"
}

test "another tab's tempo doesn't change this one's" {
  tab = open_tab("/")
  tab.store(:local, "tempo", "60")
  expect shown(tab) == "100 bpm"
}

test "changing the tempo stops the duck" {
  tab = open_tab("/")
  tab.click("Let the duck play")
  wait(700ms)
  expect tab.is_visible("Stop the duck")
  tab.click("Slower")
  expect tab.is_visible("Let the duck play")
}

// The duck needs 450 ms to cue. Its baby then takes one beat, and is named as the next begins.
test "over the beat, the duck begins on a beat of the chosen tempo" {
  (tempo, second_baby_at) = each((60, 2000ms), (120, 1500ms))
  tab = open_tab("/")
  tab.click("Beat")
  set_tempo(tab, tempo)
  wait(200ms)
  tab.click("Baby")
  wait(second_baby_at - 250ms)
  expect names(tab).is_empty()
  wait(170ms)
  expect names(tab) == ["Baby"]
}
