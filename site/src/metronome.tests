import test_tabs { BrowserTab, css, open_blank_tab, open_tab, wait }
import ./helpers/hands { set_tempo }
import ./helpers/screen { beats_ago, names }
import ./tape

with test_tabs

fn shown(tab: BrowserTab) -> Text { tab.texts(css(".metronome output")).join("") }

test "the tempo starts at 100, goes from 60 to 120 in fives, and is remembered" {
  tab = open_tab("/")
  expect shown(tab) == "100 bpm"
  for tempo in [105, 110, 115, 120, 120] {
    tab.click("Faster")
    expect shown(tab) == "{tempo} bpm"
  }

  for _ in 0..13 { tab.click("Slower") }
  expect shown(tab) == "60 bpm"
  tab.reload()
  expect shown(tab) == "60 bpm"
}

test "a remembered tempo that isn't one of the steps is 100" {
  tab = open_blank_tab()
  tab.store(:local, "tempo", each("0", "63", "125", "fast"))
  tab.visit("/")
  expect shown(tab) == "100 bpm"
}

test "another tab's tempo doesn't change this one's" {
  tab = open_tab("/")
  tab.store(:local, "tempo", "60")
  expect shown(tab) == "100 bpm"
}

test "changing the tempo stops the duck" {
  tab = open_tab("/")
  tab.click("Let the duck play")
  wait(700ms)
  expect tab.is_visible("Stop the duck")
  tab.click("Slower")
  expect tab.is_visible("Let the duck play")
}

// The duck needs 450 ms to cue. Its baby then takes one beat, and is named as the next begins.
test "over the beat, the duck begins on a beat of the chosen tempo" {
  (tempo, second_baby_at) = each((60, 2000ms), (120, 1500ms))
  tab = open_tab("/")
  tab.click("Beat")
  set_tempo(tab, tempo)
  wait(200ms)
  tab.click("Baby")
  wait(second_baby_at - 250ms)
  expect names(tab).is_empty()
  wait(170ms)
  expect names(tab) == ["Baby"]
}

// How long after a beat the record first moves with the fader open, as the chart draws them.
fn first_heard_after_beat(tab: BrowserTab) -> Int {
  path = tab.attribute(css(".chart .line.open"), "d") else panic("there's no curve")
  var from: (Int, Int)? = none
  for piece in path.split('M') {
    from = none
    for point in piece.split('L') {
      (across, some(down)) = point.cut(' ') else continue
      (x, y) = (across.to_int() else panic("no x"), down.to_int() else panic("no y"))
      start = from else (x, y)
      from = start

      // The curve is in tenths of a degree, and rises as the record goes forward.
      if start.1 - y > 15 {
        return beats_ago(tab).map(ago => x - tape.span_ms + ago).min_by(off => off.abs())
          else panic("no beat is drawn")
      }
    }
  }

  panic("nothing was heard")
}

test "over the beat, the duck's first try is heard on a beat" {
  set_time_limit(120s)
  (tempo, lesson) = each((60, "Transformer"), (120, "Drop"), (60, "Baby"), (60, "Stab"))
  tab = open_tab("/")
  tab.set_frame_rate(10)
  tab.click("Beat")
  set_tempo(tab, tempo)
  wait(200ms)
  tab.click(lesson)
  wait(3500ms)
  expect first_heard_after_beat(tab).abs() <= 30
  expect names(tab).first()?.cut_text(" ×").0 == lesson
}
