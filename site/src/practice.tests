// Drills on the page. Times are milliseconds from pressing "Drill it".
import test_tabs { BrowserTab, css, wait }
import ./helpers/drills { ragged, usual_marks }
import ./helpers/hands { begin_drill, grab, play, press, set_tempo }
import ./helpers/moves { at, babies, moving }
import ./helpers/screen {
  best_shown, is_on, marks_shown, open_for_drills, result_shown, ticked_tiles,
}

with test_tabs

const no_verdicts: List<Text> = ["1", "2", "3", "4", "5", "6", "7", "8"]

test "each verdict is given in words, and they stay until a lesson is picked" {
  set_time_limit(180s)
  tab = open_for_drills()
  begin_drill(tab)
  play(tab, ragged, 12_000)
  verdicts: List<Text> = [
    "Hit 70 ms early", "Hit 70 ms late", "Early 71 ms", "Late 71 ms", "Late 300 ms", "Missed",
    "Missed", "Wrong Flare",
  ]
  expect marks_shown(tab) == verdicts and result_shown(tab) == "2 of 8 60 ms late on average"
  expect ticked_tiles(tab) == ["Baby ✓ 6", "Flare ✓ 1"]
  expect tab.texts(css(".checklist .missed")) == ["✗ no cuts (had 1)"]
  expect is_on(tab, "Beat") and not tab.is_visible(css(".drill button"))

  tab.press("escape")
  for button in ["Faster", "Beat", "Show me"] { press(tab, button) }
  tab.hide()
  tab.show()
  expect marks_shown(tab) == verdicts and tab.is_visible("Baby at 100")
  press(tab, "Baby")
  expect marks_shown(tab) == no_verdicts and result_shown(tab) is none
}

test "a drill is of the lesson that's open, and a stab's silent run-up doesn't matter" {
  set_time_limit(120s)
  tab = open_for_drills()
  tab.click("Stab")
  tab.key_down("x")
  begin_drill(tab)
  play(tab, babies([2300, 3600]) + at(2375, :fader(true)) + at(2425, :fader(false)), 4700)
  expect marks_shown(tab)[..3] == ["Hit 0 ms off", "Missed", "3"]
  expect tab.texts(css(".tries b")) == ["No name", "Stab"]
}

test "a drill stops the duck, counts in a fresh bar, and shows each mark coming" {
  set_time_limit(180s)
  tab = open_for_drills()
  tab.click("Let the duck play")
  wait(1450ms)
  tab.click("Drill it")
  expect tab.is_visible("Let the duck play")
  wait(150ms)
  for count in ["1", "2", "3", "4"] {
    expect tab.texts(css(".count-in .now")) == [count] and tab.texts(css(".next")) == ["1"]
    expect tab.count(css(".next .ball")) == Int(count == "4")
    wait(600ms)
  }

  for number in 2..=8 {
    expect tab.count(css(".count-in")) == 0 and tab.texts(css(".next")) == ["{number}"]
    wait(600ms)
    expect tab.bounding_box(css(".next .ball")).x < tab.bounding_box(css(".next .sign")).x
    wait(600ms)
  }

  wait(400ms)
  expect marks_shown(tab) == List.filled(8, "Missed") and result_shown(tab) == "0 of 8"
  expect tab.is_visible("You've landed 0 of 12.")
  tab.click("Drill it")
  expect marks_shown(tab) == no_verdicts and result_shown(tab) is none
}

test "the ball is in the ring on the mark" {
  set_time_limit(120s)
  tab = open_for_drills()
  tab.click("Drill it")
  wait(2200ms)
  tab.set_frame_rate(60)
  wait(205ms)
  (ball, ring) = (tab.bounding_box(css(".ball")), tab.bounding_box(css(".sign", text: "1")))
  expect (ball.x + ball.width / 2.0).is_near(ring.x + ring.width / 2.0, 2.0)
}

test "the last mark waits for a push that's never pulled, until two bars have gone by" {
  set_time_limit(180s)
  tab = open_for_drills()
  begin_drill(tab)
  push = moving(10_800, List.filled_by(96, i => 15 * (i + 1)))
  play(tab, babies(usual_marks[..7]) + push, 15_599)
  expect marks_shown(tab)[7] == "8" and result_shown(tab) is none
  play(tab, moving(15_600, [15]), 15_600, from: 15_599)
  expect marks_shown(tab)[7] == "Missed" and result_shown(tab) == "7 of 8 0 ms off on average"
}

const ways_to_give_up: List<Text> = [
  "Stop", "escape", "Slower", "Beat", "Baby", "Show me", "Let the duck play", "leave",
]

fn give_up(tab: BrowserTab, way: Str) {
  match way {
    "escape" => tab.press("escape")
    "leave" => {
      tab.hide()
      tab.show()
    }
    else => press(tab, way)
  }
}

test "an abandoned drill has no result and no best, though its scratches are tallied" {
  set_time_limit(600s)
  way = each(ways_to_give_up)
  tab = open_for_drills()
  tab.set_frame_rate(6)
  begin_drill(tab)
  play(tab, babies(usual_marks[..7]) + moving(10_500, [0, 0]), 10_600)
  expect marks_shown(tab)[..7] == List.filled(7, "Hit 0 ms off")
  give_up(tab, way)
  wait(1s)
  expect marks_shown(tab) == no_verdicts and result_shown(tab) is none
  expect ticked_tiles(tab) == ["Baby ✓ 7"]
  expect is_on(tab, "Beat") == (way != "Beat")
  expect tab.stored(:local, "bests") is none
}

test "giving up in the last pull sets no best, even if that lets go of the record" {
  set_time_limit(300s)
  way = each("Baby", "Let the duck play", "leave")
  tab = open_for_drills()
  tab.set_frame_rate(6)
  begin_drill(tab)
  play(tab, babies([10_800]), 11_200)
  give_up(tab, way)
  wait(500ms)
  expect result_shown(tab) is none and best_shown(tab) == "No best yet at 100"
  expect ticked_tiles(tab) == ["Baby ✓ 1"]
}

test "cueing, the motor, another record and a tempo that can't go higher don't abandon it" {
  set_time_limit(120s)
  tab = open_for_drills()
  set_tempo(tab, 120)
  tab.click("Drill it")
  for button in ["Cue Aah", "Motor", "Motor", "Old Drake", "Faster"] { tab.click(button) }
  wait(500ms)
  grab(tab, 0)
  play(tab, babies([2000]), 3200, from: 500)
  expect marks_shown(tab)[0] == "Hit 0 ms off" and tab.is_visible(css(".drill button"))
}
