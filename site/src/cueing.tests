// Cueing on the page. Times are milliseconds.
import test_tabs { BrowserTab, css, open_tab, wait }
import ./curve
import ./groove { degree }
import ./helpers/drills { usual_marks }
import ./helpers/hands { begin_drill, grab, play, point, sweep, vinyl }
import ./helpers/moves { at, babies, moving }
import ./helpers/screen {
  is_on, marks_shown, names, open_for_drills, open_held, open_phone, open_still, remark,
  result_shown, stroke_titles, ticked_tiles, tries_shown, turned,
}
import ./records { Band }
import ./routines { Move }

with test_tabs

fn key(time: Int, number: Int) -> List<Move> { at(time, :cue(Band.all[number - 1].start())) }

test "a number key cues its sound, and that isn't a stroke" {
  tab = open_tab("/")
  for (key, degrees) in [("2", 60), ("4", 270), ("3", 180), ("1", 0)] {
    tab.press(key)
    wait(400ms)
    expect turned(tab) == degrees
  }

  expect tab.count(css(".strokes li")) == 0
}

type LastMover = pointer | arrow | duck | motor

test "whatever last moved the record, a cue lands once the player has let go" {
  set_time_limit(120s)
  (mover, is_by_key) = (each(LastMover.all), each(true, false))
  tab = open_still()
  match mover {
    :pointer => {
      grab(tab, 0)
      sweep(tab, [30])
      tab.pointer_up()
    }
    :arrow => {
      tab.key_down("right")
      wait(100ms)
      tab.key_up("right")
    }
    :duck => {
      tab.click("Baby")
      wait(600ms)
    }
    :motor => {
      tab.click("Motor")
      wait(200ms)
      tab.click("Motor")
    }
  }

  if is_by_key { tab.press("3") } else { tab.click("Cue Splash") }
  wait(400ms)
  expect turned(tab) == 180
}

test "nothing is cued while an arrow is pushing the record, and the push goes on" {
  is_by_key = each(true, false)
  tab = open_still()
  tab.key_down("right")
  wait(100ms)
  if is_by_key { tab.press("3") } else { tab.click("Cue Splash") }
  wait(200ms)
  tab.key_up("right")
  wait(300ms)
  expect turned(tab) == 80 and tab.count(css(".platter.held")) == 1
  expect tab.texts(css(".strokes li")) == ["Push 0"]
}

test "a cued record waits in the hand with the motor on, and then follows it" {
  tab = open_tab("/")
  grab(tab, 0)
  expect is_on(tab, "Motor")
  play(tab, key(0, 3), 300)
  expect turned(tab) == 180
  wait(1700ms)
  expect turned(tab) == 180 and tab.count(css(".strokes li")) == 0
  point(tab, 15)
  expect turned(tab) == 195

  wait(300ms)
  tab.pointer_up()
  wait(300ms)
  before = turned(tab)
  wait(1s)
  expect 196 <= (turned(tab) - before).floor_mod(360) <= 204
}

test "moving the hand during the spin doesn't change where it lands" {
  tab = open_held()
  play(tab, key(0, 3) + moving(50, [20]), 300)
  expect turned(tab) == 180
  point(tab, 50)
  expect turned(tab) == 210

  // The stroke begins where the cue landed.
  expect tab.attribute(css(".strokes li"), "title") == "Push 30°, 0 cuts"
  expect tab.attribute(css(".chart .line.open"), "d")?.ends_with(" {curve.y_of(210 * degree)}")
    == true
}

test "a second cue replaces the first, and finishes if the hand lets go" {
  tab = open_held()
  play(tab, key(0, 3) + key(50, 2) + at(80, :let_go), 400)
  expect turned(tab) == 60
  point(tab, 40)
  wait(100ms)
  expect turned(tab) == 60 and tab.count(css(".platter.held")) == 0
}

test "an arrow that's down doesn't stop a pointer's cue" {
  tab = open_held()
  tab.key_down("right")
  play(tab, key(0, 3), 300)
  expect turned(tab) == 180
}

test "a cue between two babies costs neither" {
  set_time_limit(120s)
  tab = open_still()
  expect remark(tab) == "Drag the record!"
  grab(tab, 0)
  play(tab, babies([0]) + key(400, 2), 790)
  expect turned(tab) == 60
  play(tab, moving(800, [15, 30, 45, 60]), 960, from: 790)
  expect turned(tab) == 120
  play(tab, moving(1000, [45, 30, 15, 0]), 1800, from: 960)
  expect turned(tab) == 60 and ticked_tiles(tab) == ["Baby ✓ 2"]
  expect tries_shown(tab) == List.filled(2, "Baby Push 60°, 0 cuts Pull 60°, 0 cuts")
  expect names(tab) == ["Baby", "Baby"] and remark(tab) == "Baby ×2!"
}

test "a baby that's cued to the last sound can pass the groove's end" {
  set_time_limit(120s)
  tab = open_still()
  play(tab, key(0, 4), 400)
  grab(tab, 0)
  play(tab, moving(500, [30, 60, 90, 120]), 660, from: 400)
  expect turned(tab) == 30
  play(tab, moving(700, [90, 60, 30, 0]), 1500, from: 660)
  expect turned(tab) == 270 and tries_shown(tab) == ["Baby Push 120°, 0 cuts Pull 120°, 0 cuts"]
}

test "a drill with a cue after every baby is eight hits" {
  set_time_limit(180s)
  tab = open_for_drills()
  begin_drill(tab)
  cues = List.filled_by(8, i => key(usual_marks[i] + 450, 2 - i % 2)).flat_map(it => it)
  moves = babies(usual_marks) + cues
  play(tab, moves.filter(move => move.time < 3500), 3500)
  expect turned(tab) == 60
  play(tab, moves.filter(move => move.time >= 3500), 12_000, from: 3500)
  expect marks_shown(tab) == List.filled(8, "Hit 0 ms off") and turned(tab) == 0
  expect result_shown(tab) == "8 of 8 0 ms off on average"
  expect ticked_tiles(tab) == ["Baby ✓ 8 8 of 8 at 100"]
}

fn wiggle(time: Int) -> List<Move> {
  [(10, 10), (26, 20), (42, 10), (58, 0)].flat_map(((ms, degrees)) => moving(time + ms, [degrees]))
}

test "a wiggle during the spin is no stroke" {
  tab = open_held()
  play(tab, key(0, 3) + wiggle(0), 1000)
  expect turned(tab) == 180 and stroke_titles(tab).is_empty() and tab.count(css(".tries li")) == 0
}

test "a wiggle during a spin at each mark is eight missed" {
  set_time_limit(180s)
  tab = open_for_drills()
  tab.click("Scribble")
  begin_drill(tab)
  cues = List.filled_by(8, i => key(usual_marks[i], 3 - i % 2 * 2)).flat_map(it => it)
  play(tab, cues + usual_marks.flat_map(wiggle), 12_000)
  expect marks_shown(tab) == List.filled(8, "Missed") and ticked_tiles(tab).is_empty()
}

test "a cue between a push and its pull leaves no try, even if it has no distance to go" {
  set_time_limit(120s)
  (number, angle) = each((4, 210), (2, 0))
  tab = open_held()
  push = moving(0, [15, 30, 45, 60]) + key(160, number)
  tap = at(200, :fader(false)) + at(230, :fader(true))
  play(tab, push + tap + moving(450, [45, 30, 15, 0]), 1300)
  expect turned(tab) == angle and stroke_titles(tab) == ["Push 60°, 0 cuts", "Pull 60°, 0 cuts"]
  expect tab.count(css(".tries li")) == 0 and ticked_tiles(tab).is_empty()
}

test "a cue during a pull ends it, and the scratch is what the record had done by then" {
  set_time_limit(120s)
  tab = open_held()
  scratch = moving(0, [15, 30, 45, 60, 45, 30]) + key(260, 3)
  play(tab, scratch + moving(300, [15]) + moving(600, [0]), 1300)
  expect tries_shown(tab) == ["Baby Push 60°, 0 cuts Pull 30°, 0 cuts"]
  expect turned(tab) == 165 and ticked_tiles(tab) == ["Baby ✓ 1"]
}

test "a move that's the first thing after the landing is all in its stroke" {
  tab = open_held()
  tab.set_frame_rate(1)
  play(tab, key(0, 2) + babies([300]) + at(700, :let_go) + key(700, 1), 800)
  expect tries_shown(tab) == ["Baby Push 60°, 0 cuts Pull 60°, 0 cuts"]
}

test "on a phone, another finger cues by a sound's name, and the fader works throughout" {
  set_time_limit(120s)
  tab = open_phone(390, 800)
  for button in ["Motor", "Motor", "Hold to play"] { tab.tap(button) }
  grab(tab, 0, is_finger: true)
  tab.finger_down("Cue Wak-wak", 40.0, 10.0, finger: 2)
  tab.finger_up(finger: 2)
  wait(300ms)
  expect turned(tab) == 270 and tab.texts(css(".knob")) == ["Cut"]

  wait(200ms)
  for step, degrees in [15, 30, 45, 60, 45, 30, 15, 0] {
    point(tab, degrees, is_finger: true)
    wait(25ms)
    if step == 1 { tab.finger_down("Fader", 20.0, 20.0, finger: 2) }
    if step == 2 { tab.finger_up(finger: 2) }
    wait(25ms)
  }

  wait(600ms)
  expect tries_shown(tab) == ["Stab Push 60°, 1 cut Pull 60°, 0 cuts"]
}

test "a name that's pressed while the record is held cues once, however long it stays down" {
  set_time_limit(120s)
  (is_finger_on_record, is_finger_on_name) = each((true, true), (true, false), (false, true))
  tab = open_still()
  grab(tab, 0, is_finger: is_finger_on_record)
  if is_finger_on_name {
    tab.finger_down("Cue Splash", 40.0, 10.0, finger: 2)
  } else {
    tab.hover("Cue Splash")
    tab.pointer_down()
  }

  wait(300ms)
  expect turned(tab) == 180
  point(tab, 30, is_finger: is_finger_on_record)
  if is_finger_on_name { tab.finger_up(finger: 2) } else { tab.pointer_up() }
  wait(300ms)
  expect turned(tab) == 210

  // Enter has no press before its click.
  tab.press_in("Cue Splash", "enter")
  wait(300ms)
  expect turned(tab) == 180 and tab.count(css(".platter.held")) == 1
}

test "a second finger that slips on a name doesn't take the first off the record" {
  tab = open_still()
  grab(tab, 0, is_finger: true)
  tab.finger_down("Cue Splash", 40.0, 10.0, finger: 2)
  tab.finger_move("Cue Splash", 90.0, -60.0, finger: 2)
  wait(300ms)
  point(tab, 30, is_finger: true)
  expect turned(tab) == 210 and tab.count(css(".platter.held")) == 1
}

test "with no hand on the record, a name cues only when it's released" {
  tab = open_still()
  grab(tab, 0, is_finger: true)
  tab.finger_down("Cue Splash", 40.0, 10.0, finger: 2)
  tab.finger_up(finger: 2)
  tab.finger_up()
  tab.click("Cue Aah")
  wait(300ms)
  tab.finger_down("Cue Splash", 40.0, 10.0)
  wait(300ms)
  expect turned(tab) == 60
  tab.finger_up()
  wait(300ms)
  expect turned(tab) == 180
}

fn open_still_phone() -> BrowserTab {
  tab = open_phone(390, 800)
  for _ in 0..2 { tab.tap("Motor") }
  tab
}

test "a name cues in silence while a finger is on the fader alone" {
  tab = open_still_phone()
  tab.finger_down("Fader", 20.0, 20.0)
  tab.finger_down("Cue Wak-wak", 40.0, 10.0, finger: 2)
  tab.finger_up(finger: 2)
  wait(300ms)
  expect turned(tab) == 270 and tab.texts(css(".knob")) == ["Cut"]
}

// When the other finger comes down and lifts, against the tap on the name.
type Overlap = never_down | throughout | lifts_during | lands_during | taps_during

test "a tap on a name cues it exactly once, wherever and whenever another finger is down" {
  set_time_limit(180s)
  (place, x, y) = each((vinyl, 0.0, -180.0), ("Fader", 20.0, 20.0), (css("h1"), 20.0, 10.0))
  for overlap in Overlap.all {
    tab = open_still_phone()
    tab.set_frame_rate(20)
    if overlap is :throughout | :lifts_during { tab.finger_down(place, x, y, finger: 2) }
    tab.finger_down("Cue Wak-wak", 40.0, 10.0)
    if overlap is :lands_during | :taps_during { tab.finger_down(place, x, y, finger: 2) }
    if overlap is :lifts_during | :taps_during { tab.finger_up(finger: 2) }

    // A cue that the press has made is replaced, so a second one at the release would show.
    wait(300ms)
    has_press_cued = turned(tab) == 270
    tab.press("2")
    wait(300ms)
    tab.finger_up()
    wait(300ms)
    expect turned(tab) == if has_press_cued { 60 } else { 270 }
    tab.close()
  }
}

test "a swipe from a name, with no other finger down, cues nothing" {
  (x, y) = each((40.0, -50.0), (40.0, 90.0), (-60.0, 10.0))
  tab = open_still_phone()
  tab.finger_down("Cue Wak-wak", 40.0, 10.0)
  tab.finger_move("Cue Wak-wak", x, y)
  tab.finger_up()
  wait(300ms)
  expect turned(tab) == 0
}
