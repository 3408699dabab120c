import test_tabs { BrowserTab, css, open_blank_tab, open_tab, wait }
import ./deck { Input }
import ./helpers/hands { grab, play, scratch_once, sweep, tap_fader }
import ./helpers/moves { at, babies, eased_angle, spaced }
import ./helpers/screen { names, open_held, open_still, remark, ticked_tiles, tries_shown }
import ./words

with test_tabs

test "the duck calls out each scratch, and the book keeps count after a reload" {
  set_time_limit(120s)
  tab = open_still()
  grab(tab, 0)
  scratch_once(tab, push_taps: 1, pull_taps: 1)
  scratch_once(tab)
  expect remark(tab) == "Orbit!"
  scratch_once(tab)
  wait(600ms)
  expect remark(tab) == "Baby ×2!"

  tab.pointer_up()
  tab.reload()
  expect ticked_tiles(tab) == ["Baby ✓ 2", "Orbit ✓ 1"] and tab.is_visible("You've landed 2 of 12.")
}

test "a miss isn't counted, and the lesson says what went wrong" {
  tab = open_still()
  tab.click("Double orbit")
  grab(tab, 0)
  scratch_once(tab, push_taps: 2, pull_taps: 1)
  wait(600ms)
  expect remark(tab) == "No name for that one." and ticked_tiles(tab).is_empty()
  expect tab.texts(css(".checklist"))
    == ["Push ✓ starts open ✓ 2 cuts", "Pull ✓ starts open ✗ 2 cuts (had 1)"]
}

test "the duck's scratches aren't the player's, even if it's interrupted during a pull" {
  tab = open_tab("/")
  tab.click("Baby")
  wait(1550ms)
  expect remark(tab) == "Baby!"
  tab.press("space")
  wait(1s)
  expect remark(tab) == "Your turn." and tab.is_visible("You've landed 0 of 12.")
}

// The duck lets the motor run from 450 ms, catches the record at 900 ms, and then pulls it back.
test "pulling back a run that the duck played isn't the player's drop" {
  set_time_limit(120s)
  taken_after = each(700ms, 910ms)
  tab = open_still()
  tab.click("Hold to play")
  tab.click("Drop")
  wait(taken_after)
  grab(tab, 90)
  sweep(tab, [60, 30])
  wait(600ms)
  expect ticked_tiles(tab).is_empty() and tab.count(css(".tries li")) == 0
  expect names(tab) == ["Drop"] and remark(tab) == "Your turn."
}

test "a duck that's stopped in mid-push doesn't throw the player a run to drop" {
  set_time_limit(120s)
  tab = open_still()
  tab.click("Baby")
  wait(600ms)
  tab.click("Stop the duck")
  wait(250ms)
  tab.key_down("space")
  grab(tab, 90)
  sweep(tab, [60, 30])
  wait(600ms)
  expect tab.attribute(css(".strokes li:last-child"), "title") == "Pull 60°, 0 cuts"
  expect ticked_tiles(tab).is_empty() and tab.count(css(".tries li")) == 0
}

test "once the duck has been stopped, the motor's run is the player's to drop" {
  set_time_limit(120s)
  tab = open_tab("/")
  tab.click("Motor")
  tab.click("Drop")
  wait(700ms)
  tab.click("Stop the duck")
  wait(400ms)
  tab.key_down("space")
  grab(tab, 90)
  sweep(tab, [60, 30])
  wait(600ms)
  expect ticked_tiles(tab) == ["Drop ✓ 1"]
}

test "a scratch that the duck's arrival finishes is still the player's" {
  tab = open_still()
  tab.key_down("right")
  wait(300ms)
  tab.key_up("right")
  tab.key_down("left")
  wait(300ms)
  tab.click("Chirp")
  wait(3s)
  expect ticked_tiles(tab) == ["Baby ✓ 1"]
}

test "a count of a thousand has a comma, and outlasts a reload, which the tries don't" {
  set_time_limit(120s)
  tab = open_still()
  tab.store(:local, "tally", `{"landed":{"baby":999}}`)
  grab(tab, 0)
  play(tab, babies([0]) + at(1000, :let_go), 1100)
  expect ticked_tiles(tab) == ["Baby ✓ 1,000"] and tries_shown(tab).size == 1
  tab.reload()
  expect ticked_tiles(tab) == ["Baby ✓ 1,000"] and tries_shown(tab).is_empty()
}

test "a tally that can't be read starts again from nothing" {
  tab = open_blank_tab()
  tab.store(:local, "tally", `{"landed":{"baby":-3}}`)
  tab.visit("/")
  expect tab.is_visible("You've landed 0 of 12.")
}

test "catching the running record isn't a miss, and with the fader closed it's a drop" {
  tab = open_tab("/")
  tab.click("Motor")
  wait(500ms)
  grab(tab, 90)
  sweep(tab, [60, 30])
  wait(600ms)
  expect remark(tab) == "Nice catch." and tab.count(css(".tries li")) == 0

  tab.pointer_up()
  wait(500ms)
  tab.key_down("space")
  grab(tab, 90)
  sweep(tab, [60, 30])
  wait(600ms)
  expect remark(tab) == "Drop!" and ticked_tiles(tab) == ["Drop ✓ 1"]
}

test "pulling back a record that ran down minutes ago isn't a drop" {
  set_time_limit(120s)
  tab = open_tab("/")
  tab.click("Motor")
  wait(500ms)
  tab.click("Motor")
  wait(200ms)
  tab.click("Hold to play")
  wait(10m)
  tab.key_down("left")
  wait(300ms)
  tab.key_up("left")
  wait(600ms)
  expect tab.attribute(css(".strokes li:last-child"), "title") == "Pull 80°, 0 cuts"
  expect names(tab).is_empty() and ticked_tiles(tab).is_empty()
}

test "a beginner's slow baby is ticked off and tallied as a baby" {
  set_time_limit(120s)
  tab = open_still()
  grab(tab, 0)
  slow = List.filled_by(50, i => Input.drag(eased_angle(30, 800, 32 * (i + 1))))
  play(tab, spaced(32, slow, apart: 32), 2200)
  expect remark(tab) == "Baby!" and ticked_tiles(tab) == ["Baby ✓ 1"]
  expect tab.texts(css(".checklist"))
    == ["Push ✓ starts open ✓ no cuts ✓ no stops", "Pull ✓ starts open ✓ no cuts ✓ no stops"]
}

test "the lesson counts a stop partway, and not a hesitation at the end" {
  set_time_limit(120s)
  tab = open_still()
  grab(tab, 0)
  sweep(tab, [20, 40, 60, 45, 30])
  wait(140ms)
  sweep(tab, [15, 2])
  wait(140ms)
  sweep(tab, [0])
  wait(600ms)
  expect remark(tab) == "Tear!"
  expect tab.texts(css(".missed")) == ["✗ no stops (had 1)"]
}

fn checklist(tab: BrowserTab) -> List<Text> { tab.texts(css(".checklist li")) }

test "catching the record leaves the lesson's ticks and crosses, until the next try" {
  set_time_limit(120s)
  tab = open_tab("/")
  grab(tab, 0)
  scratch_once(tab, push_taps: 1)
  wait(600ms)
  missed = checklist(tab)
  expect tab.count(css(".met")) == 5 and tab.texts(css(".missed")) == ["✗ no cuts (had 1)"]

  tab.pointer_up()
  wait(500ms)
  grab(tab, 50)
  sweep(tab, [25, 0])
  wait(600ms)
  expect remark(tab) == "Nice catch." and checklist(tab) == missed
  scratch_once(tab)
  wait(600ms)
  expect tab.count(css(".met")) == 6
}

// Each thing that a hand can do without making a try. All end with the record held and still.
type Idling = catch_run | catch_cut_run | catch_throw | catch_by_arrow | lone_push | cued_scratch

fn idle(tab: BrowserTab, how: Idling) {
  if how is :catch_throw | :lone_push | :cued_scratch { sweep(tab, [30, 60]) }
  if how == :cued_scratch { tab.press("2") }
  if how is not :lone_push | :cued_scratch { tab.pointer_up() }
  wait(300ms)
  if how == :catch_cut_run { tap_fader(tab) }
  if how == :catch_by_arrow {
    tab.key_down("left")
    wait(200ms)
    tab.key_up("left")
  }

  if how == :lone_push { wait(500ms) } else if how != :cued_scratch { grab(tab, 60) }
  sweep(tab, [30, 0])
  wait(800ms)
}

test "in every lesson but the drop's, nothing but a try changes the checklist" {
  set_time_limit(180s)
  lesson = each(Scratch.all.filter(scratch => scratch != :drop))
  tab = open_tab("/")
  tab.set_frame_rate(10)
  tab.click(words.title(lesson))
  grab(tab, 0)
  scratch_once(tab, push_taps: 1)
  wait(800ms)
  shown = checklist(tab)
  expect tab.count(css(".met, .missed")) == shown.size
  for how in Idling.all {
    idle(tab, how)
    expect tab.count(css(".tries li")) == 1 and checklist(tab) == shown
  }
}

test "the drop's lesson shows what kept a catch from being a drop" {
  tab = open_tab("/")
  tab.click("Drop")
  grab(tab, 0)
  idle(tab, :catch_run)
  expect tab.texts(css(".missed")) == ["✗ starts closed (was open)", "✗ is silent (was heard)"]
}

fn is_checklist_blank(tab: BrowserTab) -> Bool { tab.count(css(".met, .missed")) == 0 }

test "a drop clears the baby's checklist, and a baby clears the drop's" {
  set_time_limit(120s)
  lesson = each("Baby", "Drop")
  tab = open_tab("/")
  tab.click(lesson)
  grab(tab, 0)
  for _ in 0..2 {
    scratch_once(tab)
    wait(600ms)
    expect remark(tab) == "Baby!" and is_checklist_blank(tab) == (lesson == "Drop")
    tab.pointer_up()
    wait(300ms)
    tab.key_down("space")
    grab(tab, 60)
    sweep(tab, [30, 0])
    wait(600ms)
    tab.key_up("space")
    expect remark(tab) == "Drop!" and is_checklist_blank(tab) == (lesson == "Baby")
  }
}

// The duck's second run is from 1,350 ms to 1,800.
test "catching the duck's run clears the drop's checklist, and shows no miss" {
  set_time_limit(120s)
  tab = open_still()
  tab.click("Drop")
  wait(1600ms)
  expect tab.count(css(".met")) == 4
  grab(tab, 90)
  sweep(tab, [60, 30])
  wait(600ms)
  expect remark(tab) == "Your turn." and is_checklist_blank(tab)
}

test "the duck's demonstration clears the checklist and then fills it, and isn't a try" {
  set_time_limit(120s)
  tab = open_held()
  play(tab, babies([0]) + at(60, :fader(false)) + at(90, :fader(true)) + at(1000, :let_go), 1100)
  expect remark(tab) == "Flare!" and tab.count(css(".met")) == 5
  expect tab.texts(css(".missed")) == ["✗ no cuts (had 1)"]
  tab.click("Show me")
  wait(200ms)
  expect remark(tab) == "Watch my foot." and is_checklist_blank(tab)
  wait(2800ms)
  expect remark(tab) == "Your turn." and tab.count(css(".met")) == 6
  expect tab.texts(css(".tries b")) == ["Flare"] and ticked_tiles(tab) == ["Flare ✓ 1"]
}
