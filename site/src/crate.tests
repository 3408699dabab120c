import test_tabs { css, open_tab, wait }
import ./helpers/hands { grab, sweep }
import ./helpers/screen { is_on, names, open_still, turned }

with test_tabs

test "another record has other sounds, and goes on at the same angle" {
  tab = open_still()
  expect tab.texts(css(".sound span")) == ["Quack", "Aah", "Splash", "Wak-wak"]
  printed = tab.attribute(css(".quack .spokes"), "d")
  tab.click("Cue Splash")
  wait(400ms)
  tab.click("Old Drake")
  expect tab.texts(css(".sound span")) == ["Quonk", "Wow", "Sploosh", "Oi-oi"]
  expect tab.attribute(css(".quack .spokes"), "d") != printed and turned(tab) == 180
}

test "a number key cues its sound, and that isn't a stroke" {
  tab = open_tab("/")
  for (key, degrees) in [("2", 60), ("4", 270), ("3", 180), ("1", 0)] {
    tab.press(key)
    wait(400ms)
    expect turned(tab) == degrees
  }

  expect tab.count(css(".strokes li")) == 0
}

test "the duck plays its set over the beat, and leaves the beat on for the player" {
  set_time_limit(120s)
  tab = open_tab("/")
  tab.set_frame_rate(10)
  tab.click("Let the duck play")
  var called = List<Text>()
  for _ in ducks_set {
    wait(2400ms)
    called.push(names(tab).last()?.cut_text(" ×").0 else "nothing")
    expect tab.count(css(".checklist .missed")) == 0
  }

  expect called.join(", ")
    == "Baby, Stab, Chirp, Tear, Orbit, Transformer, Scribble, Double orbit, Crab, Drop"
  wait(1s)
  expect tab.is_visible("Let the duck play") and is_on(tab, "Beat")
  expect tab.is_visible("You've landed 0 of 12.")
}

test "over the beat, the duck waits for it, whenever it's asked to play" {
  asked_after = each(250ms, 550ms)
  tab = open_tab("/")
  tab.click("Beat")
  wait(asked_after)
  tab.click("Baby")

  // Either way it starts on the beat at 1.2 s, and so its first baby is over at 1.8 s.
  wait(1750ms - asked_after)
  expect names(tab).is_empty()
  wait(150ms)
  expect names(tab) == ["Baby"]
}

type Mover = pointer | arrow | duck | motor

test "whatever last moved the record, a cue lands once the player has let go" {
  set_time_limit(120s)
  (mover, is_by_key) = (each(Mover.all), each(true, false))
  tab = open_still()
  match mover {
    :pointer => {
      grab(tab, 0)
      sweep(tab, [30])
      tab.pointer_up()
    }
    :arrow => {
      tab.key_down("right")
      wait(100ms)
      tab.key_up("right")
    }
    :duck => {
      tab.click("Baby")
      wait(600ms)
    }
    :motor => {
      tab.click("Motor")
      wait(200ms)
      tab.click("Motor")
    }
  }

  if is_by_key { tab.press("3") } else { tab.click("Cue Splash") }
  wait(400ms)
  expect turned(tab) == 180
}

test "nothing is cued while an arrow is pushing the record, and the push goes on" {
  is_by_key = each(true, false)
  tab = open_still()
  tab.key_down("right")
  wait(100ms)
  if is_by_key { tab.press("3") } else { tab.click("Cue Splash") }
  wait(200ms)
  tab.key_up("right")
  wait(300ms)
  expect turned(tab) == 80 and tab.count(css(".platter.held")) == 1
  expect tab.texts(css(".strokes li")) == ["Push 0"]
}
