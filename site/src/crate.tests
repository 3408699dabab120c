import test_tabs { css, open_tab, wait }
import ./helpers/screen { is_on, names, open_still, turned }

with test_tabs

test "another record has other sounds, and goes on at the same angle" {
  tab = open_still()
  expect tab.texts(css(".sound span")) == ["Quack", "Aah", "Splash", "Wak-wak"]
  printed = tab.attribute(css(".quack .spokes"), "d")
  tab.click("Cue Splash")
  wait(400ms)
  tab.click("Old Drake")
  expect tab.texts(css(".sound span")) == ["Quonk", "Wow", "Sploosh", "Oi-oi"]
  expect tab.attribute(css(".quack .spokes"), "d") != printed and turned(tab) == 180
}

test "the duck plays its set over the beat, and leaves the beat on for the player" {
  set_time_limit(120s)
  tab = open_tab("/")
  tab.set_frame_rate(10)
  tab.click("Let the duck play")
  var called = List<Text>()
  for _ in routines.ducks_set {
    wait(2400ms)
    called.push(names(tab).last()?.cut_text(" ×").0 else "nothing")
    expect tab.count(css(".checklist .missed")) == 0
  }

  expect called.join(", ")
    == "Baby, Stab, Chirp, Tear, Orbit, Transformer, Scribble, Double orbit, Crab, Drop"
  wait(1s)
  expect tab.is_visible("Let the duck play") and is_on(tab, "Beat")
  expect tab.is_visible("You've landed 0 of 12.")
}

test "over the beat, the duck waits for it, whenever it's asked to play" {
  asked_after = each(250ms, 550ms)
  tab = open_tab("/")
  tab.click("Beat")
  wait(asked_after)
  tab.click("Baby")

  // Either way it starts on the beat at 1.2 s, and so its first baby is over at 1.8 s.
  wait(1750ms - asked_after)
  expect names(tab).is_empty()
  wait(150ms)
  expect names(tab) == ["Baby"]
}
