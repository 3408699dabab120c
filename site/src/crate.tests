import test_tabs { css, open_tab, wait }
import ./hands { open_still, turned }

with test_tabs

test "another record has other sounds, and goes on at the same angle" {
  tab = open_still()
  expect tab.texts(css(".sound span")) == ["Quack", "Aah", "Splash", "Wak-wak"]
  printed = tab.attribute(css(".quack .spokes"), "d")
  tab.click("Cue Splash")
  wait(400ms)
  tab.click("Old Drake")
  expect tab.texts(css(".sound span")) == ["Quonk", "Wow", "Sploosh", "Oi-oi"]
  expect tab.attribute(css(".quack .spokes"), "d") != printed and turned(tab) == 180
}

test "a number key cues its sound, and that isn't a stroke" {
  tab = open_tab("/")
  for (key, degrees) in [("2", 60), ("4", 270), ("3", 180), ("1", 0)] {
    tab.press(key)
    wait(400ms)
    expect turned(tab) == degrees
  }

  expect tab.count(css(".strokes li")) == 0
}
