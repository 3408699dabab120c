import test_tabs { BrowserTab, css, open_tab }
import ./helpers/screen { is_on }

with test_tabs

fn knob(tab: BrowserTab) -> Text { tab.texts(css(".knob")).join("") }

test "holding Space cuts the sound, and doesn't click the button that has the focus" {
  tab = open_tab("/")
  tab.click("Motor")
  expect knob(tab) == "Open"
  tab.key_down("space")
  expect knob(tab) == "Cut"
  tab.key_up("space")
  expect knob(tab) == "Open" and is_on(tab, "Motor")
}

test "Enter holds the fader while that has the focus" {
  tab = open_tab("/")
  tab.focus("Fader")
  tab.key_down("enter")
  expect knob(tab) == "Cut"
  tab.key_up("enter")
  expect knob(tab) == "Open"
}

test "reversed, the fader is closed until it's held" {
  tab = open_tab("/")
  tab.click("Hold to play")
  expect knob(tab) == "Cut"
  tab.key_down("x")
  expect knob(tab) == "Open"
  tab.key_up("x")
  expect knob(tab) == "Cut"
}

test "the fader is held until the last key or finger leaves it" {
  tab = open_tab("/")
  tab.key_down("x")
  tab.finger_down("Fader", 20.0, 20.0)
  tab.key_up("x")
  expect knob(tab) == "Cut"
  tab.cancel_touch()
  expect knob(tab) == "Open"
}

test "a press that slides off the fader still lets it go" {
  tab = open_tab("/")
  tab.point_at("Fader", 20.0, 20.0)
  tab.pointer_down()
  tab.point_at("Fader", 20.0, -200.0)
  expect knob(tab) == "Cut"
  tab.pointer_up()
  expect knob(tab) == "Open"
}

test "leaving the tab with a key down lets the fader go" {
  tab = open_tab("/")
  tab.key_down("space")
  tab.hide()
  tab.show()
  expect knob(tab) == "Open"
}

test "the browser keeps its own shortcuts" {
  tab = open_tab("/")
  tab.key_down("ctrl")
  tab.key_down("c")
  expect knob(tab) == "Open"
}
