// When the deck is awake, which shows in whether the chart scrolls.
import test_tabs { BrowserTab, css, wait }
import ./helpers/hands { press, sweep }
import ./helpers/screen { open_held }

with test_tabs

fn scrolls_in(tab: BrowserTab, time: Duration) -> Bool {
  before = tab.attribute(css(".chart .line.open"), "d")
  wait(time)
  tab.attribute(css(".chart .line.open"), "d") != before
}

fn dozes_after_800_ms(tab: BrowserTab) -> Bool {
  wait(650ms)
  scrolls_in(tab, 200ms) and not scrolls_in(tab, 300ms)
}

test "a hand, the duck or the beat keeps the deck awake, and it dozes 800 ms after it's stirred" {
  set_time_limit(120s)
  tab = open_held()
  tab.set_frame_rate(20)
  sweep(tab, [30])
  wait(1s)
  expect scrolls_in(tab, 100ms)
  tab.pointer_up()
  expect dozes_after_800_ms(tab)

  tab.press("x")
  expect dozes_after_800_ms(tab)

  for button in ["Beat", "Show me"] {
    press(tab, button)
    wait(1s)
    expect scrolls_in(tab, 100ms)
    press(tab, if button == "Beat" { "Beat" } else { "Stop the duck" })
    expect dozes_after_800_ms(tab)
  }

  // The beat's switch wakes it, even if no frame comes while the beat is on.
  for _ in 0..2 { press(tab, "Beat") }
  expect scrolls_in(tab, 100ms)
}
