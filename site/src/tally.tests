// Saving a tempo or a best never touches the tally.
import test_tabs { BrowserTab, css, open_blank_tab, wait }
import ./helpers/hands { set_tempo }
import ./helpers/screen { best_shown, ticked_tiles }

with test_tabs

// The page writes no spaces, so even saving the same counts again would change this.
const spaced = `{ "landed": { "baby": 41, "flare": 3 } }`

fn open_with(tally: Str?) -> BrowserTab {
  tab = open_blank_tab()
  tab.store(:local, "tally", tally)
  tab.visit("/")
  tab.set_frame_rate(6)
  tab
}

// Saves a tempo of 95 and a best of 0, and checks after each that the tally's text is still this.
fn save_both(tab: BrowserTab, tally: Str?) {
  set_tempo(tab, 95)
  expect tab.stored(:local, "tempo") == "95" and tab.stored(:local, "tally") == tally
  tab.click("Drill it")
  wait(12s)
  expect tab.stored(:local, "bests") is not none and tab.stored(:local, "tally") == tally
}

test "a new tempo and a new best leave the tally as it was, after a reload too" {
  set_time_limit(120s)
  tab = open_with(spaced)
  save_both(tab, spaced)
  tab.reload()
  expect tab.texts(css(".metronome b")) == ["95"] and best_shown(tab) == "Best at 95: 0 of 8"
  expect ticked_tiles(tab) == ["Baby ✓ 41", "Flare ✓ 3"]
  expect tab.stored(:local, "tally") == spaced
}

test "nor do they make a tally, or replace one that can't be read" {
  set_time_limit(120s)
  tally: Str? = each(none, some("quack"))
  tab = open_with(tally)
  save_both(tab, tally)
  expect tab.stored_keys(:local).filter(key => key != "tally").sorted() == ["bests", "tempo"]
}

test "nor do they undo what another tab has tallied unheard" {
  set_time_limit(120s)
  tab = open_with(`{"landed":{"baby":40}}`)
  tab.store(:local, "tally", spaced, is_heard: false)
  save_both(tab, spaced)
}
