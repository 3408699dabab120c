// Where things are during a drill.
import test_tabs { BoundingBox, BrowserTab, css, wait }
import ./helpers/hands { begin_drill, play, vinyl }
import ./helpers/moves { at, babies, moving }
import ./helpers/screen { marks_shown, open_for_drills, open_phone, result_shown }

with test_tabs

fn places(tab: BrowserTab) -> List<BoundingBox> {
  tab.bounding_boxes(css(".platter, .fader, .chart, .marks"))
}

test "on a phone, the marks, the record and the fader are all in view from the count-in" {
  set_time_limit(120s)
  (width, height) = each((320, 568), (375, 553), (390, 800), (667, 331), (932, 390))
  tab = open_phone(width, height)
  tab.tap("Drill it")
  expect tab.is_visible(css(".count-in")) and not tab.overflows_horizontally(css("html"))
  for target in [css(".drill"), vinyl, css(".fader")] {
    box = tab.bounding_box(target)
    expect box.y > -1.0 and box.y + box.height < F64(height + 1)
  }
}

test "nothing moves the deck or the chart, not even a missed transformer's long lesson" {
  set_time_limit(300s)
  (width, height) = each((320, 568), (844, 390), (900, 800), (1120, 800), (1280, 800))
  tab = open_for_drills()
  tab.set_frame_rate(6)
  tab.resize(width, height)
  tab.click("Transformer")
  begin_drill(tab)
  before = places(tab)

  // This is a double orbit, whose name is as long as any, and then a chirp with a late close.
  taps =
    [2410, 2460, 2610, 2660].flat_map(time => at(time, :fader(false)) + at(time + 20, :fader(true)))
  play(tab, babies([2400]) + taps, 3500)
  expect marks_shown(tab)[0] == "Wrong Double orbit" and places(tab) == before
  chirp =
    moving(3600, [30]) + at(3750, :fader(false)) + moving(3800, [15, 0]) + at(3825, :fader(true))
  play(tab, chirp, 4800, from: 3500)
  expect tab.has_text(css(".missed"), "had 0 and a late close") and places(tab) == before
  expect not tab.overflows_horizontally(css(".marks li:first-child"))
  wait(6600ms)
  expect result_shown(tab) == "0 of 8" and places(tab) == before
}

test "stopping a drill doesn't move the record from under the hand" {
  tab = open_for_drills()
  tab.resize(390, 800)
  begin_drill(tab)
  before = places(tab)
  tab.press("escape")
  expect places(tab) == before
}

test "on a wide screen, starting a drill moves nothing" {
  tab = open_for_drills()
  before = places(tab)
  tab.click("Drill it")
  expect places(tab) == before
}

test "a lesson that gets shorter doesn't move a page that's scrolled to its end" {
  set_time_limit(120s)
  tab = open_for_drills()
  tab.resize(1120, 800)
  tab.click("Transformer")
  begin_drill(tab)
  play(tab, babies([100]), 1200)
  tab.pointer_up()
  lesson = tab.bounding_box(css(".coach"))
  tab.resize(1120, tab.bounding_box(css("main")).height.to_int_clamped() - 50)
  tab.scroll_by(css("footer"), 0.0, 50.0)
  begin_drill(tab)
  before = places(tab)
  bursts =
    [110, 160, 310, 360].flat_map(time => at(time, :fader(true)) + at(time + 20, :fader(false)))
  play(tab, at(0, :fader(false)) + babies([100]) + bursts, 1200)
  expect tab.bounding_box(css(".coach")).height < lesson.height and places(tab) == before
}
