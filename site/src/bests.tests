import test_tabs { open_blank_tab, wait }
import ./helpers/drills { drilled, ragged, usual_marks }
import ./helpers/hands { begin_drill, play, set_tempo }
import ./helpers/moves { babies }
import ./helpers/screen { best_shown, marks_shown, open_for_drills, result_shown, ticked_tiles }

test "each scratch has a best at each tempo, which a worse drill leaves alone" {
  var kept = Bests()
  kept.add(drilled(ragged))
  expect kept.at(:baby, 100) == 2 and kept.fastest_perfect(:baby) is none
  kept.add(drilled(babies(usual_marks)))
  kept.add(drilled(ragged))
  kept.add(drilled(babies(List.filled_by(15, i => 4000 + 1000 * i)), tempo: 60))
  kept.add(drilled(babies(List.filled_by(7, i => 2000 + 1000 * i)), tempo: 120))
  kept.add(drilled([], scratch: :crab))
  expect kept.at(:baby, 60) == 8 and kept.at(:baby, 100) == 8 and kept.at(:baby, 120) == 7
  expect kept.at(:crab, 100) == 0 and kept.at(:baby, 70) is none and kept.at(:flare, 100) is none
  expect kept.fastest_perfect(:baby) == 100 and kept.fastest_perfect(:crab) is none
}

test "eight hits are kept over a reload, a worse drill and a slower one" with test_tabs {
  set_time_limit(400s)
  tab = open_for_drills()
  expect best_shown(tab) == "No best yet at 100"
  begin_drill(tab)
  play(tab, babies(usual_marks), 12_000)
  expect marks_shown(tab) == List.filled(8, "Hit 0 ms off")
  expect result_shown(tab) == "8 of 8 0 ms off on average"
  tab.pointer_up()
  tab.reload()
  tab.set_frame_rate(10)
  expect best_shown(tab) == "Best at 100: 8 of 8"
  expect ticked_tiles(tab) == ["Baby ✓ 8 8 of 8 at 100"]

  tab.click("Drill it")
  wait(11_300ms)
  expect result_shown(tab) == "0 of 8" and best_shown(tab) == "Best at 100: 8 of 8"

  set_tempo(tab, 60)
  begin_drill(tab)
  play(tab, babies(List.filled_by(15, i => 4000 + 1000 * i)), 19_200)
  expect result_shown(tab) == "8 of 8 0 ms off on average"
    and best_shown(tab) == "Best at 60: 8 of 8"
  expect ticked_tiles(tab) == ["Baby ✓ 23 8 of 8 at 100"]
  tab.pointer_up()
  set_tempo(tab, 70)
  expect best_shown(tab) == "No best yet at 70"
}

test "a drill keeps an old tally, and a best that another tab has set unheard" with test_tabs {
  set_time_limit(120s)
  tab = open_blank_tab()
  tab.store(:local, "tally", `{"landed":{"baby":41}}`)
  tab.visit("/")
  tab.set_frame_rate(6)
  tab.click("Drill it")
  tab.store(:local, "bests", `{"hits":{"baby":[[100,5],[85,8]]}}`, is_heard: false)
  wait(11_400ms)
  expect result_shown(tab) == "0 of 8"
  tab.reload()
  expect best_shown(tab) == "Best at 100: 5 of 8"
  expect ticked_tiles(tab) == ["Baby ✓ 41 8 of 8 at 85"]
  tab.click("Crab")
  expect best_shown(tab) == "No best yet at 100"
}
