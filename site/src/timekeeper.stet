// Turns the browser's time stamps into the deck's time. That leaves out most of any long gap, as
// when the tab was hidden, so the deck carries on from where it was.

const longest_gap_ms = 200

pub type Timekeeper { skipped: Int = 0, latest: Int = 0 }

pub fn Timekeeper.new() -> Timekeeper { Timekeeper {} }

// An event can be stamped earlier than the last frame, so an answer can be before an earlier one.
pub fn Timekeeper.time_at(edit self, stamp: F64) -> Int {
  claim result <= old @latest + longest_gap_ms

  browser_time = stamp.round().to_int_clamped()
  time = min(browser_time - @skipped, @latest + longest_gap_ms)
  @skipped = browser_time - time
  @latest = max(@latest, time)
  time
}

test "short gaps are kept, and long ones are cut short" {
  var keeper = Timekeeper()
  expect keeper.time_at(16.7) == 17 and keeper.time_at(12.0) == 12
  expect keeper.time_at(60_000.0) == 217 and keeper.time_at(60_016.0) == 233
}
