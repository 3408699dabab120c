// The drill that's going on, or the finished one that's still in view, and the player's bests.
import storage
import ./bests { Bests }
import ./booth
import ./drill { Drill }
import ./scorecard
import ./scratches { Scratch }
import ./stage { Played }

live saved = storage.slot("bests", Bests())
pub live kept = @saved.value

pub var latest: Drill? = none
pub var has_drilled = false
pub live is_running = @latest is some(it) and not it.is_finished()

pub fn start(scratch: Scratch, stamp: F64) {
  clear()
  booth.restart_beat(stamp)
  @latest = Drill(scratch, booth.timing)
  @has_drilled = true
}

pub fn note(played: Played) {
  if not @is_running { return }
  if edit @latest is some(running) { running.note(played, booth.deck.try_under_way()) }
  if @latest is some(judged) and judged.is_finished() { keep_best(judged) }
}

fn keep_best(finished: Drill) {
  proved require finished.is_finished()
  claim never uses scorecard.tally

  @saved.change(it => it.add(finished))
}

pub fn abandon() {
  if @is_running { clear() }
}

pub fn clear() { @latest = none }
