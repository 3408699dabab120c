// The drill that's going on, or the finished one that's still in view.
import ./booth
import ./drill { Drill }
import ./scratches { Scratch }
import ./stage { Played }

pub var latest: Drill? = none
pub live is_running = @latest is some(it) and not it.is_finished()

pub fn start(scratch: Scratch, stamp: F64) {
  clear()
  booth.restart_beat(stamp)
  @latest = Drill(scratch, booth.timing)
}

pub fn note(played: Played) {
  if @is_running and edit @latest is some(running) {
    running.note(played, booth.deck.try_under_way())
  }
}

pub fn abandon() {
  if @is_running { clear() }
}

pub fn clear() { @latest = none }
