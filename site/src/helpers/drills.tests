// Drills to play. Times are milliseconds from the start of the drill.
import ../drill { Drill }
import ../pulse { Pulse, Tempo }
import ../routines { Move }
import ../scratches { Scratch }
import ../stage { Performer, Stage }
import ./moves { at, babies, frames, in_time_order }

// The deck has been going for a while before a drill begins.
const start = 1234

pub fn all_tempos() -> List<Tempo> { List.filled_by(200, n => n).filter_map(n => Tempo.of(n)) }

pub const usual_marks: List<Int> = [2400, 3600, 4800, 6000, 7200, 8400, 9600, 10_800]

// This earns every kind of verdict, at the usual tempo.
pub const ragged = babies([2330, 3670, 4729, 6071, 7500, 8701, 10_800])
  + at(10_810, :fader(false))
  + at(10_840, :fader(true))

// One hand holds the record and makes these moves, and there's a frame every 10 ms.
pub fn drilled(
  made: List<Move>,
  scratch: Scratch = :baby,
  tempo: Tempo = 100,
  until: Int = 26_000,
  performer: Performer = :player,
) -> Drill {
  var shared = Stage(), judged = Drill(scratch, Pulse { tempo, start })
  for move in in_time_order(at(0, :grab(0)) + made + frames(until) + at(until, :wait)) {
    if move.time > until { break }
    played = shared.take_input(performer, start + move.time, move.input)
    judged.note(played, shared.deck.try_under_way())
  }

  judged
}
