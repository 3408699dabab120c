// Times are milliseconds from the start of the drill.
import ./helpers/drills { drilled, ragged, usual_marks }
import ./helpers/gestures { Gesture, moves_of }
import ./helpers/moves { at, babies, end_of, moving }
import ./pulse { Tempo }
import ./routines { Move }
import ./stage { Stage }

fn scribbles(from: Int, count: Int) -> List<Move> { moving(from, [15, 0].repeat(count)) }

fn all_are(drill: Drill, verdict: Verdict) -> Bool {
  drill.verdicts == List.filled(8, some(verdict))
}

fn marks_at(tempo: Tempo) -> List<Int> {
  List.filled_by(marks, mark => Drill(:baby, Pulse { tempo }).time_of(mark))
}

test "the marks are on beats 1 and 3 of the four bars after the count-in" {
  expect marks_at(100) == usual_marks
  expect marks_at(60) == [4000, 6000, 8000, 10_000, 12_000, 14_000, 16_000, 18_000]
  expect marks_at(70) == [3429, 5143, 6857, 8571, 10_286, 12_000, 13_714, 15_429]
}

test "a baby at each mark is eight hits" {
  drill = drilled(babies(usual_marks), until: 11_700)
  expect all_are(drill, :hit(0)) and drill.is_finished()
  expect drill.hits() == 8 and drill.average_off() == 0
}

test "a hit is at most 70 ms off, and a try takes a mark from half a beat away" {
  drill = drilled(ragged)
  expect drill.verdicts
    == [:hit(-70), :hit(70), :early(71), :late(71), :late(300), :missed, :missed, :wrong(:flare)]
  expect drill.hits() == 2 and drill.average_off() == 60
}

test "half a beat isn't rounded up" {
  drill = drilled(babies([3429 - 428, 5143 - 429, 6857 + 428, 8571 + 429]), tempo: 70)
  expect drill.verdicts[..4] == [:early(428), :missed, :late(428), :missed]
}

test "the first try in reach takes the mark, and the rest don't matter" {
  nonstop = drilled(scribbles(2000, 91), scratch: :scribble)
  expect all_are(nonstop, :early(300)) and nonstop.hits() == 0 and nonstop.average_off() == -300
  expect drilled(usual_marks.flat_map(time => scribbles(time, 3)), scratch: :scribble).hits() == 8
}

test "babies between the marks neither help nor hurt" {
  expect all_are(drilled(babies(List.filled_by(15, i => 4000 + 1000 * i)), tempo: 60), :hit(0))
}

test "a stab is timed from when it's heard, and one that never is takes no mark" {
  fader = at(0, :fader(false)) + at(2375, :fader(true)) + at(2425, :fader(false))
  expect drilled(fader + babies([2300, 3600]), scratch: :stab).verdicts[..2] == [:hit(0), :missed]
}

test "a try with no name is wrong, and so is a scribble for a baby" {
  nameless = babies([2400]) + at(2660, :fader(false)) + at(2680, :fader(true))
  drill = drilled(nameless + scribbles(3600, 1))
  expect drill.verdicts[..2] == [:wrong(none), :wrong(:scribble)] and drill.average_off() is none
}

test "a mark is missed as soon as half a beat has gone by, if no try is under way" {
  expect drilled([], until: 2700).verdicts[0] is none
  expect drilled([], until: 2701).verdicts[..2] == [:missed, none]
  expect drilled(babies([2701]), until: 2701).verdicts[0] == Verdict.missed
  expect all_are(drilled([], until: 11_101), :missed)
}

test "a push holds its mark open until it rests" {
  push = moving(2600, [15, 30])
  expect drilled(push, until: 3140).verdicts[0] is none
  expect drilled(push, until: 3160).verdicts[0] == Verdict.missed
}

test "a push that's never pulled holds its mark open until the drill ends" {
  moves = babies(usual_marks[..7]) + moving(10_800, List.filled_by(120, i => 15 * (i + 1)))
  expect drilled(moves, until: 15_599).verdicts[7] is none
  drill = drilled(moves, until: 15_600)
  expect drill.verdicts[7] == Verdict.missed and drill.is_finished() and drill.hits() == 7
}

// The motor's run is first heard at 2400, and it's caught at 2800.
const caught_run = at(2320, :motor(true)) + at(2320, :let_go) + at(2800, :grab(0))

test "a drop's mark waits for the pull, though no stroke is going" {
  moves = caught_run + at(2750, :fader(false)) + moving(3350, [-15, -30])
  expect drilled(moves, scratch: :drop, until: 3340).verdicts[0] is none
  expect drilled(moves, scratch: :drop).verdicts[0] == Verdict.hit(0)
}

test "catching the running record isn't a try, so it isn't wrong" {
  expect drilled(caught_run + moving(2850, [-15, -30]), until: 2850).verdicts[0] == Verdict.missed
}

test "the duck's scratches take no marks" {
  expect all_are(drilled(babies(usual_marks), performer: :duck), :missed)
}

fn average_of(offs: [Int]) -> Int? {
  drilled(babies(List.filled_by(offs.size, i => usual_marks[i] + offs[i]))).average_off()
}

test average_of {
  []          => none
  [1, 0, 0]   => 0
  [1, 1, 0]   => 1
  [-1, -1, 0] => -1
  [1, 0]      => 1
  [-1, 0]     => -1
  [-200, 200] => 0
}

// These gestures and a small scratch, over and over until the longest drill has ended.
fn all_through_a_drill(gestures: List<(Gesture, u8)>) -> List<Move> {
  round = gestures + [(Gesture.move(20), u8(60)), (Gesture.move(-20), u8(120))]
  moves_of(round.repeat(Int(26_000).ceil_div(end_of(moves_of(round)))))
}

// README.md's rules for a drill, applied afterward to the times and names of all the tries.
fn in_hindsight(tries: [(Int, Scratch?)], scratch: Scratch, tempo: Int) -> List<Verdict?> {
  beat = 60_000.0 / F64(tempo)
  List.filled_by(8, i => {
    mark = (F64(4 + 2 * i) * beat).round().to_int_clamped()
    some(match tries.first_where(it => F64((it.0 - mark).abs()) <= beat / 2.0) {
      none => Verdict.missed
      some((_, name)) if name != scratch => :wrong(name)
      some((time, _)) if (time - mark).abs() <= 70 => :hit(time - mark)
      some((time, _)) => if time < mark { :early(mark - time) } else { :late(time - mark) }
    })
  })
}

test "verdicts that are given as it goes agree with hindsight" (
  gestures: List<(Gesture, u8)>,
  tempo: Tempo,
  is_drop: Bool,
) {
  scratch = if is_drop { Scratch.drop } else { :baby }
  var shared = Stage(), drill = Drill(scratch, Pulse { tempo }), tries = List<(Int, Scratch?)>()
  for move in at(0, :grab(0)) + all_through_a_drill(gestures) {
    played = shared.take_input(:player, move.time, move.input)
    drill.note(played, shared.deck.try_under_way())
    attempt = played.outcome.attempt else continue
    is_listed = attempt.scratch is not none or attempt.out.mover == :hand
    is_in_time = F64(move.time) <= (26.0 * 60_000.0 / F64(tempo)).round()
    if is_listed and is_in_time and attempt.out.heard_at is some(time) {
      tries.push((time, attempt.scratch))
    }
  }

  expect drill.verdicts == in_hindsight(tries, scratch, tempo)
}
