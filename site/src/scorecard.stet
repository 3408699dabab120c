// What has been played: the latest attempts, and how often the player has landed each scratch.
import json { Json }
import storage
import ./deck { Attempt }
import ./scratches { Scratch }
import ./sketch { Sketch }
import ./stage { Played }
import ./tape { Tape }

const tries_kept = 6

// The keys are the scratches' names.
data Tally { landed: Map<Text, u32> = Map() }
Tally is Json

fn Tally.add(edit self, name: Str) {
  claim @landed.get(name) == ((old @landed).get(name) else 0) + 1
  claim every other: Text {
    other == name or @landed.get(other) == (old @landed).get(other)
  }

  @landed.get_or_insert(name, 0) += 1
}

// What the duck calls out. `streak` counts the attempts in a row that have had this name and this
// player.
pub data Call { attempt: Attempt, is_ducks: Bool, streak: Int }

live tally = storage.slot("tally", Tally {})

// The latest try, whoever played it, and then the latest catch if there has been one since.
var calls = List<Call>()
pub live latest = @calls.last()

// The player's own, newest first.
pub var tries = List<(Attempt, Sketch)>()

pub live kinds_landed = Scratch.all.count(scratch => times_landed(scratch) > 0)

pub fn times_landed(scratch: Scratch) -> Int { Int(@tally.value.landed.get(scratch.name) else 0) }

type Effect = fills | clears | leaves

// What an attempt does to a lesson's checklist. It starts alike if its first stroke is of the
// lesson's kind, which is a run for the Drop and a push for the rest. A catch starts with a run.
table effect(starts_alike: Bool, is_catch: Bool, is_ducks_other_scratch: Bool) -> Effect {
  true  | _     | false => :fills
  true  | _     | true  => :clears
  false | false | _     => :clears
  false | true  | _     => :leaves
}

// The attempt that a lesson ticks off.
pub fn shown_in(lesson: Scratch) -> Attempt? {
  for call in reverse @calls {
    attempt = call.attempt
    match effect(
      attempt.out.mover == lesson.mover(),
      attempt.is_only_a_catch(),
      call.is_ducks and attempt.scratch != lesson,
    ) {
      :fills => return attempt
      :clears => return none
      :leaves => {}
    }
  }

  none
}

pub fn forget_calls() { @calls = [] }

pub fn note(played: Played, recording: Tape) {
  attempt = played.outcome.attempt else return
  is_ducks = played.is_ducks
  streak = match @latest {
    some(last) if last.attempt.scratch == attempt.scratch and last.is_ducks == is_ducks =>
      last.streak + 1
    else => 1
  }

  is_try = not attempt.is_only_a_catch()
  if is_try { forget_calls() } else { @calls.retain(call => not call.attempt.is_only_a_catch()) }
  @calls.push(Call { attempt, is_ducks, streak })
  if is_try and not is_ducks { credit(played, recording) }
}

// Puts an attempt among the player's tries, and in the tally if it has a name.
fn credit(played: Played, recording: Tape) {
  proved require played.outcome.attempt is some(attempt)
    and not stage.has_ducks_step(attempt, played.performers)

  attempt = played.outcome.attempt else panic("there's no attempt to credit")
  @tries.insert(0, (attempt, sketch.of_attempt(recording, attempt)))
  @tries.truncate(tries_kept)
  if attempt.scratch is some(scratch) { @tally.change(it => it.add(scratch.name)) }
}
