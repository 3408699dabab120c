// What has been played: the latest attempts, and how often the player has landed each scratch.
import json { Json }
import storage
import ./deck { Attempt }
import ./scratches { Scratch }
import ./sketch { Sketch }
import ./tape { Tape }

const tries_kept = 6

// The keys are the scratches' names.
data Tally { landed: Map<Text, u32> = Map() }
Tally is Json

// `streak` counts the attempts in a row that have had this name and this player.
pub data Verdict { attempt: Attempt, is_ducks: Bool, streak: Int }

live tally = storage.slot("tally", Tally {})

pub var latest: Verdict? = none

// The player's own, newest first.
pub var tries = List<(Attempt, Sketch)>()

pub live kinds_landed = Scratch.all.count(scratch => times_landed(scratch) > 0)

pub fn times_landed(scratch: Scratch) -> Int { Int(@tally.value.landed.get(scratch.name) else 0) }

pub fn forget_latest() { @latest = none }

pub fn note(attempt: Attempt, is_ducks: Bool, recording: Tape) {
  streak = match @latest {
    some(last) if last.attempt.scratch == attempt.scratch and last.is_ducks == is_ducks =>
      last.streak + 1
    else => 1
  }

  @latest = Verdict { attempt, is_ducks, streak }
  if is_ducks or attempt.is_only_a_catch() { return }

  @tries.insert(0, (attempt, sketch.of_attempt(recording, attempt)))
  @tries.truncate(tries_kept)
  if attempt.scratch is some(scratch) {
    @tally.change(it => it.landed.get_or_insert(scratch.name, 0) += 1)
  }
}
