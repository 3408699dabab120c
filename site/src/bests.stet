// The most hits that the player has had, for each scratch at each tempo.
import json { Json }
import ./drill { Drill, Score }
import ./pulse { Tempo }
import ./scratches { Scratch }

// The outer keys are the scratches' names.
pub type Bests { hits: Map<Text, Map<Tempo, Score>> = Map() }
  // A best never goes down, and is never lost.
  claim every method {
    every scratch: Scratch {
      every tempo: Tempo {
        if (old self).at(scratch, tempo) is some(was) {
          @at(scratch, tempo) is some(now) and now >= was
        }
      }
    }
  }

pub Bests is Json

pub fn Bests.new() -> Bests { Bests {} }

pub fn Bests.at(self, scratch: Scratch, tempo: Tempo) -> Score? {
  (try @hits.get(scratch.name)).get(tempo)
}

pub fn Bests.add(edit self, finished: Drill) {
  proved require finished.is_finished()

  // Only that drill's own best can change, and then only to its score.
  claim every scratch: Scratch {
    every tempo: Tempo {
      @at(scratch, tempo)
        == if scratch == finished.scratch and tempo == finished.timing.tempo {
          some(max(finished.hits(), (old self).at(scratch, tempo) else 0))
        } else {
          (old self).at(scratch, tempo)
        }
    }
  }

  edit best =
    @hits.get_or_insert(finished.scratch.name, Map()).get_or_insert(finished.timing.tempo, 0)
  best = max(best, finished.hits())
}

pub fn Bests.fastest_perfect(self, scratch: Scratch) -> Tempo? {
  scores = try @hits.get(scratch.name)
  scores.keys().filter(tempo => scores.get(tempo) == drill.marks).max()
}
