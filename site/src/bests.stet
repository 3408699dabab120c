// The most hits that the player has had, for each scratch at each tempo.
import json { Json }
import ./drill { Drill, Score }
import ./pulse { Tempo }
import ./scratches { Scratch }

// The outer keys are the scratches' names.
pub type Bests { hits: Map<Text, Map<Tempo, Score>> = Map() }
pub Bests is Json

pub fn Bests.new() -> Bests { Bests {} }

pub fn Bests.at(self, scratch: Scratch, tempo: Tempo) -> Score? {
  (try @hits.get(scratch.name)).get(tempo)
}

pub fn Bests.add(edit self, finished: Drill) {
  proved require finished.is_finished()

  edit best =
    @hits.get_or_insert(finished.scratch.name, Map()).get_or_insert(finished.timing.tempo, 0)
  best = max(best, finished.hits())
}

pub fn Bests.fastest_perfect(self, scratch: Scratch) -> Tempo? {
  scores = try @hits.get(scratch.name)
  scores.keys().filter(tempo => scores.get(tempo) == drill.marks).max()
}
