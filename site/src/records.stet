// The records in the crate, and what's pressed on each.
import ./groove { Angle, Groove, samples_per_ms }
import ./synth { Recipe, Voice, Water }

pub table Record | title: Str {
  mallard        | "Mallard"
  duckling       | "Duckling"
  drake          | "Old Drake"
}

// Every record has the same four bands, which together make one turn.
pub table Band | start_ms: Int | length_ms: Int {
  quack        | 0             | 300
  vowel        | 300           | 600
  splash       | 900           | 450
  chatter      | 1350          | 450
}

// Each band begins with this much silence, which gives a scratch a run-up.
const lead_in_ms = 30

pub fn Band.start(self) -> Angle { @start_ms * samples_per_ms }
pub fn Band.size(self) -> Size { @length_ms * samples_per_ms }

// The bands leave no gap, and don't overlap.
claim every angle: Angle {
  Band.all.count(band => band.start() <= angle < band.start() + band.size()) == 1
}

pub table Record.sound_name(self, band: Band) -> Str {
  :mallard  | :quack   => "Quack"
  :mallard  | :vowel   => "Aah"
  :mallard  | :splash  => "Splash"
  :mallard  | :chatter => "Wak-wak"
  :duckling | :quack   => "Queck"
  :duckling | :vowel   => "Yeah"
  :duckling | :splash  => "Plip"
  :duckling | :chatter => "Peeps"
  :drake    | :quack   => "Quonk"
  :drake    | :vowel   => "Wow"
  :drake    | :splash  => "Sploosh"
  :drake    | :chatter => "Oi-oi"
}

table Record.recipe(self, band: Band) -> Recipe {
  :mallard  | :quack   => :voice(Voice((215.0, 265.0, 190.0), (:oo, :beak, :eh), 1.0))
  :mallard  | :vowel   => :voice(Voice((185.0, 196.0, 180.0), (:ah, :ah, :ah), 0.2))
  :mallard  | :splash  => :water(Water { pitch: 260.0, bubbles: 22, spray: 1.0 })
  :mallard  | :chatter => :voice(Voice((250.0, 290.0, 215.0), (:oh, :beak, :eh), 0.9, syllables: 2))
  :duckling | :quack   => :voice(Voice((430.0, 540.0, 410.0), (:oo, :beak, :ee), 0.7))
  :duckling | :vowel   => :voice(Voice((300.0, 392.0, 330.0), (:ee, :eh, :ah), 0.1))
  :duckling | :splash  => :water(Water { pitch: 560.0, bubbles: 9, spray: 0.2 })
  :duckling | :chatter => :voice(Voice((620.0, 900.0, 700.0), (:oo, :beak, :ee), 0.2, syllables: 3))
  :drake    | :quack   => :voice(Voice((120.0, 155.0, 105.0), (:oo, :beak, :oh), 1.0))
  :drake    | :vowel   => :voice(Voice((98.0, 131.0, 87.0), (:oo, :ah, :oo), 0.3))
  :drake    | :splash  => :water(Water { pitch: 110.0, bubbles: 36, spray: 0.7 })
  :drake    | :chatter => :voice(Voice((125.0, 147.0, 165.0), (:oo, :oh, :ee), 0.5, syllables: 2))
}

pub fn Record.press(self) -> Groove {
  lead_in = lead_in_ms * samples_per_ms
  var samples = List<F32>()
  for band in Band.all {
    samples.grow_by(lead_in, 0.0)
    for sample in synth.render(@recipe(band), band.size() - lead_in) { samples.push(F32(sample)) }
  }

  Groove(samples)
}
