// The choice of tempo, which the browser remembers.
import icons { Icon }
import storage
import ./booth
import ./pulse { Tempo, tempo_step }
import ./scorecard

live saved = storage.slot<Tempo>("tempo", pulse.usual_tempo)

pub fn remembered() -> Tempo { @saved.value }

fn remember(tempo: Tempo) {
  claim never uses scorecard.tally

  @saved.set(tempo)
}

fn changed_by(step: Int) -> Tempo? { Tempo.of(booth.timing.tempo + step) }

fn change_by(step: Int) {
  tempo = changed_by(step) else return
  booth.set_tempo(tempo)
  remember(tempo)
}

// A slider would want the arrow keys, which are the record's.
pub view Metronome() {
  <div class="metronome" role="group" aria-label="Tempo">
    <Step label="Slower" step={-tempo_step}><Icon name={icons.minus}/></Step>
    <output><b>{booth.timing.tempo}</b> " bpm"</output>
    <Step label="Faster" step={tempo_step}><Icon name={icons.plus}/></Step>
  </div>
}

// At the end of the range it keeps the focus, which a disabled button would lose.
view Step(label: Str, step: Int, children: view()) {
  <button
    class="small icon"
    aria-label={label}
    aria-disabled={changed_by(step) is none}
    on.click={change_by(step)}
  >
    children()
  </button>
}
