// The duck, who mouths along with the record and calls out each scratch.
import ./booth
import ./scorecard { Call }
import ./waveform
import ./words

fn remark(latest: Call?, is_playing: Bool) -> Text {
  call = latest else return if is_playing { "Watch my foot." } else { "Drag the record!" }
  if call.is_ducks and not is_playing { return "Your turn." }
  if call.attempt.is_only_a_catch() { return "Nice catch." }
  scratch = call.attempt.scratch else return "No name for that one."
  "{words.repeated(scratch, call.streak)}!"
}

// How far the bill is open, from 0 to 1.
fn gape() -> F64 {
  is_sounding = booth.deck.is_open() and booth.deck.platter.speed.abs() > 3000
  if is_sounding { waveform.loudness(booth.pressing, booth.position) } else { 0.0 }
}

pub view Duck() {
  live open = gape().round_to(1)

  <div class="duck">
    <svg viewBox="0 0 130 120" aria-hidden="true">
      <path class="feathers" d="M 14 124 Q 16 92 38 84 H 72 Q 90 96 92 124 Z"/>
      <g class="head" style.rotate="{-8.0 * @open}deg">
        <path class="jaw" style.rotate="{28.0 * @open}deg" d="M 80 60 L 118 63 Q 112 75 80 74 Z"/>
        <circle class="feathers" cx="54" cy="54" r="36"/>
        <path
          class="bill"
          d="M 80 48 Q 94 54 118 50 Q 128 52 124 60 Q 112 68 78 66 Q 74 56 80 48 Z"
        />
        <circle class="eye" cx="69" cy="42" r="5.5"/>
        <circle fill="white" cx="71" cy="40" r="1.8"/>
        <path class="headband" d="M 38 46 Q 36 22 52 16"/>
        <ellipse class="earcup" cx="39" cy="58" rx="14" ry="17"/>
      </g>
    </svg>
    <p class="remark" role="status">{remark(scorecard.latest, booth.is_duck_playing)}</p>
  </div>
}

// The picture on the record's label, which is centered on the spindle.
pub view Emblem() {
  <g class="emblem">
    <path
      class="feathers"
      d="M -40 -8 Q -26 4 -6 -2 H 22 Q 42 14 28 32 Q 20 40 -6 40 Q -40 38 -40 -8 Z"
    />
    <path class="bill" d="M 28 -28 Q 38 -22 47 -24 Q 47 -11 28 -12 Z"/>
    <circle class="feathers" cx="13" cy="-22" r="20"/>
    <circle class="eye" cx="20" cy="-27" r="3"/>
    <path class="wing" d="M -22 14 Q -12 32 12 20"/>
  </g>
}
