// The turntable. Its drawings are centered on the spindle, and angles go clockwise from the top.
import ./booth
import ./duck
import ./groove
import ./pointer
import ./records { Band }
import ./waveform

const needle_degrees = 125.0
const groove_radius = 146.0
const loudest_swing = 40.0

fn degrees(position: Int) -> F64 { F64(position) / F64(groove.degree) }

fn polar(angle: F64, radius: F64) -> Text {
  radians = angle.to_radians()
  "{(radius * radians.sin()).to_fixed(1)} {(-radius * radians.cos()).to_fixed(1)}"
}

// Where a position is printed on the vinyl, so that it's under the needle when it's played.
fn printed_at(position: Int) -> F64 { needle_degrees - degrees(position) }

pub view Turntable() {
  live turned = degrees(groove.angle_of(booth.position))

  <div class="turntable">
    <svg
      class="vinyl"
      viewBox="-230 -230 460 460"
      aria-hidden="true"
      style.rotate="{@turned.round_to(2)}deg"
    >
      <Vinyl/>
    </svg>
    <svg
      class="platter"
      class.held={booth.deck.platter.is_held()}
      viewBox="-230 -230 460 460"
      role="img"
      aria-label="The record"
      on.pointerdown={pointer.press(event)}
      on.pointermove={pointer.move(event)}
      on.pointerup={pointer.lift(event)}
      on.pointercancel={pointer.lift(event)}
      on.contextmenu.prevent={}
    >
      <circle class="spindle" r="5"/>
      if booth.deck.platter.drive is :held(grip) and booth.is_duck_playing {
        <Foot angle={degrees(grip.hand)}/>
      }
    </svg>
    <Tonearm/>
    if not booth.has_been_grabbed and not booth.is_duck_playing {
      <p class="invitation">
        <span class="with-mouse">
          "Drag the record back and forth, and tap Space to chop the sound."
        </span>
        <span class="with-finger">
          "Tap once for sound. Then drag the record, and chop with the fader."
        </span>
      </p>
    }
    <button
      class="motor"
      aria-pressed={booth.is_motor_on}
      on.click={booth.switch_motor(not booth.is_motor_on, event.time_stamp)}
    >
      "Motor"
    </button>
  </div>
}

view Vinyl() {
  <circle class="rim" r="229"/>
  <circle class="strobe" r="224" pathLength="360"/>
  <circle class="disc" r="218"/>
  for ring in 0..22 { <circle class="ring" r={84 + ring * 6}/> }
  for band in Band.all { <PrintedBand band={band}/> }
  <circle class="label" r="76"/>
  <duck.Emblem/>
  <path id="label-arc" fill="none" d="M -54 20 A 58 58 0 1 1 54 20"/>
  <text class="title">
    <textPath href="#label-arc" startOffset="50%">{booth.record.title}</textPath>
  </text>
  <text class="speed" y="64">"33⅓"</text>
}

fn spokes(band: Band, pressing: groove.Groove) -> Text {
  var path = ""
  for (position, level) in waveform.profile(pressing, band) {
    (angle, swing) = (printed_at(position), 0.5 + level * loudest_swing)
    path.add("M {polar(angle, groove_radius - swing)} L {polar(angle, groove_radius + swing)} ")
  }

  path
}

view PrintedBand(band: Band) {
  live start = printed_at(band.start())
  live end = printed_at(band.start() + band.size())

  <g class="band {band.name}">
    <path class="spokes" d={spokes(band, booth.pressing)}/>
    <path class="sticker" d="M {polar(@start, 196.0)} L {polar(@start, 213.0)}"/>
    <path
      id="arc-{band.name}"
      fill="none"
      d="M {polar(@end, 198.0)} A 198 198 0 0 1 {polar(@start - 3.0, 198.0)}"
    />
    <text>
      <textPath href="#arc-{band.name}" startOffset="100%">
        {booth.record.sound_name(band)}
      </textPath>
    </text>
  </g>
}

view Foot(angle: F64) {
  <g class="foot" transform="rotate({angle.round_to(1)}) translate(0 -165)">
    <path d="M -7 -58 L -8 -30 Q -22 -12 -36 16 Q -16 12 0 32 Q 16 12 36 16 Q 22 -12 8 -30 L 7 -58 Z"/>
    <path d="M -3 -22 L -27 11 M 0 -22 V 22 M 3 -22 L 27 11"/>
  </g>
}

view Tonearm() {
  <svg class="tonearm" viewBox="-240 -240 530 480" aria-hidden="true">
    <circle class="base" cx="236" cy="-176" r="38"/>
    <path class="weight" d="M 237 -222 v 20"/>
    <path class="arm" d="M 237 -210 L 234 -70 Q 232 -20 196 16 L 154 53"/>
    <circle class="pivot" cx="236" cy="-176" r="14"/>
    <g transform="translate({polar(needle_degrees, groove_radius)}) rotate(-42)">
      <rect class="headshell" x="7" y="-10" width="46" height="20" rx="5"/>
      <circle class="needle" r="5"/>
    </g>
  </svg>
}
