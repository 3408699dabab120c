// The turntable. Its drawings are centered on the spindle, and angles go clockwise from the top.
import browser
import ./booth
import ./duck
import ./groove
import ./records { Band }
import ./touch { Disc, Point, Touch }
import ./waveform

const needle_degrees = 125.0
const groove_radius = 146.0
const loudest_swing = 40.0

// The pointer that last took the record, and how things stood on the screen when it last moved.
var holder: Touch? = none
var last_seen = OnScreen {}

fn degrees(position: Int) -> F64 { F64(position) / F64(groove.degree) }

fn polar(angle: F64, radius: F64) -> Text {
  radians = angle.to_radians()
  "{(radius * radians.sin()).to_fixed(1)} {(-radius * radians.cos()).to_fixed(1)}"
}

// Where a position is printed on the vinyl, so that it's under the needle when it's played.
fn printed_at(position: Int) -> F64 { needle_degrees - degrees(position) }

fn point_of(event: PointerEvent) -> Point { Point { x: event.client_x, y: event.client_y } }

fn disc_under(event: PointerEvent) -> Disc {
  (left, top) = (event.client_x - event.x, event.client_y - event.y)
  center = Point { x: left + event.width / 2.0, y: top + event.height / 2.0 }
  Disc { center, width: event.width }
}

// `frame` changes when the window is moved or zoomed, or a toolbar comes or goes.
data OnScreen { x: F64 = 0.0, y: F64 = 0.0, frame: List<F64> = [] }

fn on_screen(event: PointerEvent) -> OnScreen {
  mouse = browser.event_of(event.handle)?.as<MouseEvent>() else panic("that's no pointer's event")
  pinch = window.visual_viewport
  frame: List<F64> = [
    F64(window.screen_x),
    F64(window.screen_y),
    F64(window.outer_height - window.inner_height),
    window.device_pixel_ratio,
    pinch?.scale else 1.0,
    pinch?.offset_left else 0.0,
    pinch?.offset_top else 0.0,
  ]
  OnScreen { x: mouse.screen_x, y: mouse.screen_y, frame }
}

fn put_hand_on(event: PointerEvent) {
  if event.button != 0 or booth.is_held_by_pointer { return }
  pressed = touch.begin(point_of(event), disc_under(event)) else return
  @holder = pressed
  @last_seen = on_screen(event)
  booth.grab(:pointer(event.id), pressed.hand, event.time_stamp)
}

fn move_hand(event: PointerEvent) {
  if booth.hand != booth.Hand.pointer(event.id) { return }
  edit held = @holder else panic("a pointer holds the record without having pressed it")
  to = point_of(event)

  // A scroll repeats the pointer's last point, which says nothing of where it is on the screen.
  if to != held.at {
    (before, now) = (@last_seen, on_screen(event))
    if now.frame != before.frame {
      held.find_again(Point { x: to.x - now.x + before.x, y: to.y - now.y + before.y })
    }

    @last_seen = now
  }

  held.move_to(to, disc_under(event))
  booth.drag(:pointer(event.id), held.hand, event.time_stamp)
}

pub view Turntable() {
  live turned = degrees(groove.angle_of(booth.position))

  <div class="turntable">
    <svg
      class="vinyl"
      viewBox="-230 -230 460 460"
      aria-hidden="true"
      style.rotate="{@turned.round_to(2)}deg"
    >
      <Vinyl/>
    </svg>
    <svg
      class="platter"
      class.held={booth.deck.platter.is_held()}
      viewBox="-230 -230 460 460"
      role="img"
      aria-label="The record"
      on.pointerdown={put_hand_on(event)}
      on.pointermove={move_hand(event)}
      on.pointerup={booth.let_go(:pointer(event.id), event.time_stamp)}
      on.pointercancel={booth.let_go(:pointer(event.id), event.time_stamp)}
      on.contextmenu.prevent={}
    >
      <circle class="spindle" r="5"/>
      if booth.deck.platter.drive is :held(grip) and booth.is_duck_playing {
        <Foot angle={degrees(grip.hand)}/>
      }
    </svg>
    <Tonearm/>
    if not booth.has_been_grabbed and not booth.is_duck_playing {
      <p class="invitation">
        <span class="with-mouse">
          "Drag the record back and forth, and tap Space to chop the sound."
        </span>
        <span class="with-finger">
          "Tap once for sound. Then drag the record, and chop with the fader."
        </span>
      </p>
    }
    <button
      class="motor"
      aria-pressed={booth.is_motor_on}
      on.click={booth.switch_motor(not booth.is_motor_on, event.time_stamp)}
    >
      "Motor"
    </button>
  </div>
}

view Vinyl() {
  <circle class="rim" r="229"/>
  <circle class="strobe" r="224" pathLength="360"/>
  <circle class="disc" r="218"/>
  for ring in 0..22 { <circle class="ring" r={84 + ring * 6}/> }
  for band in Band.all { <PrintedBand band={band}/> }
  <circle class="label" r="76"/>
  <duck.Emblem/>
  <path id="label-arc" fill="none" d="M -54 20 A 58 58 0 1 1 54 20"/>
  <text class="title">
    <textPath href="#label-arc" startOffset="50%">{booth.record.title}</textPath>
  </text>
  <text class="speed" y="64">"33⅓"</text>
}

fn spokes(band: Band, pressing: groove.Groove) -> Text {
  var path = ""
  for (position, level) in waveform.profile(pressing, band) {
    (angle, swing) = (printed_at(position), 0.5 + level * loudest_swing)
    path.add("M {polar(angle, groove_radius - swing)} L {polar(angle, groove_radius + swing)} ")
  }

  path
}

view PrintedBand(band: Band) {
  live start = printed_at(band.start())
  live end = printed_at(band.start() + band.size())

  <g class="band {band.name}">
    <path class="spokes" d={spokes(band, booth.pressing)}/>
    <path class="sticker" d="M {polar(@start, 196.0)} L {polar(@start, 213.0)}"/>
    <path
      id="arc-{band.name}"
      fill="none"
      d="M {polar(@end, 198.0)} A 198 198 0 0 1 {polar(@start - 3.0, 198.0)}"
    />
    <text>
      <textPath href="#arc-{band.name}" startOffset="100%">
        {booth.record.sound_name(band)}
      </textPath>
    </text>
  </g>
}

view Foot(angle: F64) {
  <g class="foot" transform="rotate({angle.round_to(1)}) translate(0 -165)">
    <path d="M -7 -58 L -8 -30 Q -22 -12 -36 16 Q -16 12 0 32 Q 16 12 36 16 Q 22 -12 8 -30 L 7 -58 Z"/>
    <path d="M -3 -22 L -27 11 M 0 -22 V 22 M 3 -22 L 27 11"/>
  </g>
}

view Tonearm() {
  <svg class="tonearm" viewBox="-240 -240 530 480" aria-hidden="true">
    <circle class="base" cx="236" cy="-176" r="38"/>
    <path class="weight" d="M 237 -222 v 20"/>
    <path class="arm" d="M 237 -210 L 234 -70 Q 232 -20 196 16 L 154 53"/>
    <circle class="pivot" cx="236" cy="-176" r="14"/>
    <g transform="translate({polar(needle_degrees, groove_radius)}) rotate(-42)">
      <rect class="headshell" x="7" y="-10" width="46" height="20" rx="5"/>
      <circle class="needle" r="5"/>
    </g>
  </svg>
}
