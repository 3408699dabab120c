// The keys. They go by their place on the keyboard, so Shift and Caps Lock make no difference.
import ./arrows
import ./booth
import ./fader
import ./practice
import ./records { Band }
import ./speaker
import ./strokes { Direction }

type Control = fader | arrow(Direction) | cue(Band)

// With more than one key for the fader, two fingers can take turns at it.
table control_for(code: Str) -> Control? {
  "Space" or "KeyX" or "KeyC" => :fader
  "ArrowRight"                => :arrow(:forward)
  "ArrowLeft"                 => :arrow(:back)
  "Digit1"                    => :cue(:quack)
  "Digit2"                    => :cue(:vowel)
  "Digit3"                    => :cue(:splash)
  "Digit4"                    => :cue(:chatter)
  else                        => none
}

pub fn press(event: KeyEvent) {
  if event.ctrl or event.meta or event.alt { return }
  speaker.wake()
  if event.key == "Escape" { practice.abandon() }
  control = control_for(event.code) else return
  event.prevent_default()
  if event.repeat { return }
  match control {
    :fader => fader.press(:key(event.code), event.time_stamp)
    :arrow(direction) => arrows.press(direction, event.time_stamp)
    :cue(band) => booth.cue(band, event.time_stamp)
  }
}

pub fn lift(event: KeyEvent) {
  // Otherwise Space would also click whichever button was used last.
  if event.code == "Space" { event.prevent_default() }
  if control_for(event.code) is some(:arrow(direction)) { arrows.lift(direction, event.time_stamp) }
  fader.lift(:key(event.code), event.time_stamp)
}
