// The fader. It's held for as long as any key or finger is on it.
import ./booth

pub type Finger = key(code: Text) | pointer(id: Int)

var fingers = Set<Finger>()

// Turntablists reverse the fader for scratches that are mostly silence, such as the stab.
var is_reversed = false

fn move(stamp: F64) { booth.set_fader(@fingers.is_empty() != @is_reversed, stamp) }

pub fn press(finger: Finger, stamp: F64) {
  @fingers.add(finger)
  move(stamp)
}

pub fn lift(finger: Finger, stamp: F64) {
  if not @fingers.has(finger) { return }
  @fingers.swap_remove(finger)
  move(stamp)
}

pub fn lift_all(stamp: F64) {
  for finger in copy @fingers { lift(finger, stamp) }
}

fn set_reversed(reversed: Bool, stamp: F64) {
  @is_reversed = reversed
  move(stamp)
}

pub view Fader() {
  live is_open = booth.deck.is_open()

  <div class="mixer">
    <button
      class="fader plain"
      class.closed={not @is_open}
      aria-label="Fader"
      aria-pressed={not @fingers.is_empty()}
      on.pointerdown={if event.button == 0 { press(:pointer(event.id), event.time_stamp) }}
      on.pointermove={}
      on.pointerup={lift(:pointer(event.id), event.time_stamp)}
      on.pointercancel={lift(:pointer(event.id), event.time_stamp)}
      on.keydown.enter={press(:key(event.code), event.time_stamp)}
      on.contextmenu.prevent={}
    >
      <span class="slot">
        <span class="knob">
          if @is_open { "Open" } else { "Cut" }
        </span>
      </span>
      <kbd>"Space"</kbd>
    </button>
    <div class="modes" role="group" aria-label="What holding the fader does">
      <button aria-pressed={not @is_reversed} on.click={set_reversed(false, event.time_stamp)}>
        "Hold to cut"
      </button>
      <button aria-pressed={@is_reversed} on.click={set_reversed(true, event.time_stamp)}>
        "Hold to play"
      </button>
    </div>
  </div>
}
