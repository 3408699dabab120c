// Cues a sound when its name is tapped. A tap comes as a press, a release and a click, though any
// of those may be missing, and the first that can make the cue does.
import ./booth
import ./records { Band }

pub type Step = press | release | click

// The sounds whose names are in the middle of a tap that has made its cue.
var cued = Set<Band>()

// A browser makes no click if any other finger has been down, so a finger cues as it lifts. One
// that swipes to scroll is canceled, and never lifts.
table can_cue(step: Step, event: PointerEvent) -> Bool {
  :press   | _ => event.button == 0 and booth.is_held_by_pointer
  :release | _ => event.touch
  :click   | _ => true
}

pub fn follow_tap(band: Band, step: Step, event: PointerEvent) {
  // A click by the keyboard has a count of 0, and is a tap of its own.
  if step == :press or (step == :click and event.click_count == 0) { @cued.swap_remove(band) }
  if can_cue(step, event) and not @cued.has(band) {
    booth.cue(band, event.time_stamp)
    @cued.add(band)
  }

  if step == :click { @cued.swap_remove(band) }
}
