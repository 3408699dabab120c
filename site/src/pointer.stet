// A hand that's a mouse or a finger on the record. This reads the browser's events, and touch.stet
// decides how far they turn it.
import browser
import ./booth
import ./touch { Disc, Point, Sighting, Touch, Viewport }

// The pointer that last took the record.
var holder: Touch? = none

pub fn press(event: PointerEvent) {
  if event.button != 0 or booth.is_held_by_pointer { return }
  pressed = touch.begin(sighting_of(event)) else return
  @holder = pressed
  booth.grab(:pointer(event.id), pressed.hand, event.time_stamp)
}

pub fn move(event: PointerEvent) {
  if booth.hand != booth.Hand.pointer(event.id) { return }
  edit held = @holder else panic("a pointer holds the record without having pressed it")
  held.follow(sighting_of(event))
  booth.drag(:pointer(event.id), held.hand, event.time_stamp)
}

pub fn lift(event: PointerEvent) { booth.let_go(:pointer(event.id), event.time_stamp) }

// The event has to be one that the record's own element heard.
fn sighting_of(event: PointerEvent) -> Sighting {
  mouse = browser.event_of(event.handle)?.as<MouseEvent>() else panic("that's no pointer's event")
  (left, top) = (event.client_x - event.x, event.client_y - event.y)
  center = Point { x: left + event.width / 2.0, y: top + event.height / 2.0 }
  Sighting {
    at: Point { x: event.client_x, y: event.client_y },
    on_screen: Point { x: mouse.screen_x, y: mouse.screen_y },
    viewport: viewport(),
    disc: Disc { center, width: event.width },
  }
}

fn viewport() -> Viewport {
  pinch = window.visual_viewport
  Viewport {
    corner_on_screen: Point { x: F64(window.screen_x), y: F64(window.screen_y) },
    toolbar_height: F64(window.outer_height - window.inner_height),
    pixel_ratio: window.device_pixel_ratio,
    pinch_scale: pinch?.scale else 1.0,
    pinch_offset: Point { x: pinch?.offset_left else 0.0, y: pinch?.offset_top else 0.0 },
  }
}
