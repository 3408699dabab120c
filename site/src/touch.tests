import ./groove { degree }

fn point(x: Int, y: Int) -> Point { Point { x: F64(x), y: F64(y) } }

// The pointer and the spindle, in a window that's this far down the screen.
fn seen(at: Point, spindle: Point = point(0, 0), top: Int = 0) -> Sighting {
  viewport = Viewport {
    corner_on_screen: point(0, top),
    toolbar_height: 0.0,
    pixel_ratio: 1.0,
    pinch_scale: 1.0,
    pinch_offset: point(0, 0),
  }

  on_screen = Point { x: at.x, y: at.y + F64(top) }
  Sighting { at, on_screen, viewport, disc: Disc { center: spindle, width: 400.0 } }
}

// The pointer comes down at nine o'clock.
fn turned_by(sightings: [Sighting]) -> Int {
  var held = begin(seen(point(-100, 0))) else panic("that's the spindle")
  for sighting in sightings { held.follow(sighting) }
  held.hand / degree - 270
}

// Each step is where the pointer is, and then where the spindle is.
fn degrees_after(steps: [(Int, Int, Int, Int)]) -> Int {
  turned_by(steps.map(((x, y, left, top)) => seen(point(x, y), spindle: point(left, top))))
}

test "a move that comes with a shift of the deck counts, and the shift doesn't" {
  expect degrees_after([(-100, 0, 0, 100)]) == 0
  expect degrees_after([(-100, 100, 0, 100)]) == -45
}

test "the spindle can't be held, and a hand that crosses it goes the shorter way round" {
  expect begin(seen(point(19, 0))) is none
  expect degrees_after([(-5, -5, 0, 0), (5, 5, 0, 0)]) == 0
  expect degrees_after([(-5, -5, 0, 0), (5, 5, 0, 0), (0, 100, 0, 0)]) == -90
}

test "the spindle turns nothing by coming under the hand, or by leaving it" {
  expect degrees_after([(-100, 0, -100, 0), (-100, 100, -100, 0)]) == 0
  expect degrees_after([(0, 0, 0, 0), (0, 0, 0, 60), (0, -40, 0, 60)]) == 0
}

test "a window that moves turns nothing, and a move that comes with it counts" {
  expect turned_by([seen(point(-100, -100), top: 100)]) == 0
  expect turned_by([seen(point(0, -100), top: 100)]) == 45
}

test "a scroll that repeats the pointer's point doesn't hide a move of the window" {
  expect turned_by([seen(point(-100, 0), top: 100), seen(point(-100, -100), top: 100)]) == 0
}
