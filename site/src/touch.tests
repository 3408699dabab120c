import ./groove { degree }

fn disc_at(x: Int, y: Int) -> Disc {
  Disc { center: Point { x: F64(x), y: F64(y) }, width: 400.0 }
}

// Each step is where the pointer is, and then where the spindle is. It comes down at nine o'clock.
fn degrees_after(steps: [(Int, Int, Int, Int)]) -> Int {
  var held = begin(Point { x: -100.0, y: 0.0 }, disc_at(0, 0)) else panic("that's the spindle")
  for (x, y, center_x, center_y) in steps {
    held.move_to(Point { x: F64(x), y: F64(y) }, disc_at(center_x, center_y))
  }

  held.hand / degree - 270
}

test "a move that comes with a shift of the deck counts, and the shift doesn't" {
  expect degrees_after([(-100, 0, 0, 100)]) == 0
  expect degrees_after([(-100, 100, 0, 100)]) == -45
}

test "the spindle can't be held, and a hand that crosses it goes the shorter way round" {
  expect begin(Point { x: 19.0, y: 0.0 }, disc_at(0, 0)) is none
  expect degrees_after([(-5, -5, 0, 0), (5, 5, 0, 0)]) == 0
  expect degrees_after([(-5, -5, 0, 0), (5, 5, 0, 0), (0, 100, 0, 0)]) == -90
}

test "the spindle turns nothing by coming under the hand, or by leaving it" {
  expect degrees_after([(-100, 0, -100, 0), (-100, 100, -100, 0)]) == 0
  expect degrees_after([(0, 0, 0, 0), (0, 0, 0, 60), (0, -40, 0, 60)]) == 0
}
