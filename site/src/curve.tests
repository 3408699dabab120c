fn at(time: Int, degrees: Int, is_open: Bool = true) -> Reading {
  Reading { time, position: degrees * groove.degree, is_open }
}

test "the line changes where the fader does, and a cut gets a dot" {
  readings = [at(100, 0), at(110, 10), at(120, 20, is_open: false), at(130, 30), at(140, 5)]
  expect through(readings, [readings[2]], 100) == Curve {
    open: "M0 3600L10 3500L20 3400M30 3300L40 3550",
    closed: "M20 3400L30 3300",
    cuts: "M20 3400h0",
  }
}

test "a line that goes back past the start of the groove comes in at the top" {
  expect through([at(0, 10), at(10, -10)], [], 0).open == "M0 -100L10 100M0 3500L10 3700"
}

test "an angle has the same height on every turn" {
  expect through([at(0, 3610), at(10, 3620)], [], 0) == through([at(0, -350), at(10, -340)], [], 0)
}

test "there's no line until there are two readings" {
  expect through([], [], 0) == Curve {} and through([at(0, 0)], [], 0) == Curve {}
}
