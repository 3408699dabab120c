import ./strokes { Direction, Reading }

// A stroke of 300 ms that's heard. A push takes readings 0 to 10, and a pull 10 to 20.
fn stroke(direction: Direction, is_open: Bool, cuts: Int) -> Stroke {
  first = if direction == :forward { 0 } else { 10 }
  start = Reading { time: first * 30, is_open, mover: :hand }
  end = Reading { ..start, time: start.time + 300 }
  Stroke {
    direction,
    mover: :hand,
    first,
    last: first + 10,
    start,
    end,
    origin: 0,
    reach: 0,
    last_gain: end,
    cuts,
    heard: 9000,
  }
}

const push = stroke(:forward, true, 0)
const pull = stroke(:back, true, 0)
const silent_pull = Stroke { ..stroke(:back, false, 0), heard: 0 }

// Says how the fader stands as each stroke starts, and how often it's cut in that stroke.
fn with_fader(out: Str, out_cuts: Int, back: Str, back_cuts: Int) -> Str {
  found =
    name_of(stroke(:forward, out == "open", out_cuts), stroke(:back, back == "open", back_cuts))
  found?.name else "no name"
}

test with_fader {
  "open", 0, "open", 0     => "baby"
  "open", 1, "closed", 0   => "chirp"
  "open", 1, "open", 0     => "flare"
  "open", 1, "open", 1     => "orbit"
  "open", 2, "open", 2     => "double_orbit"
  "open", 3, "open", 0     => "crab"
  "open", 5, "open", 0     => "crab"
  "closed", 2, "closed", 4 => "transformer"
  "closed", 0, "closed", 0 => "no name"
  "closed", 0, "open", 0   => "no name"
  "closed", 1, "closed", 2 => "no name"
  "closed", 2, "closed", 1 => "no name"
  "open", 0, "open", 1     => "no name"
  "open", 1, "open", 2     => "no name"
  "open", 1, "closed", 1   => "no name"
  "open", 2, "open", 0     => "no name"
  "open", 2, "open", 1     => "no name"
  "open", 2, "closed", 2   => "no name"
  "open", 3, "open", 3     => "no name"
}

test "stops make a tear or a clover" {
  (torn_push, torn_pull) = (Stroke { ..push, stops: 1 }, Stroke { ..pull, stops: 2 })
  expect name_of(push, torn_pull) == Scratch.tear
  expect name_of(torn_push, torn_pull) == Scratch.clover
  expect name_of(torn_push, pull) is none
}

fn lasting(slow: Stroke, ms: Int) -> Stroke {
  Stroke { ..slow, last_gain: Reading { time: slow.start.time + ms } }
}

test "a baby is a scribble if both strokes take at most 100 ms" {
  expect name_of(lasting(push, 100), lasting(pull, 100)) == Scratch.scribble
  expect name_of(lasting(push, 101), lasting(pull, 100)) == Scratch.baby
  expect name_of(lasting(push, 100), lasting(pull, 101)) == Scratch.baby
}

test "a stab comes back in silence" {
  expect name_of(stroke(:forward, false, 1), silent_pull) == Scratch.stab
  expect name_of(stroke(:forward, true, 1), silent_pull) == Scratch.stab
  expect name_of(Stroke { ..stroke(:forward, false, 1), heard: 0 }, silent_pull) is none
}

test "a drop is the motor's stroke, pulled back in silence within 600 ms" {
  run = Stroke { ..push, mover: :deck }
  expect name_of(run, silent_pull) == Scratch.drop
  expect name_of(run, pull) is none
  expect name_of(Stroke { ..run, end: Reading { time: -300 } }, silent_pull) == Scratch.drop
  expect name_of(Stroke { ..run, end: Reading { time: -301 } }, silent_pull) is none
}

test "the strokes have to come in order, with nothing between them" {
  expect name_of(pull, push) is none
  expect name_of(push, push) is none
  expect name_of(push, Stroke { ..pull, first: 11 }) is none
  expect name_of(push, Stroke { ..pull, mover: :deck }) is none
}

// What can be told of a stroke, in a world that's small enough to try all of.
data Shape { is_open: Bool, cuts: Int, stops: Int, is_heard: Bool, is_quick: Bool, is_late: Bool }

fn every_shape() -> List<Shape> {
  List.filled_by(8 * 3 * 5 * 2, n => Shape {
    is_open: n % 2 == 0,
    is_heard: n / 2 % 2 == 0,
    is_quick: n / 4 % 2 == 0,
    stops: n / 8 % 3,
    cuts: n / 24 % 5,
    is_late: n >= 120,
  })
}

fn shaped(direction: Direction, shape: Shape) -> Stroke {
  plain =
    lasting(stroke(direction, shape.is_open, shape.cuts), if shape.is_quick { 100 } else { 101 })
  Stroke {
    ..plain,
    stops: shape.stops,
    heard: if shape.is_heard { 361 } else { 360 },
    was_open_before_wait: shape.is_late,
    end: Reading { ..plain.end, is_open: false },
  }
}

fn is_in_bursts(shape: Shape) -> Bool {
  not shape.is_open and (shape.cuts >= 2 or (shape.cuts == 1 and shape.is_late))
}

// The book again, as a turntablist would go through it. It's kept apart from the tables on purpose.
fn plain_name(out: Shape, back: Shape, is_run: Bool) -> Scratch? {
  is_rewound = out.is_heard and not back.is_open and back.cuts == 0 and not back.is_heard
  if is_run {
    return if is_rewound { Scratch.drop } else { none }
  }

  is_closed_once = (out.cuts, out.is_late) is (1, false) | (0, true)
  if is_rewound and is_closed_once { return Scratch.stab }
  if out.is_open and is_closed_once and not back.is_open and back.cuts == 0 and back.is_heard {
    return Scratch.chirp
  }

  if is_in_bursts(out) and is_in_bursts(back) { return Scratch.transformer }
  match (out.is_open, out.cuts, back.is_open, back.cuts) {
    (true, 0, true, 0) if back.stops > 0 => if out.stops > 0 {
      Scratch.clover
    } else {
      Scratch.tear
    }
    (true, 0, true, 0) if out.stops == 0 => if out.is_quick and back.is_quick {
      Scratch.scribble
    } else {
      Scratch.baby
    }
    (true, 1, true, 0) => Scratch.flare
    (true, 1, true, 1) => Scratch.orbit
    (true, 2, true, 2) => Scratch.double_orbit
    (true, 3..=4, true, 0) => Scratch.crab
    else => none
  }
}

test "every pair of small strokes gets the name that a plain reading of the book gives" {
  mover = each(Mover.hand, Mover.deck)
  shapes = every_shape()
  for out in shapes {
    for back in shapes {
      found = name_of(Stroke { ..shaped(:forward, out), mover }, shaped(:back, back))
      expect (out, back, found) == (out, back, plain_name(out, back, mover == :deck))
    }
  }
}
