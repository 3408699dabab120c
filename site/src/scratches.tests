import ./strokes { Direction, Reading }

// A stroke of 300 ms that's heard. A push takes readings 0 to 10, and a pull 10 to 20.
fn stroke(direction: Direction, is_open: Bool, cuts: Int) -> Stroke {
  first = if direction == :forward { 0 } else { 10 }
  start = Reading { time: first * 30, is_open, mover: :hand }
  end = Reading { ..start, time: start.time + 300 }
  Stroke {
    direction,
    mover: :hand,
    first,
    last: first + 10,
    start,
    end,
    origin: 0,
    reach: 0,
    headway: end,
    cuts,
    heard: 9000,
  }
}

const push = stroke(:forward, true, 0)
const pull = stroke(:back, true, 0)
const silent_pull = Stroke { ..stroke(:back, false, 0), heard: 0 }

// Says how the fader stands as each stroke starts, and how often it's cut in that stroke.
fn with_fader(out: Str, out_cuts: Int, back: Str, back_cuts: Int) -> Str {
  found =
    name_of(stroke(:forward, out == "open", out_cuts), stroke(:back, back == "open", back_cuts))
  found?.name else "no name"
}

test with_fader {
  "open", 0, "open", 0     => "baby"
  "open", 1, "closed", 0   => "chirp"
  "open", 1, "open", 0     => "flare"
  "open", 1, "open", 1     => "orbit"
  "open", 2, "open", 2     => "double_orbit"
  "open", 3, "open", 0     => "crab"
  "open", 5, "open", 0     => "crab"
  "closed", 2, "closed", 4 => "transformer"
  "closed", 0, "closed", 0 => "no name"
  "closed", 0, "open", 0   => "no name"
  "closed", 1, "closed", 2 => "no name"
  "closed", 2, "closed", 1 => "no name"
  "open", 0, "open", 1     => "no name"
  "open", 1, "open", 2     => "no name"
  "open", 1, "closed", 1   => "no name"
  "open", 2, "open", 0     => "no name"
  "open", 2, "open", 1     => "no name"
  "open", 2, "closed", 2   => "no name"
  "open", 3, "open", 3     => "no name"
}

test "pauses make a tear or a clover" {
  (torn_push, torn_pull) = (Stroke { ..push, pauses: 1 }, Stroke { ..pull, pauses: 2 })
  expect name_of(push, torn_pull) == Scratch.tear
  expect name_of(torn_push, torn_pull) == Scratch.clover
  expect name_of(torn_push, pull) is none
}

fn lasting(slow: Stroke, ms: Int) -> Stroke {
  Stroke { ..slow, headway: Reading { time: slow.start.time + ms } }
}

test "a baby is a scribble if both strokes take at most 100 ms" {
  expect name_of(lasting(push, 100), lasting(pull, 100)) == Scratch.scribble
  expect name_of(lasting(push, 101), lasting(pull, 100)) == Scratch.baby
  expect name_of(lasting(push, 100), lasting(pull, 101)) == Scratch.baby
}

test "a stab comes back in silence" {
  expect name_of(stroke(:forward, false, 1), silent_pull) == Scratch.stab
  expect name_of(stroke(:forward, true, 1), silent_pull) == Scratch.stab
  expect name_of(Stroke { ..stroke(:forward, false, 1), heard: 0 }, silent_pull) is none
}

test "a drop is the motor's stroke, pulled back in silence within 600 ms" {
  run = Stroke { ..push, mover: :deck }
  expect name_of(run, silent_pull) == Scratch.drop
  expect name_of(run, pull) is none
  expect name_of(Stroke { ..run, end: Reading { time: -300 } }, silent_pull) == Scratch.drop
  expect name_of(Stroke { ..run, end: Reading { time: -301 } }, silent_pull) is none
}

test "the strokes have to come in order, with nothing between them" {
  expect name_of(pull, push) is none
  expect name_of(push, push) is none
  expect name_of(push, Stroke { ..pull, first: 11 }) is none
  expect name_of(push, Stroke { ..pull, mover: :deck }) is none
}
