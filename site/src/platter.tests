import ./groove { degree, turn }

fn spinning() -> Platter {
  var platter = Platter()
  platter.switch_motor(true)
  platter.advance(1000)
  platter
}

test "a hand stops the record, and the motor pulls it back up when the hand lets go" {
  var platter = spinning()
  caught_at = platter.position
  platter.grab(0)
  platter.advance(500)
  expect platter.position == caught_at

  platter.let_go()
  platter.advance(80)
  expect platter.speed == full_speed / 2
  platter.advance(80)
  expect platter.speed == full_speed
}

test "the record follows the hand past twelve o'clock, either way" {
  var platter = Platter()
  platter.grab(350 * degree)
  platter.drag(20 * degree)
  expect platter.position == 30 * degree
  platter.drag(300 * degree)
  expect platter.position == -50 * degree
}

test "a hand that ends where it began leaves the record at the same angle" (path: List<Angle>) {
  var platter = spinning()
  began_at = platter.position
  platter.grab(7)
  for hand in path {
    platter.drag(hand)
    platter.advance(16)
  }

  platter.drag(7)
  expect (platter.position - began_at) % turn == 0
}

test "a record that's thrown backward spins on before the motor wins" {
  var platter = spinning()
  platter.grab(90 * degree)
  for step in 1..=8 {
    platter.advance(10)
    platter.drag((90 - 8 * step) * degree)
  }

  platter.let_go()
  thrown_at = platter.position
  platter.advance(200)
  expect platter.position < thrown_at - 45 * degree
  platter.advance(1000)
  expect platter.speed == full_speed
}

test "with the motor off, the record coasts to a stop" {
  var platter = spinning()
  platter.switch_motor(false)
  platter.advance(100)
  expect 0 < platter.speed < full_speed
  platter.advance(300)
  expect platter.speed == 0
}

test "a cue lands on its exact angle within 300 ms" (angle: Angle) {
  var platter = spinning()
  platter.switch_motor(false)
  platter.cue(angle)
  platter.advance(300)
  expect angle_of(platter.position) == angle and platter.drive == :free
}

test "a cue doesn't take the record from a hand, where it waits even with the motor on" {
  var platter = spinning()
  platter.grab(0)
  platter.cue(5000)
  expect platter.is_held()
  platter.advance(1000)
  expect angle_of(platter.position) == 5000 and platter.is_held()
}

test "a cue in hand spins just as any other does, however the hand moves" (
  angle: Angle,
  path: List<Angle>,
) {
  var alone = spinning(), in_hand = spinning()
  in_hand.grab(0)
  alone.cue(angle)
  in_hand.cue(angle)
  for ms in 0..300 {
    if path.get(ms) is some(hand) { in_hand.drag(hand) }
    alone.advance(1)
    in_hand.advance(1)
    expect in_hand.position == alone.position and in_hand.target() == alone.target()
    if alone.target() is none { break }
  }

  expect angle_of(in_hand.position) == angle and in_hand.drive is :held(_)
}

test "a hand that lets go during the spin doesn't throw the record off its cue" {
  var platter = Platter()
  platter.grab(0)
  platter.cue(60 * degree)
  platter.advance(50)
  platter.drag(90 * degree)
  platter.let_go()
  platter.advance(1000)
  expect platter.position == 60 * degree and platter.drive == :free
}
