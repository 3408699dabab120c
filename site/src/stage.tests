import ./helpers/moves { to }
import ./pulse

// The push is inputs 1 and 2, and the pull is 3 to 5. Input 6 finds that it's over.
const baby: List<Input> = [:grab(0), to(30), to(60), to(30), to(0), :let_go, :wait]

fn is_ducks_if_it_makes(number: Int) -> Bool? {
  var stage = Stage()
  for index, input in baby {
    played = stage.take_input(if index == number { :duck } else { :player }, index * 50, input)
    if played.outcome.attempt is not none { return played.is_ducks }
  }

  none
}

test is_ducks_if_it_makes {
  0 => false
  1 => true
  2 => true
  3 => true
  5 => true
  6 => false
}

test "the duck makes each move when it's due, and its scratches are its own" {
  var stage = Stage(), are_ducks = List<Bool>()
  stage.give_duck(routines.perform([:baby], 100, pulse.usual_tempo))
  expect stage.play_ducks_move(99) is none and stage.play_ducks_move(100) is not none
  while stage.play_ducks_move(2500) is some(played) {
    if played.outcome.attempt is not none { are_ducks.push(played.is_ducks) }
  }

  expect are_ducks == [true, true, true] and stage.is_duck_done()
}
