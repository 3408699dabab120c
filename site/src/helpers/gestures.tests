// Any playing at all, for tests whose input is generated.
import ../groove { Angle, degree }
import ../routines { Move }
import ./moves { at, to }

pub type Gesture =
  | move(degrees: i8)
  | flip
  | rest
  | let_go
  | grab
  | throw_and_catch(ms: u8)
  | motor
  | cue(Angle)

// Each gesture comes so many milliseconds after the one before it.
pub fn moves_of(gestures: [(Gesture, u8)]) -> List<Move> {
  var made = List<Move>(), time = 0, hand = 0, is_open = true, is_on = false
  for (gesture, ms) in gestures {
    time += ms
    if gesture is :move(degrees) { hand += degrees }
    is_open = is_open != (gesture == :flip)
    is_on = is_on != (gesture == :motor)
    if gesture is :throw_and_catch(run_ms) {
      made += at(time, :let_go)
      time += run_ms
    }

    made += at(time, match gesture {
      :move(_) => to(hand)
      :flip => :fader(is_open)
      :rest => :wait
      :let_go => :let_go
      :grab | :throw_and_catch(_) => :grab(groove.angle_of(hand * degree))
      :motor => :motor(is_on)
      :cue(angle) => :cue(angle)
    })
  }

  made
}
