// The whole instrument. Every input comes in here, and becomes one reading, so what's heard, drawn
// and named all comes from the same readings.
import ./groove { Angle }
import ./measures
import ./platter { Platter }
import ./scratches { Scratch }
import ./strokes { Mover, Reading, Splitter, Stroke }

pub type Input =
  | wait
  | grab(Angle)
  | drag(Angle)
  | let_go
  | fader(is_open: Bool)
  | motor(is_on: Bool)
  | cue(Angle)

// A stroke forward and the pull that followed it, with their name if they have one.
pub type Attempt {
  pub readonly out: Stroke,
  pub readonly back: Stroke,
  pub readonly scratch: Scratch?,
}
  claim @scratch == scratches.name_of(@out, @back)

// Catching a running record and pulling it back is how most sessions start, and isn't a mistake.
pub fn Attempt.is_only_a_catch(self) -> Bool { @scratch is none and @out.mover == :deck }

// What came of an input.
pub data Outcome { reading: Reading, finished: Stroke?, attempt: Attempt? }

pub type Deck {
  pub readonly platter: Platter = Platter(),
  pub readonly splitter: Splitter = Splitter(),
  previous: Stroke? = none,
}
  claim @splitter.latest.position == @platter.position
  claim measures.is_in_time_order(@splitter.history)
  claim if @previous is some(stroke) { strokes.is_true_to(stroke, @splitter.history) }

pub fn Deck.new() -> Deck { Deck {} }

pub fn Deck.time(self) -> Int { @splitter.latest.time }
pub fn Deck.is_open(self) -> Bool { @splitter.latest.is_open }

// Lets time pass until `time`, and then takes the input. One that arrives late counts as now.
pub fn Deck.take_input(edit self, time: Int, input: Input) -> Outcome {
  // Every move of the fader reaches the strokes, and nothing else opens or closes it.
  claim @splitter.history == old @splitter.history + [result.reading]
  claim result.reading.is_open == if input is :fader(is_open) { is_open } else { old @is_open() }
  claim result.reading.position == @platter.position and result.reading.time >= old @time()

  claim if result.finished is some(stroke) { strokes.is_true_to(stroke, @splitter.history) }

  // An attempt is made of the last two strokes to finish, whenever those are a pair.
  claim if old @previous is some(out) and result.finished is some(back) {
    (result.attempt is not none) == scratches.are_a_pair(out, back)
  }

  claim @previous == if result.finished is none { old @previous } else { result.finished }
  claim if result.attempt is some(attempt) {
    old @previous == attempt.out
      and result.finished == attempt.back
      and strokes.is_true_to(attempt.out, @splitter.history)
  }

  now = max(time, @time())
  is_open = if input is :fader(opens) { opens } else { @is_open() }

  // When one hand takes the record from another, it's in neither for a step, which ends the stroke.
  mover = if input is :grab(_) and @splitter.latest.mover == :hand {
    Mover.deck
  } else {
    mover_for(@platter.drive)
  }

  @platter.advance(now - @time())
  apply(edit @platter, input)

  reading = Reading { time: now, position: @platter.position, is_open, mover }
  finished = @splitter.feed(reading)
  attempt = attempt_of(@previous, finished)
  if finished is not none { @previous = finished }
  Outcome { reading, finished, attempt }
}

table mover_for(drive: platter.Drive) -> Mover {
  :free      => :deck
  :held(_)   => :hand
  :cueing(_) => :cue
}

fn apply(edit record: Platter, input: Input) {
  match input {
    :grab(hand) => record.grab(hand)
    :drag(hand) => record.drag(hand)
    :let_go => record.let_go()
    :motor(is_on) => record.switch_motor(is_on)
    :cue(angle) => record.cue(angle)
    :wait | :fader(_) => {}
  }
}

fn attempt_of(previous: Stroke?, finished: Stroke?) -> Attempt? {
  (out, back) = (try previous, try finished)
  if not scratches.are_a_pair(out, back) { return none }
  Attempt { out, back, scratch: scratches.name_of(out, back) }
}
