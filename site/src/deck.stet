// The whole instrument. Every input comes in here, and becomes one reading, so what's heard, drawn
// and named all comes from the same readings.
import ./groove { Angle }
import ./measures
import ./platter { Platter }
import ./scratches { Scratch }
import ./strokes { Mover, Reading, Splitter, Stroke }

pub type Input =
  | wait
  | grab(Angle)
  | drag(Angle)
  | let_go
  | fader(is_open: Bool)
  | motor(is_on: Bool)
  | cue(Angle)

// A stroke forward and the pull that followed it, with their name if they have one.
pub type Attempt {
  pub readonly out: Stroke,
  pub readonly back: Stroke,
  pub readonly scratch: Scratch?,
}
  claim @scratch == scratches.name_of(@out, @back)

// Catching a running record and pulling it back is how most sessions start, and isn't a mistake.
pub fn Attempt.is_only_a_catch(self) -> Bool { @scratch is none and @out.mover == :deck }

// The time that a drill goes by. A catch isn't a try, and one whose first stroke is silent has
// none.
pub fn Attempt.try_time(self) -> Int? {
  if @is_only_a_catch() { none } else { @out.heard_at }
}

// What came of an input.
pub data Outcome { reading: Reading, finished: Stroke?, attempt: Attempt? }

pub type Deck {
  pub readonly platter: Platter = Platter(),
  pub readonly splitter: Splitter = Splitter(),
  // The last stroke to finish, while it can still be pulled back.
  previous: Stroke? = none,
  // The input that made each reading. Only the proofs have this.
  inputs: ProofOnly<List<Input>> = proof_only([Input.wait]),
}
  claim @splitter.latest.position == @platter.position
  claim measures.is_in_time_order(@splitter.history)
  claim @inputs.size == @splitter.history.size
  claim if @inputs.last() is some(:cue(_)) { @platter.target() is not none }
  claim if @splitter.current is some(stroke) { has_no_cue(@inputs, stroke.first, stroke.last) }
  claim if @previous is some(stroke) { strokes.is_true_to(stroke, @splitter.history) }
  claim if @previous is some(stroke) { was_caught(stroke, @splitter.history) }
  claim if @previous is some(stroke) { has_no_spin_since(stroke, @splitter.history) }
  claim if @previous is some(stroke) { has_no_cue(@inputs, stroke.first, @inputs.size - 1) }

// A hand was on the record as the stroke ended.
spec fn was_caught(stroke: Stroke, history: [Reading]) -> Bool {
  history.get(stroke.last + 1)?.mover == Mover.hand
}

// Nobody asked for a cue at reading `from`, or after it and before reading `to`.
spec fn has_no_cue(inputs: [Input], from: Int, to: Int) -> Bool {
  every i in from..to { inputs.get(i) is not some(:cue(_)) }
}

// No cue has been spinning the record at any reading after the stroke.
spec fn has_no_spin_since(stroke: Stroke, history: [Reading]) -> Bool {
  every i in stroke.last + 1..history.size { history[i].mover != :cue }
}

pub fn Deck.new() -> Deck { Deck {} }

pub fn Deck.time(self) -> Int { @splitter.latest.time }
pub fn Deck.is_open(self) -> Bool { @splitter.latest.is_open }

// The time of a stroke that has been heard, and could still turn out to begin a try.
pub fn Deck.try_under_way(self) -> Int? {
  match @splitter.current {
    some(stroke) if stroke.direction == :forward => stroke.heard_at
    some(pull) => attempt_of(@previous, pull)?.try_time()
    none => {
      out = try @previous
      if scratches.can_wait_for_pull(out, @time()) { out.heard_at } else { none }
    }
  }
}

// The latest input was a grab, a release or a cue, so the next reading will have a new mover.
spec fn is_changing_hands(deck: Deck) -> Bool {
  mover_for(deck.platter.drive) != deck.splitter.latest.mover
}

// Lets time pass until `time`, and then takes the input. One that arrives late counts as now.
// Each "Rule" here is one of README.md's, and the claims below it are the deck's part in it.
pub fn Deck.take_input(edit self, time: Int, input: Input) -> Outcome {
  spec was_held = old @platter.is_held()
  spec was_cued = old @platter.target() is not none
  spec is_takeover = was_held and not was_cued and input is :grab(_)
  spec dragged = match (old @platter.hand(), input) {
    (some(from), :drag(to)) => groove.shortest_way(from, to)
    else => 0
  }

  // Every rule goes by the readings, and each input makes one. The fader moves only when told to.
  claim @inputs == old @inputs + [input]
  claim @splitter.history == old @splitter.history + [result.reading]
  claim result.reading.time == max(time, old @time())
  claim result.reading.position == @platter.position
  claim result.reading.is_open == if input is :fader(is_open) { is_open } else { old @is_open() }

  // Rule: Only your hand's own movement, or a cue, turns a record that you're holding.
  claim @platter.is_held() == (input is :grab(_) or (was_held and input != :let_go))
  claim if old @platter.drive is :held(_) { @platter.position == old @platter.position + dragged }
  claim @platter.hand() == match input {
    :grab(hand) => some(hand)
    :drag(hand) if was_held => some(hand)
    :let_go => none
    else => old @platter.hand()
  }

  // Rule: Letting go allows the motor to pull the record back up.
  claim @platter.is_motor_on
    == if input is :motor(is_on) { is_on } else { old @platter.is_motor_on }
  claim if old @platter.drive is :held(_) and input == :let_go { @platter.drive == :free }
  claim if old @platter.drive == :free and old @platter.is_motor_on and input is :wait | :fader(_) {
    @platter.drive == :free
      and platter.is_pulled_up(old @platter.speed, @platter.speed, @time() - old @time())
  }

  // Rule: A cue that finishes lands exactly on the start of its sound.
  // It's always taken, and heads for its angle until it lands, unless it's grabbed or replaced.
  claim if input is :cue(angle) {
    @platter.target() is some(target) and groove.angle_of(target) == angle
  } else {
    @platter.target() is none or @platter.target() == old @platter.target()
  }

  // Only the motor or this input's drag can have moved it since it landed.
  claim if old @platter.target() is some(target)
      and @platter.target() is none
      and input is not :grab(_) {
    if was_held {
      @platter.position == target + dragged
    } else if old @platter.is_motor_on {
      any ran in 0..@time() - old @time() { platter.has_run_from(@platter, target, ran) }
    } else {
      @platter.position == target
    }
  }

  // Rule: A stroke ends at a turn, a rest, a grab, a release or a cue, and at no other time.
  // The last three change the next reading's mover, so the stroke comes out one input later.
  claim (result.reading.mover == :cue) == was_cued
  claim if not is_takeover {
    (result.reading.mover == :hand) == (was_held and not was_cued)
  }

  claim if @splitter.current is not none {
    is_changing_hands(self) == (input is :grab(_) | :cue(_) or (was_held and input == :let_go))
  }

  claim if old @splitter.current is some(stroke) {
    (result.finished is not none)
      == (is_changing_hands(old self)
        or is_takeover
        or strokes.rests_or_turns(stroke, old @splitter.history, @platter.position))
  }

  claim if result.finished is not none { result.finished == old @splitter.current }

  // Rule: A stroke's cut count is exactly the closures within it.
  // Rule: A stroke's stops, its speed and whether it was heard are what its readings show.
  claim if result.finished is some(stroke) { strokes.is_true_to(stroke, @splitter.history) }

  // Rule: A scratch is named only when its strokes and cuts fit.
  // An attempt is the last two strokes to finish, whenever they're a pair and the first was caught.
  claim @previous == match result.reading.mover {
    :hand => if result.finished is none { old @previous } else { result.finished }
    :deck => if result.finished is none { old @previous } else { none }
    :cue => none
  }

  claim if old @previous is some(out) and result.finished is some(back) {
    (result.attempt is not none) == scratches.are_a_pair(out, back)
  }

  claim if result.attempt is some(attempt) {
    old @previous == attempt.out
      and result.finished == attempt.back
      and strokes.is_true_to(attempt.out, @splitter.history)
      and was_caught(attempt.out, old @splitter.history)
      and attempt.out.last <= attempt.back.first
      and attempt.back.last == (old @splitter.history).size - 1
  }

  // Rule: No cue comes between the start of a scratch and the end of its pull.
  // Both halves are needed. `has_no_cue` goes by the inputs, so it can't see the spin of a cue
  // that was asked for earlier. `has_no_spin_since` goes by the readings, so it can't see a cue
  // that left no spin in them, as one with no distance to go might.
  claim if result.attempt is some(attempt) {
    has_no_cue(@inputs, attempt.out.first, attempt.back.last)
      and has_no_spin_since(attempt.out, old @splitter.history)
  }

  // No step of a spin is in a stroke, so no closure in one is a cut.
  claim if was_cued { @splitter.current is none }

  // Rule: Until the drill ends, a mark isn't Missed while a try could take it.
  // A try is under way from its time until it's handed over, so none ever comes unforeseen.
  claim if result.attempt?.try_time() is some(heard_at) { old @try_under_way() == heard_at }
  claim if @try_under_way() is some(heard_at) {
    heard_at == @time() or old @try_under_way() == heard_at
  }

  now = max(time, @time())
  is_open = if input is :fader(opens) { opens } else { @is_open() }

  // When one hand takes the record from another, it's in neither for a step, which ends the stroke.
  mover = if input is :grab(_) and @platter.drive is :held(_) and @splitter.latest.mover == :hand {
    Mover.deck
  } else {
    mover_for(@platter.drive)
  }

  @platter.advance(now - @time())

  // Time alone changes the mover only when a cue lands, and a cue has no stroke to end.
  prove mover_for(@platter.drive) == mover_for(old @platter.drive) or mover == :cue

  apply(edit @platter, input)

  reading = Reading { time: now, position: @platter.position, is_open, mover }
  finished = @splitter.feed(reading)
  attempt = attempt_of(@previous, finished)
  if finished is not none or mover == :cue {
    @previous = if mover == :hand { finished } else { none }
  }

  @inputs = proof_only(@inputs + [input])
  Outcome { reading, finished, attempt }
}

table mover_for(drive: platter.Drive) -> Mover {
  :free                               => :deck
  :held(_)                            => :hand
  :cueing(_) or :cueing_in_hand(_, _) => :cue
}

fn apply(edit record: Platter, input: Input) {
  match input {
    :grab(hand) => record.grab(hand)
    :drag(hand) => record.drag(hand)
    :let_go => record.let_go()
    :motor(is_on) => record.switch_motor(is_on)
    :cue(angle) => record.cue(angle)
    :wait | :fader(_) => {}
  }
}

fn attempt_of(previous: Stroke?, finished: read Stroke?) -> Attempt? {
  (out, back) = (try previous, try finished)
  if not scratches.are_a_pair(out, back) { return none }
  Attempt { out, back, scratch: scratches.name_of(out, back) }
}
