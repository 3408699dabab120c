// How the record moves, under a hand or by itself. Speeds are in samples a second.
import ./groove { Angle, angle_of, sample_rate, shortest_way }

const full_speed = sample_rate
const top_speed = 6 * full_speed

// How much the speed changes in a millisecond, with the motor on and with it off.
const torque = 300
const friction = 150

// A record that's let go keeps the speed that the hand had over about this many milliseconds.
const throw_ms = 32

// A cue covers a share of what's left in each millisecond, up to a limit, so it lands softly.
const cue_share = 16
const longest_cue_step = 400

pub type Speed = Int where -top_speed <= it <= top_speed

// `hand` is the hand's angle on the deck, and `spot` is the place on the vinyl that it's touching.
pub data Grip { hand: Angle, spot: Angle }

pub type Drive =
  | free
  | held(Grip)
  | cueing(target: Int)
  // The record spins under the hand, whose moves don't turn it until it has landed.
  | cueing_in_hand(target: Int, hand: Angle)

pub type Platter {
  pub readonly position: Int = 0,
  pub readonly speed: Speed = 0,
  pub readonly drive: Drive = :free,
  pub readonly is_motor_on: Bool = false,
}
  // But for a cue, the record never slips under the hand, however long it's scratched.
  claim if @drive is :held(grip) { (@position + grip.spot - grip.hand) % groove.turn == 0 }
  // A cue leaves the record with no speed of its own to carry it past the landing.
  claim if @drive is :cueing(_) { @speed == 0 }

pub fn Platter.new() -> Platter { Platter {} }

pub fn Platter.hand(self) -> Angle? {
  match @drive {
    :held(grip) => grip.hand
    :cueing_in_hand(_, hand) => hand
    :free | :cueing(_) => none
  }
}

pub fn Platter.is_held(self) -> Bool { @hand() is not none }

// Where it's being cued to.
pub fn Platter.target(self) -> Int? {
  if @drive is :cueing(target) | :cueing_in_hand(target, _) { target } else { none }
}

pub fn Platter.grab(edit self, hand: Angle) {
  claim @is_held() and @position == old @position

  @hold(hand)
  @speed = 0
}

fn Platter.hold(edit self, hand: Angle) {
  @drive = :held(Grip { hand, spot: angle_of(hand - @position) })
}

pub fn Platter.drag(edit self, hand: Angle) {
  claim match old @drive {
    :held(grip) => @drive == :held(Grip { hand, spot: grip.spot })
      and @position == old @position + shortest_way(grip.hand, hand)
    :cueing_in_hand(target, _) =>
      @drive == :cueing_in_hand(target, hand) and @position == old @position
    :free | :cueing(_) => identical(self, old self)
  }

  from = @hand() else return
  moved = shortest_way(from, hand)
  @speed = (@speed + moved * 1000 / throw_ms).clamp(-top_speed, top_speed)
  if @drive is :held(grip) {
    @position += moved
    @drive = :held(Grip { hand, spot: grip.spot })
  } else if @drive is :cueing_in_hand(target, _) {
    @drive = :cueing_in_hand(target, hand)
  }
}

pub fn Platter.let_go(edit self) {
  claim not @is_held() and @position == old @position and @target() == old @target()

  match @drive {
    :held(_) => @drive = :free
    :cueing_in_hand(target, _) => @cue_alone(target)
    :free | :cueing(_) => {}
  }
}

pub fn Platter.switch_motor(edit self, is_on: Bool) { @is_motor_on = is_on }

// Spins the record round to an angle. A hand that's holding it stays on it.
pub fn Platter.cue(edit self, angle: Angle) {
  claim @position == old @position and @hand() == old @hand()
  claim @target() is some(landing) and angle_of(landing) == angle

  target = @position + shortest_way(angle_of(@position), angle)
  if @hand() is some(hand) { @drive = :cueing_in_hand(target, hand) } else { @cue_alone(target) }
}

fn Platter.cue_alone(edit self, target: Int) {
  @drive = :cueing(target)
  @speed = 0
}

// The speed is on course to be full within 1.2 seconds, even from the fastest backspin, which is
// 1200 × 280 away. This adds up over any number of short steps.
pub spec fn is_pulled_up(before: Int, after: Int, ms: Int) -> Bool {
  (after - full_speed).abs() <= max(0, (before - full_speed).abs() - 280 * ms)
}

// How far the motor takes a record from rest in this time. It's at full speed after 160 ms.
spec fn distance_from_rest(ms: Int) -> Int {
  if ms <= 0 { 0 } else { distance_from_rest(ms - 1) + min(ms, 160) * 3 / 10 }
}

// The record is just as if it had stood at `start`, and the motor had then run it for this long.
pub spec fn has_run_from(record: Platter, start: Int, ms: Int) -> Bool {
  record.position == start + distance_from_rest(ms) and record.speed == min(ms, 160) * 300
}

// Time passes a millisecond at a time, so the motion doesn't depend on the screen's frame rate.
pub fn Platter.advance(edit self, ms: Size) {
  claim if old @drive is :held(_) { @position == old @position and @drive == old @drive }
  claim @drive == old @drive or (old @target() is not none and @target() is none)
  claim @hand() == old @hand()

  // A cue gets nearer in every millisecond, and is exactly on its target after the one in which it
  // ends. In later ones the motor takes it on from there, unless it's held.
  claim if old @target() is some(target) {
    if @target() is not none {
      (target - @position).abs() <= (target - old @position).abs() - ms
    } else if @is_held() or not @is_motor_on {
      @position == target
    } else {
      any ran in 0..ms { has_run_from(self, target, ran) }
    }
  }

  // Left alone, the motor has the record at full speed within 1.2 seconds, and then keeps it there.
  spec is_driven = old @drive == :free and old @is_motor_on
  claim if is_driven { is_pulled_up(old @speed, @speed, ms) }
  claim if is_driven and ms >= 1200 { @speed == full_speed }
  claim if is_driven and old @speed == full_speed {
    @speed == full_speed and @position == old @position + ms * groove.samples_per_ms
  }

  spec var since_landing = 0
  for passed in 0..ms {
    // A slow record gains speed in every millisecond, until it has full speed.
    invariant if is_driven { @speed >= min(full_speed, old @speed + passed * torque) }

    // A record that was thrown too fast is slowed down in the same way.
    invariant if is_driven { @speed <= max(full_speed, old @speed - passed * torque) }

    // A cue is still on its way, or else it has landed and at most the motor has run since.
    invariant if old @target() is some(target) {
      if @target() is not none {
        (target - @position).abs() <= (target - old @position).abs() - passed and since_landing == 0
      } else if @is_held() or not @is_motor_on {
        @position == target and (@is_held() or @speed == 0)
      } else {
        0 <= since_landing < passed and has_run_from(self, target, since_landing)
      }
    }

    spec since_landing += Int(@target() is none)
    if @is_held() { @speed = @speed * (throw_ms - 1) / throw_ms }
    match @drive {
      :held(_) => {}
      :free => @spin()
      :cueing(target) | :cueing_in_hand(target, _) => @seek(target)
    }
  }
}

fn Platter.spin(edit self) {
  require @drive == :free

  @speed += if @is_motor_on {
    (full_speed - @speed).clamp(-torque, torque)
  } else {
    (-@speed).clamp(-friction, friction)
  }

  @position += @speed / 1000
}

fn Platter.seek(edit self, target: Int) {
  require @target() == target

  left = target - @position
  if left.abs() < cue_share {
    @position = target
    if @hand() is some(hand) { @hold(hand) } else { @drive = :free }
  } else {
    @position += (left / cue_share).clamp(-longest_cue_step, longest_cue_step)
  }
}
