// The two things that gravity does in a film, worked out at life size and natural speed. Times are
// in seconds, and angles are in radians, counterclockwise.
import math { pi }
import ../rules/gravity
import ../rules/reels { Speed }
import ./point { Point, point }

// `bounce` is the share of its speed that a prop keeps when it hits the ground.
pub table Prop | bounce: F64 | is_round: Bool {
  crate        | 0.3         | false
  ball         | 0.78        | true
  barrel       | 0.3         | true
  boulder      | 0.2         | true
  apple        | 0.3         | true
  brick        | 0.25        | false
  sign         | 0.0         | false
  lamp         | 0.0         | false
  daredevil    | 0.0         | false
  anchor       | 0.0         | false
}

pub data Pose { center: Point, turn: F64 = 0.0 }

pub type Stunt = fall(Fall) | swing(Swing)

// A prop sets off along a ledge, leaves it at `from`, and comes down at `to`. Both points are the
// prop's center. `start` is when it leaves, in the film's seconds, so that cue comes at the same
// moment whatever the film's speed.
pub data Fall {
  prop: Prop,
  radius: F64,
  from: Point,
  to: Point,
  start: F64,
  is_into_water: Bool = false,
}

// A prop sets off from rest this long before it leaves its ledge, and gathers speed evenly. Even in
// the slowest film, that takes under half a second. So it waits just short of `from`, and its ledge
// has to reach that far.
pub const run_up_time = 0.16

// Below this speed, a prop stays on the ground.
const weakest_bounce = 0.25

// How long it takes a prop on the ground to lose most of its speed.
const rolling_time = 2.5
const sliding_time = 0.25

// How much of its speed a prop keeps as it goes under water.
const sinking_share = 0.4

pub fn fall_time(height: F64) -> F64 { (2.0 * height / gravity.earth).sqrt() }

pub fn Fall.duration(self) -> F64 { fall_time(@from.y - @to.y) }

// In the film's seconds.
pub fn Fall.landing_time(self, speed: Speed) -> F64 { @start + @duration() / speed }

pub fn Fall.landing_speed(self) -> F64 { gravity.earth * @duration() }

// The height of the ground or the water that the prop lands on.
pub fn Fall.surface(self) -> F64 { @to.y - @radius }

// The same fall, made by another prop that follows this one along the ledge.
pub fn Fall.later(self, seconds: F64) -> Fall { Fall { ..self, start: @start + seconds } }

// `time` counts from when the prop leaves its ledge, and is negative before that. One that's still
// in line is `behind` meters farther from the brink.
pub fn Fall.pose_at(self, time: F64, behind: F64 = 0.0) -> Pose {
  center = point(@x_at(time) - behind.copysign(@to.x - @from.x), @y_at(time))
  Pose { center, turn: if @prop.is_round { -center.x / @radius } else { @tumble_at(time) } }
}

fn Fall.x_at(self, time: F64) -> F64 {
  drift = (@to.x - @from.x) / @duration()
  if time < 0.0 {
    early = min(-time, run_up_time)
    return @from.x - drift * early * (1.0 - early / (2.0 * run_up_time))
  }

  since_landing = time - @duration()
  if since_landing <= 0.0 { return @to.x + drift * since_landing }

  stopping_time = if @prop.is_round and not @is_into_water { rolling_time } else { sliding_time }
  @to.x + drift * stopping_time * (1.0 - (-since_landing / stopping_time).exp())
}

fn Fall.y_at(self, time: F64) -> F64 {
  if time <= 0.0 { return @from.y }
  since_landing = time - @duration()
  if since_landing <= 0.0 { return @from.y + height_after(0.0, time) }
  if @is_into_water {
    return @to.y - sinking_share * @landing_speed() * since_landing
  }

  @to.y + @bounce_height(since_landing)
}

fn Fall.bounce_height(self, since_landing: F64) -> F64 {
  var speed = @landing_speed() * @prop.bounce, time = since_landing
  while speed > weakest_bounce {
    flight_time = 2.0 * speed / gravity.earth
    if time < flight_time { return height_after(speed, time) }
    time -= flight_time
    speed *= @prop.bounce
  }

  0.0
}

// A square prop that tips off a ledge makes a half turn, so that it lands flat. Then it rocks as it
// bounces.
fn Fall.tumble_at(self, time: F64) -> F64 {
  direction = (@from.x - @to.x).sign()
  progress = (time / @duration()).clamp(0.0, 1.0)
  if progress < 1.0 or @is_into_water { return direction * pi * progress }
  direction * pi + 0.3 * ((@y_at(time) - @to.y) / @radius).tanh()
}

// How far something has risen since it was thrown upward at `speed`.
pub fn height_after(speed: F64, time: F64) -> F64 {
  speed * time - gravity.earth * time * time / 2.0
}

// A prop hangs with its center `length` from the pivot, and is let go `reach` to one side.
pub data Swing { prop: Prop, radius: F64, pivot: Point, length: F64, reach: F64 }

const steps_per_pose = 8

// The pendulum's angular acceleration when it's held out level. A prop turns as it swings, which
// slows it a little, and each is taken to be a square plate.
fn Swing.pull(self) -> F64 {
  gravity.earth / (@length + 2.0 * @radius * @radius / (3.0 * @length))
}

fn Swing.widest_angle(self) -> F64 { (@reach / @length).asin() }

// The time to go there and back, to within a part in a thousand.
pub fn Swing.period(self) -> F64 {
  square = @widest_angle() * @widest_angle()
  2.0 * pi / @pull().sqrt() * (1.0 + square / 16.0 + 11.0 * square * square / 3072.0)
}

// A wide swing has no simple formula, so this follows the pendulum in small leapfrog steps.
pub fn Swing.poses(self, count: Size, interval: F64) -> List<Pose> {
  pull = @pull()
  step = interval / F64(steps_per_pose)
  var angle = @widest_angle(), spin = 0.0
  var poses = List<Pose>()
  for _ in 0..count {
    poses.push(Pose { center: @pivot + point(angle.sin(), -angle.cos()) * @length, turn: angle })
    for _ in 0..steps_per_pose {
      angle += spin * step / 2.0
      spin -= pull * angle.sin() * step
      angle += spin * step / 2.0
    }
  }

  poses
}
