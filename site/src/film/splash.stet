// The water that a falling prop throws up. Gravity can be faked by slowing a film, but drops stay a
// few millimeters wide whatever the size of the set, so a model makes a few that look enormous.
import math { pi }
import random { Rng }
import ./point { Point, point }
import ./scene { vary }
import ./stunts { Fall }

// In real meters, on the set.
const smallest_drop = 0.002
const largest_drop = 0.0055
const drops_per_meter = 900.0

pub data Drop { radius: F64, from: Point, velocity: Point }

pub fn Drop.center_at(self, time: F64) -> Point {
  @from + point(@velocity.x * time, stunts.height_after(@velocity.y, time))
}

// `scale` is how many times smaller than life the set is.
pub fn drops(fall: Fall, scale: Int, edit rng: Rng) -> List<Drop> {
  List.filled_by(drop_count(fall, scale), _ => throw_drop(fall, scale, edit rng))
}

fn drop_count(fall: Fall, scale: Int) -> Size {
  real_radius = fall.radius / F64(scale)
  (real_radius * drops_per_meter).to_int_clamped(18, 320)
}

fn drop_radius(scale: Int, edit rng: Rng) -> F64 {
  vary(edit rng, smallest_drop, largest_drop) * F64(scale)
}

// The drops near the middle go highest, which makes a plume.
fn throw_drop(fall: Fall, scale: Int, edit rng: Rng) -> Drop {
  side = vary(edit rng, -1.0, 1.0)
  speed = fall.landing_speed() * vary(edit rng, 0.25, 0.8)
  Drop {
    radius: drop_radius(scale, edit rng),
    from: point(fall.to.x + side * fall.radius, fall.surface()),
    velocity: point(0.22 * side, 1.0 - 0.5 * side.abs()) * speed,
  }
}

// A fleck of foam drifts from the splash toward `to`, and bursts at the end of its life.
pub data Fleck { radius: F64, from: Point, to: Point, life: F64 }

pub fn Fleck.center_at(self, time: F64) -> Point { @to + (@from - @to) * (-2.5 * time).exp() }

// The foam spreads in a ring, of which the camera sees the near half almost edge on.
pub fn foam(fall: Fall, scale: Int, edit rng: Rng) -> List<Fleck> {
  from = point(fall.to.x, fall.surface())
  List.filled_by(drop_count(fall, scale) / 2, _ => {
    (angle, reach) = (vary(edit rng, 0.0, pi), fall.radius * vary(edit rng, 3.0, 5.5))
    to = from + point(angle.cos(), -0.16 * angle.sin()) * reach
    Fleck { radius: drop_radius(scale, edit rng), from, to, life: vary(edit rng, 0.7, 2.0) }
  })
}
