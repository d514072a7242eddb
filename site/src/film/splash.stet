// The water that a falling prop throws up. Gravity can be faked by slowing a film, but drops stay a
// few millimeters wide whatever the size of the set, so a model makes a few that look enormous.
import random { Rng }
import ./point { Point, point }
import ./scene { vary }
import ./stunts { Fall }

// In real meters, on the set.
const smallest_drop = 0.002
const largest_drop = 0.0055
const drops_per_meter = 900.0

pub data Drop { radius: F64, from: Point, velocity: Point }

pub fn Drop.center_at(self, time: F64) -> Point {
  @from + point(@velocity.x * time, stunts.height_after(@velocity.y, time))
}

// `scale` is how many times smaller than life the set is.
pub fn drops(fall: Fall, scale: Int, edit rng: Rng) -> List<Drop> {
  real_radius = fall.radius / F64(scale)
  count = (real_radius * drops_per_meter).to_int_clamped(18, 320)
  List.filled_by(count, _ => throw_drop(fall, scale, edit rng))
}

// The drops near the middle go highest, which makes a plume.
fn throw_drop(fall: Fall, scale: Int, edit rng: Rng) -> Drop {
  side = vary(edit rng, -1.0, 1.0)
  speed = fall.landing_speed() * vary(edit rng, 0.25, 0.72)
  Drop {
    radius: vary(edit rng, smallest_drop, largest_drop) * F64(scale),
    from: point(fall.to.x + side * fall.radius, fall.surface()),
    velocity: point(0.3 * side, 1.0 - 0.4 * side * side) * speed,
  }
}
