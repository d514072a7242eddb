// Steps that the tests of the picture share.
import ./cinema { Cinema }
import ./film/point { Point, point }
import ./rules/playbill { DrillPlan }

// Each of a show's twelve reels, or of a drill's, as it opens, before it has been answered.
pub fn openings(seed: Int, drill: DrillPlan? = none) -> List<Cinema> {
  var now = Cinema(seed, drill: drill), found = List<Cinema>()
  while now.show.stage is not :credits | :drill_end {
    if now.show.stage is :pedaling(_) | :judging(_) { found.push(now) }
    now.run(1.0)
    match now.show.stage {
      :pedaling(_) => now.guess()
      :judging(_) => now.call(:model)
      else => now.go_on()
    }
  }

  expect found.size == (drill?.length() else 12)
  found
}

// The cinema once a reel has played this long at the opening pace.
pub fn played(take opening: Cinema, seconds: F64) -> Cinema {
  opening.run(seconds)
  opening
}

// How long a second of life should last at the opening pace, by the playbill.
pub fn life_second(opening: Cinema) -> F64 {
  match opening.show.stage {
    :pedaling(reel) => (F64(reel.true_pace) / 24.0).exp2()
    :judging(reel) => F64(reel.build.slowdown()) / F64(reel.build.haste())
    else => panic("no reel is waiting for an answer")
  }
}

// How much of the picture's height a meter should take up.
pub fn meter(now: Cinema) -> F64 { 1.0 / now.projector.film.scene.blocking.shot.height }

// Where a place in the scene should be in the picture, whose ground is an eighth of the way up.
pub fn in_picture(now: Cinema, at: Point) -> Point {
  x = if now.projector.film.scene.is_mirrored { -at.x } else { at.x }
  point(x, at.y) * meter(now) - point(0.0, 0.375)
}
