// What makes a picture look like an old print: dust, scratches, and an iris that hides the loop.
import math { tau }
import random
import ../film/film
import ../film/scene { vary }
import ./picture
import ./sketch { Sketch }

// In the film's seconds. Nothing falls until the iris is open, or after it starts to close.
const iris_time = 0.35

// The distance from the picture's middle to its corners.
const open_radius = 0.84

const flickers_per_second = 10.0

// The dust goes by the clock on the wall, so that it flickers the same way at any pace.
pub fn add_dust(edit it: Sketch, seconds: F64) {
  var rng = random.new((seconds * flickers_per_second).to_int_clamped())
  for _ in 0..rng.below(4) {
    (x, y) = (picture.half_width * vary(edit rng, -1.0, 1.0), vary(edit rng, -0.5, 0.5))
    it.oval(x, y, vary(edit rng, 0.002, 0.006), vary(edit rng, 0.002, 0.006), 14)
  }

  if rng.chance(0.15) {
    x = picture.half_width * vary(edit rng, -1.0, 1.0)
    it.line([(x, -0.5), (x + 0.003, 0.5)], 0.0006, 85)
  }
}

pub fn add_iris(edit it: Sketch, playhead: F64) {
  claim if 0.5 <= playhead <= 8.5 { identical(it, old it) }

  opening = min(playhead, film.length - playhead) / iris_time
  if opening >= 1.0 { return }

  // The hole is traced against the direction of the outline, which leaves it unfilled.
  outline = [(1.0, 0.0), (1.0, -1.0), (-1.0, -1.0), (-1.0, 1.0), (1.0, 1.0), (1.0, 0.0)]
  hole = List.filled_by(65, step => {
    angle = tau * F64(step) / 64.0
    (opening * open_radius * angle.cos(), opening * open_radius * angle.sin())
  })

  it.polygon(outline + hole, 0)
}
