// Apples roll off a shelf into a washtub, under a swinging lamp.
import random { Rng }
import ../art/sketch { Sketch }
import ../film/blocking { Blocking, Shot, Yardstick }
import ../film/point { point }
import ../film/scene { Scene, vary }
import ../film/stunts { Fall, Swing }

const ceiling = 2.55
const shelf_edge = -0.95
const apple_radius = 0.055
const waterline = 0.4

pub fn stage(edit rng: Rng) -> Scene {
  shot = Shot { height: vary(edit rng, 3.0, 3.5) }
  cook = Yardstick { subject: :cook, foot: point(1.35, 0.0), centimeters: 5 * rng.between(36, 39) }
  shelf = vary(edit rng, 1.65, 2.0)
  apple = Fall {
    prop: :apple,
    radius: apple_radius,
    from: point(shelf_edge + 0.03, shelf + apple_radius),
    to: point(-0.65, waterline + apple_radius),
    start: 1.2,
    is_into_water: true,
  }

  lamp = Swing {
    prop: :lamp,
    radius: 0.14,
    pivot: point(0.2, ceiling),
    length: vary(edit rng, 0.6, 0.95),
    reach: vary(edit rng, 0.28, 0.4),
  }

  Scene {
    blocking: Blocking(shot, cook, :fall(apple)),
    extras: [
      :swing(lamp),
      :fall(apple.later(1.9)),
      :fall(apple.later(3.3)),
      :fall(apple.later(5.0)),
    ],
    scenery: paint(shelf, edit rng),
    tint: :rose,
  }
}

fn paint(shelf: F64, edit rng: Rng) -> Sketch {
  var it = Sketch {}
  room(edit it)
  pans(edit it)
  it.box(-2.5, shelf - 0.04, 2.5 + shelf_edge, 0.04, 10)
  it.line(
    [(-1.5, shelf - 0.25), (-1.5, shelf - 0.03), (-1.25, shelf - 0.03), (-1.5, shelf - 0.25)],
    0.02,
    10,
  )
  stove(edit it, edit rng)
  washtub(edit it)
  it
}

fn room(edit it: Sketch) {
  it.wash(point(-2.5, 0.0), point(2.5, ceiling), 56, 70)
  for stripe in -12..12 { it.box(0.2 * F64(stripe), 0.9, 0.03, ceiling - 0.9, 60) }
  it.box(-2.5, 0.0, 5.0, 0.9, 44)
  it.box(-2.5, 0.9, 5.0, 0.05, 28)
  it.box(-2.5, ceiling, 5.0, 0.7, 20)
  for beam in -3..=3 {
    it.box(0.12 + 0.8 * F64(beam), ceiling - 0.06, 0.16, 0.2, 10)
  }

  for row in 0..3 {
    for column in -8..8 {
      tone: sketch.Tone = if (row + column) % 2 == 0 { 72 } else { 24 }
      it.box(0.32 * F64(column), -0.15 * F64(row + 1), 0.32, 0.15, tone)
    }
  }
}

fn stove(edit it: Sketch, edit rng: Rng) {
  it.box(-2.3, 0.1, 1.0, 0.75, 12)
  it.box(-2.35, 0.83, 1.1, 0.05, 5)
  for x in [-2.25, -1.43] { it.box(x, 0.0, 0.08, 0.1, 5) }
  it.box(-1.9, 0.28, 0.45, 0.38, 26)
  for bar in 0..4 { it.box(-1.84 + 0.09 * F64(bar), 0.36, 0.05, 0.2, 90) }
  pot = vary(edit rng, -1.85, -1.65)
  it.box(pot, 0.88, 0.3, 0.22, 22)
  it.oval(pot + 0.15, 1.1, 0.36, 0.05, 8)
}

fn pans(edit it: Sketch) {
  it.line([(-0.05, 1.45), (0.6, 1.45)], 0.025, 24)
  for pan in 0..3 {
    (x, radius) = (0.05 + 0.22 * F64(pan), 0.07 + 0.015 * F64(pan))
    it.line([(x, 1.45), (x, 1.2)], 0.025, 24)
    it.disc(x, 1.25 - radius, radius, 24)
  }
}

fn washtub(edit it: Sketch) {
  it.polygon([(-1.0, 0.0), (-0.3, 0.0), (-0.22, waterline), (-1.08, waterline)], 76)
  for y in [0.09, 0.29] {
    it.line([(-1.0 - 0.2 * y, y), (-0.3 + 0.2 * y, y)], 0.025, 16)
  }

  it.line([(-1.08, waterline - 0.015), (-0.22, waterline - 0.015)], 0.03, 10)
}
