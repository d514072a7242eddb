// Boulders tumble off a cliff below a lighthouse, and into the sea.
import random { Rng }
import ../art/figures
import ../art/scenery
import ../art/sketch { Sketch }
import ../film/blocking { Blocking, Shot, Yardstick }
import ../film/point { point }
import ../film/scene { Scene, vary }
import ../film/stunts { Fall }

const cliff_edge = -1.4
const tower_x = -5.6

pub fn stage(edit rng: Rng) -> Scene {
  shot = Shot { height: vary(edit rng, 13.8, 16.5) }
  docker = Yardstick {
    subject: :docker,
    foot: point(5.8, 0.3),
    centimeters: 5 * rng.between(35, 38),
  }

  cliff = vary(edit rng, 4.8, 5.8)
  radius = vary(edit rng, 0.45, 0.6)
  boulder = Fall {
    prop: :boulder,
    radius,
    from: point(cliff_edge + 0.1, cliff + radius),
    to: point(vary(edit rng, 0.4, 1.0), radius),
    start: 0.9,
    is_into_water: true,
  }

  Scene {
    blocking: Blocking(shot, docker, :fall(boulder)),
    extras: [:fall(boulder.later(2.1)), :fall(boulder.later(4.1))],
    scenery: paint(shot, cliff, edit rng),
    tint: :night,
  }
}

fn paint(shot: Shot, cliff: F64, edit rng: Rng) -> Sketch {
  var it = Sketch {}
  scenery.sky(edit it, shot, 56, 22)
  scenery.night_sky(edit it, shot, edit rng)
  scenery.hills(edit it, shot, 3.6, 38, edit rng)
  it.place(lighthouse(), point(tower_x, cliff))
  headland(edit it, cliff, edit rng)
  scenery.water(edit it, shot, edit rng)
  scenery.rowboat(edit it, 5.8)
  it
}

fn lighthouse() -> Sketch {
  var it = Sketch {}
  it.polygon([(0.0, 5.2), (-6.0, 6.3), (-6.0, 4.1)], 58)
  it.polygon([(-1.5, 0.0), (1.5, 0.0), (1.0, 4.6), (-1.0, 4.6)], 88)
  it.polygon([(-1.22, 2.6), (1.22, 2.6), (1.11, 3.6), (-1.11, 3.6)], 20)
  it.box(-0.7, 4.6, 1.4, 1.1, 100)
  for x in [-0.72, -0.04, 0.64] { it.box(x, 4.6, 0.08, 1.1, 8) }
  it.box(-1.3, 4.5, 2.6, 0.18, 8)
  it.polygon([(-0.95, 5.7), (0.95, 5.7), (0.0, 6.4)], 8)
  it.place(figures.door(), point(0.0, 0.0), scale: 2.0)
  it
}

fn headland(edit it: Sketch, cliff: F64, edit rng: Rng) {
  face = List.filled_by(6, step => {
    (cliff_edge - vary(edit rng, 0.3, 1.2), cliff * (1.0 - F64(step + 1) / 6.0))
  })

  it.polygon([(-11.5, 0.0), (-11.5, cliff), (cliff_edge, cliff)] + face, 12)
  for _ in 0..16 {
    (x, y) = (vary(edit rng, -11.0, -4.4), cliff * vary(edit rng, 0.1, 0.85))
    it.line([(x, y), (x + 0.8, y + 0.15), (x + 1.3, y + 0.05)], 0.07, 24)
  }
}
