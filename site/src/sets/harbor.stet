// Barrels roll off a pier into the harbor, while an anchor swings from a derrick.
import random { Rng }
import ../art/figures
import ../art/scenery
import ../art/sketch { Sketch }
import ../film/blocking { Blocking, Shot, Yardstick }
import ../film/point { point }
import ../film/scene { Scene, vary }
import ../film/stunts { Fall, Swing }

const pier_edge = -1.83
const barrel_radius = 0.42
const derrick_tip = point(2.2, 8.3)

pub fn stage(edit rng: Rng) -> Scene {
  shot = Shot { height: vary(edit rng, 10.2, 12.5) }
  docker = Yardstick {
    subject: :docker,
    foot: point(4.9, 0.3),
    centimeters: 5 * rng.between(34, 38),
  }

  pier = vary(edit rng, 3.6, 4.6)
  barrel = Fall {
    prop: :barrel,
    radius: barrel_radius,
    from: point(pier_edge + 0.08, pier + barrel_radius),
    to: point(vary(edit rng, -0.6, -0.1), barrel_radius),
    start: 0.9,
    is_into_water: true,
  }

  anchor = Swing {
    prop: :anchor,
    radius: 0.55,
    pivot: derrick_tip,
    length: vary(edit rng, 2.2, 3.2),
    reach: vary(edit rng, 0.9, 1.3),
  }

  Scene {
    blocking: Blocking(shot, docker, :fall(barrel)),
    extras: [:swing(anchor), :fall(barrel.later(2.2)), :fall(barrel.later(4.4))],
    scenery: paint(shot, pier, edit rng),
    tint: :sea,
  }
}

fn paint(shot: Shot, pier: F64, edit rng: Rng) -> Sketch {
  var it = Sketch {}
  scenery.sky(edit it, shot, 92, 70)
  scenery.clouds(edit it, shot, 92, edit rng)
  steamer(edit it)
  wharf(edit it, pier)
  scenery.water(edit it, shot, edit rng)
  scenery.rowboat(edit it, 4.9)
  it
}

// Its dark hull lies behind the splashes, so that the spray shows.
fn steamer(edit it: Sketch) {
  it.line([(6.0, 4.0), (6.0, 10.0), (derrick_tip.x, derrick_tip.y)], 0.06, 24)
  it.line([(6.0, 9.9), (6.0, 4.3), (derrick_tip.x, derrick_tip.y)], 0.18, 24)
  it.polygon([(-9.0, 0.0), (6.6, 0.0), (8.0, 4.4), (3.0, 3.9), (-9.0, 3.9)], 32)
  it.polygon([(-9.0, 0.0), (6.6, 0.0), (6.75, 0.5), (-9.0, 0.5)], 20)
  for porthole in -1..2 { it.disc(1.1 * F64(porthole), 3.2, 0.15, 16) }
  it.words("GALILEO", 4.6, 3.5, 0.5, 70)
}

fn wharf(edit it: Sketch, pier: F64) {
  it.box(-9.0, pier, 4.8, 2.9, 58)
  for plank in 0..12 { it.box(-9.0 + 0.4 * F64(plank), pier, 0.04, 2.9, 46) }
  it.polygon([(-9.0, pier + 2.9), (-3.8, pier + 2.9), (-4.9, pier + 4.0), (-9.0, pier + 4.0)], 18)
  it.place(figures.door(), point(-5.2, pier), scale: 2.0)
  it.box(-9.0, pier - 0.3, 9.0 + pier_edge, 0.3, 8)
  for bay in 0..4 {
    x = pier_edge - 0.4 - 2.0 * F64(bay)
    it.box(x - 0.14, 0.0, 0.28, pier, 8)
    it.line([(x, pier - 0.4), (x - 2.0, 0.7)], 0.12, 8)
    it.line([(x, 0.7), (x - 2.0, pier - 0.4)], 0.12, 8)
  }
}
