// Three crates hang from a warehouse's beam, and their ropes give way one by one.
import random { Rng }
import ../art/figures
import ../art/scenery
import ../art/sketch { Sketch }
import ../film/blocking { Blocking, Shot, Yardstick }
import ../film/point { point }
import ../film/scene { Scene, vary }
import ../film/stunts { Fall }

const beam_height = 7.0

pub fn stage(edit rng: Rng) -> Scene {
  shot = Shot { height: vary(edit rng, 8.6, 10.5) }
  door = Yardstick { subject: :door, foot: point(-3.6, 0.0), centimeters: 5 * rng.between(40, 44) }
  crates = [
    hang_crate(1.1, 1.0, edit rng),
    hang_crate(2.7, 3.0, edit rng),
    hang_crate(-0.5, 5.0, edit rng),
  ]
  Scene {
    blocking: Blocking(shot, door, :fall(crates[0])),
    extras: [:fall(crates[1]), :fall(crates[2])],
    scenery: paint(shot, crates, edit rng),
    tint: :amber,
  }
}

fn hang_crate(x: F64, start: F64, edit rng: Rng) -> Fall {
  radius = vary(edit rng, 0.36, 0.5)
  Fall {
    prop: :crate,
    radius,
    from: point(x, vary(edit rng, 4.0, 5.9)),
    to: point(x, radius),
    start,
  }
}

fn paint(shot: Shot, crates: [Fall], edit rng: Rng) -> Sketch {
  var it = Sketch {}
  scenery.sky(edit it, shot, 92, 72)
  scenery.clouds(edit it, shot, 93, edit rng)
  scenery.skyline(edit it, shot, 3.6, 76, edit rng)
  scenery.street(edit it, shot, edit rng)
  building(edit it, edit rng)
  hoist(edit it, crates)
  it.place(figures.docker(), point(4.5, 0.0), scale: 1.8)
  it
}

fn building(edit it: Sketch, edit rng: Rng) {
  scenery.brick_wall(edit it, -7.5, -1.7, 7.3, 46, edit rng)
  it.polygon([(-7.8, 7.3), (-1.4, 7.3), (-4.6, 9.3)], 18)
  it.box(-6.0, 3.35, 3.9, 0.75, 14)
  it.words("NEWTON & SONS", -4.05, 3.72, 0.42, 92)
  for x in [-6.3, -4.6, -2.9] { scenery.window(edit it, x, 4.9, 0.9, 1.4, 24) }
  scenery.window(edit it, -5.6, 1.0, 1.1, 1.2, 24)
}

fn hoist(edit it: Sketch, crates: [Fall]) {
  it.box(-1.7, beam_height - 0.12, 5.2, 0.24, 10)
  it.line([(-1.7, beam_height - 0.9), (-0.9, beam_height)], 0.14, 10)
  for crate in crates {
    hook = crate.from.y + crate.radius
    it.line([(crate.from.x, beam_height), (crate.from.x, hook)], 0.04, 8)
    it.disc(crate.from.x, beam_height - 0.2, 0.14, 8)
    it.disc(crate.from.x, hook + 0.06, 0.07, 8)
  }
}
