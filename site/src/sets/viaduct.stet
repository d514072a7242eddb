// A train has stopped at the brink of a broken viaduct, and its barrels roll on into the river.
import random { Rng }
import ../art/figures
import ../art/scenery
import ../art/sketch { Sketch }
import ../film/blocking { Blocking, Shot, Yardstick }
import ../film/point { point }
import ../film/scene { Scene, vary }
import ../film/stunts { Fall }

const brink = -1.28
const barrel_radius = 0.45
const arch_width = 4.2

pub fn stage(edit rng: Rng) -> Scene {
  shot = Shot { height: vary(edit rng, 14.5, 17.0) }
  constable = Yardstick {
    subject: :constable,
    foot: point(5.4, 0.3),
    centimeters: 5 * rng.between(37, 40),
  }

  deck = vary(edit rng, 7.0, 8.8)
  barrel = Fall {
    prop: :barrel,
    radius: barrel_radius,
    from: point(brink + 0.08, deck + barrel_radius),
    to: point(vary(edit rng, 0.4, 1.0), barrel_radius),
    start: 0.7,
    is_into_water: true,
  }

  Scene {
    blocking: Blocking(shot, constable, :fall(barrel)),
    extras: [:fall(barrel.later(2.0)), :fall(barrel.later(3.9))],
    scenery: paint(shot, deck, edit rng),
    tint: :amber,
  }
}

fn paint(shot: Shot, deck: F64, edit rng: Rng) -> Sketch {
  var it = Sketch {}
  scenery.sky(edit it, shot, 96, 70)
  scenery.clouds(edit it, shot, 94, edit rng)
  scenery.hills(edit it, shot, 9.0, 66, edit rng)
  scenery.hills(edit it, shot, 6.0, 38, edit rng)
  it.place(arches(deck), point(brink, 0.0))
  it.place(arches(deck), point(7.6, 0.0), is_mirrored: true)
  it.place(locomotive(), point(brink - 2.6, deck))
  it.place(figures.docker(), point(brink - 1.4, deck), scale: 1.8)
  scenery.water(edit it, shot, edit rng)
  scenery.rowboat(edit it, 5.4)
  it
}

// Three arches, which run to the left from a broken end at the origin.
fn arches(deck: F64) -> Sketch {
  var it = Sketch {}
  it.polygon(
    [(0.0, deck), (-0.3, deck - 0.6), (-0.1, deck - 0.9), (-1.0, deck - 2.2), (-1.0, deck)],
    14,
  )
  for span in 0..3 {
    right = -1.4 - arch_width * F64(span)
    it.polygon(
      [(right - 0.65, 0.0), (right + 0.65, 0.0), (right + 0.45, deck), (right - 0.45, deck)],
      14,
    )
    curve = List.filled_by(13, step => {
      angle = (15.0 * F64(step)).to_radians()
      (right - arch_width / 2.0 + 1.7 * angle.cos(), deck - 2.6 + 1.7 * angle.sin())
    })

    it.polygon([(right - 0.4, deck)] + curve + [(right - arch_width + 0.4, deck)], 14)
  }

  it.box(-14.0, deck - 0.25, 13.9, 0.1, 40)
  it
}

// Its front is at the origin.
fn locomotive() -> Sketch {
  var it = Sketch {}
  it.box(-4.2, 1.1, 3.8, 1.4, 20)
  it.oval(-0.4, 1.8, 0.6, 1.4, 20)
  it.polygon([(-1.2, 2.5), (-0.8, 2.5), (-0.6, 3.6), (-1.4, 3.6)], 8)
  it.oval(-2.5, 2.5, 0.8, 1.0, 20)
  for x in [-3.3, -1.7] { it.box(x, 1.1, 0.1, 1.4, 70) }
  it.box(-6.0, 1.0, 1.9, 2.3, 26)
  it.box(-6.2, 3.3, 2.3, 0.18, 8)
  it.box(-5.5, 2.2, 0.9, 0.8, 92)
  it.box(-9.5, 0.6, 3.2, 1.7, 20)
  it.polygon([(-6.0, 1.1), (-0.3, 1.1), (0.5, 0.1), (-0.5, 0.1), (-0.6, 0.8), (-6.0, 0.8)], 8)
  for x in [-8.7, -7.1, -4.9, -3.3, -1.7] {
    it.disc(x, 0.65, 0.65, 6)
    it.disc(x, 0.65, 0.45, 44)
  }

  it.line([(-4.9, 0.45), (-1.7, 0.45)], 0.1, 6)
  it
}
