// An inn's sign swings in the moonlight, and so does the lantern by its door.
import random { Rng }
import ../art/figures
import ../art/scenery
import ../art/sketch { Sketch }
import ../film/blocking { Blocking, Shot, Yardstick }
import ../film/point { point }
import ../film/scene { Scene, vary }
import ../film/stunts { Swing }

const bracket_height = 4.0

pub fn stage(edit rng: Rng) -> Scene {
  shot = Shot { height: vary(edit rng, 5.1, 6.2) }
  door = Yardstick { subject: :door, foot: point(-2.3, 0.0), centimeters: 5 * rng.between(39, 42) }
  sign = Swing {
    prop: :sign,
    radius: 0.4,
    pivot: point(0.9, bracket_height),
    length: vary(edit rng, 1.1, 1.9),
    reach: vary(edit rng, 0.6, 0.8),
  }

  lantern = Swing {
    prop: :lamp,
    radius: 0.13,
    pivot: point(-1.2, 2.75),
    length: vary(edit rng, 0.45, 0.65),
    reach: 0.2,
  }

  Scene {
    blocking: Blocking(shot, door, :swing(sign)),
    extras: [:swing(lantern)],
    scenery: paint(shot, edit rng),
    tint: :night,
  }
}

fn paint(shot: Shot, edit rng: Rng) -> Sketch {
  var it = Sketch {}
  scenery.sky(edit it, shot, 70, 34)
  scenery.night_sky(edit it, shot, edit rng)
  scenery.skyline(edit it, shot, 1.5, 48, edit rng)
  scenery.street(edit it, shot, edit rng)
  inn(edit it)
  bracket(edit it)
  it.place(figures.gentleman(), point(2.7, 0.0), scale: 1.9)
  it
}

// Plaster between dark timbers, with an upper floor that juts out over the street.
fn inn(edit it: Sketch) {
  it.box(-4.5, 0.0, 3.7, 2.8, 62)
  it.box(-4.5, 2.8, 3.95, 2.8, 72)
  it.box(-4.5, 2.72, 4.02, 0.2, 12)
  it.box(-4.5, 4.8, 3.95, 0.14, 12)
  for x in [-3.3, -0.92] { it.box(x, 0.0, 0.14, 2.8, 12) }
  for x in [-3.3, -1.7, -0.68] { it.box(x, 2.8, 0.14, 2.8, 12) }
  it.line([(-1.6, 2.9), (-0.65, 4.8)], 0.11, 12)
  it.line([(-3.3, 2.9), (-4.3, 4.8)], 0.11, 12)
  scenery.window(edit it, -2.42, 3.4, 0.85, 1.0, 98)
  scenery.window(edit it, -3.95, 1.0, 0.7, 0.9, 98)
}

fn bracket(edit it: Sketch) {
  it.line([(-0.6, bracket_height), (1.3, bracket_height)], 0.07, 5)
  it.line([(-0.6, bracket_height + 0.6), (0.9, bracket_height)], 0.035, 5)
  it.disc(1.33, bracket_height, 0.08, 5)
}
