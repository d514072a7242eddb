// A man swings on a rope from a clock, high above a crowd, and knocks stones off a ledge.
import random { Rng }
import ../art/figures
import ../art/scenery
import ../art/sketch { Sketch }
import ../film/blocking { Blocking, Shot, Yardstick }
import ../film/point { point }
import ../film/scene { Scene, vary }
import ../film/stunts { Fall, Swing }

const clock_height = 11.0
const ledge_height = 8.0
const stone_radius = 0.2

pub fn stage(edit rng: Rng) -> Scene {
  shot = Shot { height: vary(edit rng, 15.5, 18.5) }
  door = Yardstick { subject: :door, foot: point(-1.0, 0.0), centimeters: 10 * rng.between(21, 24) }
  daredevil = Swing {
    prop: :daredevil,
    radius: 0.9,
    pivot: point(-1.0, clock_height),
    length: vary(edit rng, 4.6, 6.0),
    reach: vary(edit rng, 2.6, 3.4),
  }

  stone = Fall {
    prop: :brick,
    radius: stone_radius,
    from: point(2.7, ledge_height + stone_radius),
    to: point(4.6, stone_radius),
    start: 1.2,
  }

  second_stone = Fall { ..stone, to: point(3.7, stone_radius), start: 4.4 }
  Scene {
    blocking: Blocking(shot, door, :swing(daredevil)),
    extras: [:fall(stone), :fall(second_stone)],
    scenery: paint(shot, edit rng),
    tint: :silver,
  }
}

fn paint(shot: Shot, edit rng: Rng) -> Sketch {
  var it = Sketch {}
  scenery.sky(edit it, shot, 92, 62)
  scenery.clouds(edit it, shot, 92, edit rng)
  scenery.skyline(edit it, shot, 8.0, 72, edit rng)
  scenery.street(edit it, shot, edit rng)
  offices(edit it, -12.6, 2 + rng.below(2), edit rng)
  offices(edit it, 6.6, 2 + rng.below(2), edit rng)
  tower(edit it, edit rng)
  for x in [-7.4, -5.5, 6.0, 8.1] {
    it.place(figures.gentleman(), point(x + vary(edit rng, -0.2, 0.2), -0.3), scale: 1.9)
    it.place(figures.lady(), point(x + 0.9, -0.4), scale: 1.75)
  }

  it
}

fn offices(edit it: Sketch, left: F64, floors: Int, edit rng: Rng) {
  height = 3.0 * F64(floors) + 0.4
  scenery.brick_wall(edit it, left, left + 6.4, height, 50, edit rng)
  it.box(left - 0.2, height, 6.8, 0.35, 24)
  for floor in 0..floors {
    for bay in 0..4 {
      scenery.window(edit it, left + 0.95 + 1.5 * F64(bay), 1.0 + 3.0 * F64(floor), 0.8, 1.4, 28)
    }
  }
}

fn tower(edit it: Sketch, edit rng: Rng) {
  scenery.brick_wall(edit it, -3.9, 1.9, 13.4, 80, edit rng)
  for x in [-3.9, 1.5] { it.box(x, 0.0, 0.4, 13.4, 60) }
  it.polygon([(-4.4, 13.4), (2.4, 13.4), (-1.0, 17.5)], 22)
  it.box(-4.6, ledge_height - 0.3, 7.25, 0.3, 34)

  it.disc(-1.0, clock_height, 1.9, 12)
  it.disc(-1.0, clock_height, 1.7, 98)
  for hour in 0..12 {
    angle = (30.0 * F64(hour)).to_radians()
    it.disc(-1.0 + 1.42 * angle.sin(), clock_height + 1.42 * angle.cos(), 0.09, 12)
  }

  it.line([(-1.7, clock_height + 0.5), (-1.0, clock_height), (0.1, clock_height + 0.7)], 0.14, 8)
}
