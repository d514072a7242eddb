// Balls roll off a balcony, and bounce toward a constable.
import random { Rng }
import ../art/figures
import ../art/scenery
import ../art/sketch { Sketch }
import ../film/blocking { Blocking, Shot, Yardstick }
import ../film/point { point }
import ../film/scene { Scene, vary }
import ../film/stunts { Fall }

const balcony_edge = -1.96
const ball_radius = 0.16

pub fn stage(edit rng: Rng) -> Scene {
  shot = Shot { height: vary(edit rng, 6.3, 7.6) }
  constable = Yardstick {
    subject: :constable,
    foot: point(3.1, 0.0),
    centimeters: 5 * rng.between(37, 40),
  }

  balcony = vary(edit rng, 2.9, 3.7)
  ball = Fall {
    prop: :ball,
    radius: ball_radius,
    from: point(balcony_edge + 0.06, balcony + ball_radius),
    to: point(vary(edit rng, -1.1, -0.9), ball_radius),
    start: 0.9,
  }

  Scene {
    blocking: Blocking(shot, constable, :fall(ball)),
    extras: [:fall(ball.later(2.3)), :fall(ball.later(4.5))],
    scenery: paint(shot, balcony, edit rng),
    tint: :sepia,
  }
}

fn paint(shot: Shot, balcony: F64, edit rng: Rng) -> Sketch {
  var it = Sketch {}
  scenery.sky(edit it, shot, 94, 74)
  scenery.clouds(edit it, shot, 94, edit rng)
  scenery.skyline(edit it, shot, 4.2, 74, edit rng)
  scenery.brick_wall(edit it, -2.7, 5.2, 2.2, 56, edit rng)
  it.box(-2.7, 2.2, 7.9, 0.12, 34)
  it.box(-0.2, 1.2, 1.5, 0.7, 90)
  it.words("NO BALL", 0.55, 1.69, 0.25, 12)
  it.words("GAMES", 0.55, 1.41, 0.25, 12)
  scenery.street(edit it, shot, edit rng)
  scenery.lamp_post(edit it, 4.1)
  tenement(edit it, balcony, edit rng)
  it
}

fn tenement(edit it: Sketch, balcony: F64, edit rng: Rng) {
  scenery.brick_wall(edit it, -5.2, -2.6, 7.0, 38, edit rng)
  it.place(figures.door(), point(-3.6, 0.0), scale: 2.05)
  scenery.window(edit it, -4.2, balcony + 0.8, 0.8, 1.3, 20)
  it.place(figures.lady(), point(-3.1, balcony), scale: 1.75)
  it.box(-5.2, balcony - 0.14, 5.2 + balcony_edge, 0.14, 10)
  it.line([(-2.6, balcony - 0.7), (balcony_edge - 0.1, balcony - 0.1)], 0.07, 10)
}
