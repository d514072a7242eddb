// Pieces of scenery that several sets share, in meters.
import random { Rng }
import ../film/blocking { Shot }
import ../film/point { point }
import ../film/scene { vary }
import ./sketch { Sketch, Tone }

pub fn sky(edit it: Sketch, shot: Shot, horizon: Tone, zenith: Tone) {
  it.wash(point(-shot.half_width(), 0.0), point(shot.half_width(), shot.top()), horizon, zenith)
}

pub fn clouds(edit it: Sketch, shot: Shot, tone: Tone, edit rng: Rng) {
  for column in -1..=1 {
    x = shot.height * (0.45 * F64(column) + vary(edit rng, -0.12, 0.12))
    y = shot.height * vary(edit rng, 0.6, 0.82)
    size = shot.height * vary(edit rng, 0.04, 0.06)
    it.oval(x, y, 5.0 * size, 0.8 * size, tone)
    it.oval(x - 0.6 * size, y + 0.35 * size, 2.0 * size, 1.2 * size, tone)
    it.oval(x + 0.7 * size, y + 0.25 * size, 1.8 * size, 0.9 * size, tone)
  }
}

// Distant roofs and chimneys, up to about `height`.
pub fn skyline(edit it: Sketch, shot: Shot, height: F64, tone: Tone, edit rng: Rng) {
  var x = -shot.half_width()
  while x < shot.half_width() {
    width = shot.height * vary(edit rng, 0.08, 0.16)
    eaves = height * vary(edit rng, 0.5, 0.9)
    (right, ridge) = (x + 1.02 * width, eaves + 0.3 * width)
    it.polygon([(x, 0.0), (x, eaves), (x + width / 2.0, ridge), (right, eaves), (right, 0.0)], tone)
    it.box(x + 0.15 * width, eaves, 0.12 * width, 0.4 * width, tone)
    x += width
  }
}

pub fn street(edit it: Sketch, shot: Shot, edit rng: Rng) {
  it.wash(point(-shot.half_width(), shot.bottom()), point(shot.half_width(), 0.0), 26, 52)
  it.line([(-shot.half_width(), 0.0), (shot.half_width(), 0.0)], 0.004 * shot.height, 14)
  for _ in 0..50 {
    nearness = vary(edit rng, 0.15, 1.0)
    x = shot.half_width() * vary(edit rng, -1.0, 1.0)
    width = shot.height * (0.015 + 0.03 * nearness)
    it.oval(x, shot.bottom() * nearness, width, 0.22 * width, 54)
  }
}

// A wall that stands on the ground, with a few of its bricks picked out.
pub fn brick_wall(edit it: Sketch, left: F64, right: F64, height: F64, tone: Tone, edit rng: Rng) {
  it.box(left, 0.0, right - left, height, tone)
  for _ in 0..((right - left) * height * 0.9).to_int_clamped(0, 70) {
    x = left + 0.15 + (right - left - 0.7) * rng.float()
    y = 0.1 + (height - 0.4) * rng.float()
    it.box(x, y, 0.28, 0.08, max(tone - 10, 0))
    it.box(x + 0.15, y + 0.11, 0.28, 0.08, max(tone - 7, 0))
  }
}

// x is the window's middle, and y is its sill.
pub fn window(edit it: Sketch, x: F64, y: F64, width: F64, height: F64, glass: Tone) {
  left = x - width / 2.0
  it.box(left - 0.06, y - 0.06, width + 0.12, height + 0.12, 14)
  it.box(left, y, width, height, glass)
  bars: Tone = if glass < 50 { 70 } else { 14 }
  it.box(x - 0.02, y, 0.04, height, bars)
  it.box(left, y + height / 2.0, width, 0.04, bars)
  it.box(left - 0.14, y - 0.13, width + 0.28, 0.09, 84)
}

pub fn lamp_post(edit it: Sketch, x: F64) {
  it.line([(x, 0.0), (x, 2.7)], 0.08, 8)
  it.box(x - 0.1, 0.0, 0.2, 0.55, 8)
  it.polygon([(x - 0.13, 2.7), (x + 0.13, 2.7), (x + 0.23, 3.2), (x, 3.42), (x - 0.23, 3.2)], 8)
  it.polygon([(x - 0.08, 2.76), (x + 0.08, 2.76), (x + 0.16, 3.16), (x - 0.16, 3.16)], 98)
}

// Stars, and a moon over the right of the picture.
pub fn night_sky(edit it: Sketch, shot: Shot, edit rng: Rng) {
  for _ in 0..40 {
    x = shot.half_width() * vary(edit rng, -1.0, 1.0)
    it.disc(x, shot.top() * vary(edit rng, 0.6, 1.0), 0.0014 * shot.height, 80)
  }

  (x, y) = (shot.height * vary(edit rng, 0.42, 0.54), shot.height * vary(edit rng, 0.66, 0.76))
  it.disc(x, y, 0.06 * shot.height, 96)
  it.disc(x - 0.02 * shot.height, y + 0.015 * shot.height, 0.013 * shot.height, 86)
  it.disc(x + 0.02 * shot.height, y - 0.02 * shot.height, 0.009 * shot.height, 86)
}

// A ridge across the picture, up to about `height`.
pub fn hills(edit it: Sketch, shot: Shot, height: F64, tone: Tone, edit rng: Rng) {
  (broad, fine) = (vary(edit rng, 0.0, 6.0), vary(edit rng, 0.0, 6.0))
  ridge = List.filled_by(41, step => {
    across = F64(step) / 20.0 - 1.0
    rise = 0.85 + 0.12 * (3.0 * across + broad).sin() + 0.04 * (11.0 * across + fine).sin()
    (across * shot.half_width(), height * rise)
  })

  it.polygon([(-shot.half_width(), 0.0)] + ridge + [(shot.half_width(), 0.0)], tone)
}

// Water lies where the street would be.
pub fn water(edit it: Sketch, shot: Shot, edit rng: Rng) {
  it.wash(point(-shot.half_width(), shot.bottom()), point(shot.half_width(), 0.0), 22, 54)
  for _ in 0..60 {
    nearness = vary(edit rng, 0.06, 1.0)
    (x, y) = (shot.half_width() * vary(edit rng, -1.0, 1.0), shot.bottom() * nearness)
    it.line([(x, y), (x + shot.height * (0.02 + 0.05 * nearness), y)], 0.002 * shot.height, 68)
  }
}

// Someone can stand in it at a height of 0.3.
pub fn rowboat(edit it: Sketch, x: F64) {
  it.polygon([(x - 1.7, 0.5), (x - 1.2, -0.2), (x + 1.3, -0.2), (x + 1.5, 0.4), (x, 0.3)], 82)
  it.line([(x - 1.7, 0.5), (x - 0.8, 0.32), (x + 0.8, 0.3), (x + 1.5, 0.4)], 0.09, 8)
}
