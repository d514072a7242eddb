// The rider whose pedals turn the projector. The picture is 1 tall, with its middle on the origin.
import ../film/point { Point, point }
import ./sketch { Sketch, Tone }

const floor = -0.46
const wheel_radius = 0.19
const rear_hub = point(-0.5, -0.24)
const front_hub = point(0.08, -0.24)
const crank = point(-0.25, -0.26)
const crank_length = 0.075
const hip = point(-0.34, 0.05)
const handlebar = point(-0.01, 0.08)
const pulley = point(0.44, -0.02)
const bone_length = 0.215

// `turn` is how far the pedals have gone round, and `effort` is from 0 to 1.
pub fn cyclist(turn: F64, effort: F64) -> Sketch {
  toward_pedal = point(turn.cos(), -turn.sin()) * crank_length
  var it = Sketch {}
  it.line([(-0.76, floor), (0.72, floor)], 0.012, 26)
  projector(edit it, turn)
  leg(edit it, crank - toward_pedal, 42)
  bicycle(edit it, turn)
  leg(edit it, crank + toward_pedal, 68)
  upper_body(edit it, turn, effort)
  it
}

fn rod(edit it: Sketch, joints: [Point], width: F64, tone: Tone) {
  it.shapes.push(:line(joints, width, tone))
}

// A wheel of radius 1.
fn wheel(spokes: Int, rim: F64, tone: Tone) -> Sketch {
  var it = Sketch {}
  rod(edit it, List.filled_by(33, step => around(F64(step) / 32.0)), rim, tone)
  for spoke in 0..spokes {
    rod(edit it, [point(0.0, 0.0), around(F64(spoke) / F64(spokes))], rim / 2.0, tone)
  }

  it
}

fn around(share: F64) -> Point {
  angle = (360.0 * share).to_radians()
  point(angle.cos(), angle.sin())
}

fn bicycle(edit it: Sketch, turn: F64) {
  it.line([(-0.62, floor), (rear_hub.x, rear_hub.y), (-0.38, floor)], 0.016, 30)
  it.place(wheel(7, 0.1, 50), rear_hub, scale: wheel_radius, turn: -turn)
  it.place(wheel(7, 0.1, 50), front_hub - point(0.0, 0.015), scale: wheel_radius)
  (seat, neck) = (hip + point(0.01, -0.06), point(0.0, -0.01))
  rod(edit it, [crank, rear_hub, seat, crank, neck, seat], 0.02, 84)
  rod(edit it, [front_hub, handlebar, handlebar + point(-0.05, 0.0)], 0.02, 84)
  it.disc(crank.x, crank.y, 0.04, 84)
}

fn projector(edit it: Sketch, turn: F64) {
  it.polygon([(0.62, 0.08), (0.8, 0.1), (0.8, 0.3), (0.61, 0.11)], 30)
  it.line([(0.34, floor), (0.47, -0.07), (0.6, floor)], 0.02, 44)
  it.place(wheel(3, 0.22, 76), point(0.37, 0.21), scale: 0.075, turn: -turn)
  it.place(wheel(3, 0.22, 76), point(0.55, 0.23), scale: 0.075, turn: -turn)
  it.box(0.34, -0.08, 0.24, 0.21, 58)
  it.line([(0.57, 0.08), (0.62, 0.095)], 0.055, 96)
  belt = point(0.0, 0.03)
  rod(edit it, [crank + belt, pulley + belt, pulley - belt, crank - belt], 0.008, 36)
  it.place(wheel(4, 0.3, 14), pulley, scale: 0.04, turn: -turn)
}

fn leg(edit it: Sketch, foot: Point, tone: Tone) {
  rod(edit it, [crank, foot], 0.014, 84)
  rod(edit it, [hip, knee(foot), foot], 0.058, tone)
  rod(edit it, [foot, foot + point(0.05, -0.005)], 0.04, tone)
}

// The thigh and the shin are equally long, so the knee is out to the front of their midpoint.
fn knee(foot: Point) -> Point {
  reach = foot - hip
  distance = reach.x.hypot(reach.y)
  bend = (bone_length * bone_length - distance * distance / 4.0).sqrt()
  hip + reach / 2.0 + point(-reach.y, reach.x) * (bend / distance)
}

// The harder the work, the lower the rider bends, and the higher the scarf flies.
fn upper_body(edit it: Sketch, turn: F64, effort: F64) {
  spine = around((76.0 - 42.0 * effort + 1.5 * (2.0 * turn).sin()) / 360.0)
  (shoulder, neck, head) = (hip + spine * 0.21, hip + spine * 0.26, hip + spine * 0.325)
  trail = around((245.0 - 75.0 * effort) / 360.0)
  scarf = List.filled_by(6, step => {
    flutter = 0.02 * effort * (F64(step) - 3.0 * turn).sin()
    neck + trail * (0.045 * F64(step)) + point(0.0, flutter)
  })

  rod(edit it, scarf, 0.03, 96)
  rod(edit it, [hip + spine * 0.03, shoulder], 0.1, 68)
  rod(edit it, [shoulder, (shoulder + handlebar) / 2.0 - point(0.0, 0.025), handlebar], 0.04, 78)
  it.disc(head.x, head.y, 0.052, 92)
  it.oval(head.x, head.y + 0.035, 0.115, 0.055, 46)
  rod(edit it, [head + point(0.0, 0.025), head + point(0.085, 0.022)], 0.016, 46)
}

test "the rider's leg reaches the pedal all the way round" {
  for step in 0..24 {
    foot = crank + around(F64(step) / 24.0) * crank_length
    shin = knee(foot) - foot
    expect shin.x.hypot(shin.y).is_near(bone_length, 1e-9) and shin.x > 0.0
  }
}
