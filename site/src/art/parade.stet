// The closing picture: the same ball bounces under the player's gravity and on four worlds.
import ../film/point { point }
import ../rules/gravity { World }
import ./figures
import ./picture
import ./props
import ./sketch { Sketch, Tone }

const drop_meters = 2.0

// These are in picture heights.
const meter = 0.23
const ground = -0.2
const lane_width = 0.21
const ball_radius = 0.03

data Lane { title: Text, gravity: F64, is_player: Bool = false }

pub fn parade(believed: F64, seconds: F64) -> Sketch {
  var it = Sketch {}
  it.wash(point(-picture.half_width, ground), point(picture.half_width, 0.5), 44, 14)
  it.box(-picture.half_width, -0.5, 2.0 * picture.half_width, 0.5 + ground, 10)
  it.place(figures.gentleman(), point(-0.54, ground), scale: 1.9 * meter)
  it.words("One ball, dropped from 2 m", 0.0, 0.41, 0.048, 92)
  for at, lane in lanes(believed) {
    it.place(draw_lane(lane, seconds), point(-0.32 + lane_width * F64(at), ground))
  }

  it
}

fn lanes(believed: F64) -> List<Lane> {
  worlds: [World; 4] = [:moon, :mars, :earth, :jupiter]
  var all =
    worlds.map(world => Lane { title: world.title.replace("the ", ""), gravity: world.gravity })
  all.push(Lane { title: "You", gravity: believed, is_player: true })
  all.sorted_by(lane => lane.gravity)
}

fn draw_lane(lane: Lane, seconds: F64) -> Sketch {
  var it = Sketch {}
  if lane.is_player {
    top = drop_meters * meter + 0.09
    it.wash(point(-0.09, 0.0), point(0.09, top), 76, 24)
    it.box(-0.09, -0.165, 0.18, 0.165, 90)
  }

  ink: Tone = if lane.is_player { 5 } else { 84 }
  it.words(lane.title, 0.0, -0.05, 0.048, ink)
  it.words(lane.gravity.to_fixed(1), 0.0, -0.115, 0.048, ink)
  center = point(0.0, ball_radius + meter * ball_height(lane.gravity, seconds))
  it.place(props.prop(:ball), center, scale: ball_radius)
  it
}

// The ball loses nothing when it bounces, so each fall takes as long as the first.
fn ball_height(pull: F64, seconds: F64) -> F64 {
  fall_time = (2.0 * drop_meters / pull).sqrt()
  from_top = (seconds + fall_time).floor_mod(2.0 * fall_time) - fall_time
  drop_meters - pull * from_top * from_top / 2.0
}

test "at 4 m/s², the ball is down in a second and back up in two" {
  expect [0.0, 0.5, 1.0, 1.5, 2.0].map(time => ball_height(4.0, time)) == [2.0, 1.5, 0.0, 1.5, 2.0]
}

test "the player's lane takes its place among the worlds" {
  expect lanes(5.0).map(lane => lane.title) == ["Moon", "Mars", "You", "Earth", "Jupiter"]
  expect lanes(40.0).map(lane => lane.gravity) == [1.62, 3.71, 9.81, 24.79, 40.0]
}
