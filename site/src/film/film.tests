import ../art/sketch { Sketch }
import ./blocking { Blocking, Shot, Yardstick }
import ./point { point }

// This falls 4.905 m, so it hits the water at 2 seconds.
const barrel = Fall {
  prop: :barrel,
  radius: 0.4,
  from: point(0.0, 5.305),
  to: point(1.0, 0.4),
  start: 1.0,
  is_into_water: true,
}

fn barrel_film(scale: Int, speed: Speed = 1.0) -> Film {
  door = Yardstick { subject: :door, foot: point(1.0, 0.0), centimeters: 200 }
  blocking = Blocking(Shot { height: 9.0 }, door, :fall(barrel))
  shoot(Scene { blocking, extras: [], scenery: Sketch {}, tint: :sea }, speed, scale, 7)
}

fn height_at(track: Track, time: F64) -> F64 {
  (track.pose_at(time) else panic("it isn't in that frame")).center.y
}

// How fast it gathers speed downward.
fn acceleration(track: Track, time: F64) -> F64 {
  (2.0 * height_at(track, time) - height_at(track, time - 0.1) - height_at(track, time + 0.1))
    / 0.01
}

test "a prop has a pose from the first moment to the last, and between frames" {
  track = barrel_film(1).takes[0].track
  expect track.pose_at(0.0) is not none and track.pose_at(length - 1e-9) is not none
  expect height_at(track, 1.508).is_near(5.305 - 4.905 * 0.508 * 0.508, 0.001)
}

test "the prop and every drop fall under Earth's gravity" {
  film = barrel_film(1)
  expect acceleration(film.takes[0].track, 1.5).is_near(9.81, 0.001)
  expect film.spray.all(drop => acceleration(drop, 2.15).is_near(9.81, 0.001))
}

// The barrel is still let go at 1 second, and so hits the water at 3.
test "at half of life's speed, the prop, its spray and its foam all take twice as long" {
  (slow, real) = (barrel_film(1, speed: 0.5), barrel_film(1))
  expect acceleration(slow.takes[0].track, 2.0).is_near(9.81 / 4.0, 0.001)
  for (slowed, tracks) in [(slow.spray, real.spray), (slow.foam, real.foam)] {
    expect slowed.size == tracks.size
    for at, track in tracks {
      expect slowed[at].pose_at(2.95) is none
      expect height_at(slowed[at], 3.2).is_near(height_at(track, 2.1), 1e-9)
      expect (slowed[at].poses.size - 2 * track.poses.size).abs() <= 3
    }
  }
}

test "there's spray only from the splash until it has come back down" {
  spray = barrel_film(1).spray
  expect spray.all(drop => drop.pose_at(1.95) is none and drop.pose_at(3.61) is none)
  expect spray.all(drop => drop.pose_at(2.1) is not none)
}

test "a model throws a few fat drops, where the real thing throws a fine spray" {
  (real, model) = (barrel_film(1).spray, barrel_film(25).spray)
  expect real.size == 320 and real.all(drop => drop.radius < 0.006)
  expect model.size == 18 and model.all(drop => drop.radius >= 0.05)
}

test "foam floats where the splash was, for up to two seconds" {
  foam = barrel_film(1).foam
  expect foam.size == 160 and foam.all(fleck => -0.4 < height_at(fleck, 2.6) <= 0.0)
  expect foam.all(fleck => fleck.pose_at(1.95) is none and fleck.pose_at(4.05) is none)
}

// A stone is dropped from a height in small steps, with no help from the formulas in stunts.stet.
fn stepped_fall_time(height: F64) -> F64 {
  var y = height, speed = 0.0, time = 0.0
  while y > 0.0 {
    speed += 9.81 * 0.0001
    y -= speed * 0.0001
    time += 0.0001
  }

  time
}

test "a real model falls as much sooner as the root of its scale" {
  for haste in 1..=6 {
    on_the_set = stepped_fall_time(4.905 / F64(haste * haste))
    expect on_the_set.is_near(barrel.duration() / F64(haste), 0.001)
  }
}
