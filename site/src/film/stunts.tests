// This falls 4.905 m, which takes one second.
const ball = Fall {
  prop: :ball,
  radius: 0.1,
  from: point(0.0, 5.005),
  to: point(2.0, 0.1),
  start: 1.0,
}

// It leaves at 2 m/s, and so averages 1 m/s in the 0.16 s before that.
test "a prop sets off from rest, and then falls a quarter of the way in half the time" {
  for (time, x) in [(-0.5, -0.16), (-0.16, -0.16), (-0.08, -0.12), (0.0, 0.0)] {
    expect ball.pose_at(time).center.y == 5.005 and ball.pose_at(time).center.x.is_near(x, 1e-9)
  }

  expect ball.pose_at(0.5).center.y.is_near(3.77875, 1e-9)
  expect ball.pose_at(1.0).center.y.is_near(0.1, 1e-6)
  expect ball.pose_at(1.0).center.x.is_near(2.0, 1e-6)
}

test "a ball bounces back to 61% of its height, and comes to rest in the end" {
  expect ball.pose_at(1.78).center.y.is_near(0.1 + 2.984202, 1e-6)
  expect ball.pose_at(2.56).center.y.is_near(0.1, 1e-6)
  expect ball.pose_at(20.0).center.y == 0.1
}

test "nothing goes through the ground, or bounces higher than it began" (prop: Prop, tick: u8) {
  expect 0.1 - 1e-9 <= Fall { ..ball, prop }.pose_at(F64(tick) / 30.0 - 1.0).center.y <= 5.005
}

test "a prop sinks in water" {
  expect Fall { ..ball, is_into_water: true }.pose_at(1.5).center.y < -1.0
}

test "a crate comes to rest flat" {
  expect Fall { ..ball, prop: :crate }.pose_at(6.0).turn.abs() == pi
}

// Four times the time that a swing takes to reach its middle.
fn period(swing: Swing) -> F64 {
  poses = swing.poses(3000, 0.001)
  4.0 * F64(poses.find_where(pose => pose.turn <= 0.0) else panic("it never gets there")) / 1000.0
}

const bob = Swing { prop: :lamp, radius: 0.0, pivot: point(0.0, 5.0), length: 1.0, reach: 0.02 }

test "a pendulum keeps the time that the textbooks give" {
  expect period(bob).is_near(2.006, 0.005)
  expect period(Swing { ..bob, length: 4.0 }).is_near(4.012, 0.005)

  // From 60°, a swing takes 7.3% longer.
  expect period(Swing { ..bob, reach: 0.866 }).is_near(2.153, 0.005)

  // A square plate with sides of 1 m, hung 1 m from its center, swings like a bob at 7/6 m.
  expect period(Swing { ..bob, radius: 0.5 }).is_near(2.167, 0.005)
}

test "the period that's quoted is the one that's filmed" {
  for swing in [bob, Swing { ..bob, reach: 0.866 }, Swing { ..bob, radius: 0.5, length: 2.0 }] {
    expect swing.period().is_near(period(swing), 0.005)
  }
}

test "a swing neither gains nor loses height" {
  late = Swing { ..bob, reach: 0.6 }.poses(600, 1.0 / 60.0)[450..].map(pose => pose.center.x)
  expect (late.max() else 0.0).is_near(0.6, 0.001) and (late.min() else 0.0).is_near(-0.6, 0.001)
}
