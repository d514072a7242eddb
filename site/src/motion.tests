// Every scored scene has some visible free fall or swing. These follow each prop on the screen
// that's judged, and work out for themselves where gravity should have put it.
import ./art/eye { distance, grid, sightings, tone_at }
import ./art/props
import ./art/reading { dots_in }
import ./cinema { Cinema }
import ./film/point { Point, point }
import ./film/stunts { Fall, Prop, Swing }
import ./rules/playbill { DrillPlan }
import ./screening { in_picture, life_second, meter, openings, played }
import ./ui/feed { Feed }

// The prop is around `center`, and part of it stands out from what's behind. The anchor and the
// daredevil are thin, and cover only a dozen of the points that are looked at.
fn expect_in_sight(opening: Cinema, time: F64, prop: Prop, radius: F64, center: Point) {
  now = played(opening, time)
  (screen, middle, size) = (Feed.first.sketch(now), in_picture(now, center), radius * meter(now))
  around = grid(middle - point(1.5, 1.5) * size, middle + point(1.5, 1.5) * size, 12, 12)
    .filter(at => at.x.abs() < 2.0 / 3.0 and at.y.abs() < 0.5)
  seen = sightings(props.prop(prop), screen, around, 0.01)
  expect sightings(props.prop(prop), screen, seen, 20.0).size >= 6
  expect distance(middle_of(seen), middle) < 0.4 * size
}

// The middle of the box that holds them all.
fn middle_of(points: [Point]) -> Point {
  (xs, ys) = (points.map(at => at.x).sorted(), points.map(at => at.y).sorted())
  point(xs[0] + xs[xs.size - 1], ys[0] + ys[ys.size - 1]) / 2.0
}

fn expect_fall_in_sight(opening: Cinema, fall: Fall) {
  duration = ((fall.from.y - fall.to.y) / 4.905).sqrt() * life_second(opening)
  for share in [0.0, 0.4, 0.7, 0.95] {
    center = fall.from
      + point((fall.to.x - fall.from.x) * share, (fall.to.y - fall.from.y) * share * share)
    expect_in_sight(opening, fall.start + share * duration, fall.prop, fall.radius, center)
  }
}

// It's seen at the bottom, at the far side, at the bottom again, and back where it began. The iris
// may close before that last, on the longest swings in the slowest films.
fn expect_swing_in_sight(opening: Cinema, swing: Swing) {
  for (periods, side) in [(0.25, 0.0), (0.5, -1.0), (0.75, 0.0), (1.0, 1.0)] {
    time = periods * swing.period() * life_second(opening)
    if periods == 1.0 and time > 8.65 { continue }
    x = side * swing.reach
    center = swing.pivot + point(x, -(swing.length * swing.length - x * x).sqrt())
    expect_in_sight(opening, time, swing.prop, swing.radius, center)
  }
}

fn expect_props_in_sight(reels: [Cinema]) {
  for opening in reels {
    for stunt in opening.projector.film.scene.stunts() {
      match stunt {
        :fall(fall) => expect_fall_in_sight(opening, fall)
        :swing(swing) => expect_swing_in_sight(opening, swing)
      }
    }
  }
}

test "every prop of every reel is seen all through its fall or its swing" (seed: Int) {
  set_time_limit(120s)
  expect_props_in_sight(openings(seed))
}

test "so is every prop of a drill" (seed: Int, drill: DrillPlan) {
  set_time_limit(120s)
  expect_props_in_sight(openings(seed, drill: drill))
}

// How many drops are white on the screen, from their middles to `reach` meters on either side.
fn drops_in_sight(now: Cinema, reach: F64) -> Int {
  screen = Feed.first.sketch(now)
  centers =
    now.projector.film.spray.filter_map(drop => drop.pose_at(now.projector.playhead)?.center)
  centers.count(center => {
    [-reach, 0.0, reach].all(x => tone_at(screen, in_picture(now, center + point(x, 0.0))) == 100.0)
  })
}

// No fall gives away a model that's slowed just right, so its water has to.
test "a well slowed model is seen to throw fat drops, and the real thing a fine spray" (seed: Int) {
  set_time_limit(120s)
  for opening in openings(seed) {
    :judging(reel) = opening.show.stage else continue
    :fall(fall) = opening.projector.film.scene.blocking.lead else panic("a trick reel has a splash")
    now = played(opening, fall.start + (fall.duration() + 0.2) * life_second(opening))
    if reel.build == :full_size {
      expect drops_in_sight(now, 0.0) >= 300
      expect dots_in(Feed.first.sketch(now)).all(dot => dot.radius < 0.03)
    } else if reel.build.tempo() == :natural {
      expect drops_in_sight(now, 0.045) >= 15
    }
  }
}
