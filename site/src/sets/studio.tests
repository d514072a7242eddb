import ../film/point { Point }
import ../rules/playbill { Playbill }

// No show has a reel that's slower or faster than these.
const slowest = 0.5
const fastest = 2.0

fn span(values: [F64]) -> F64 { (values.max() else 0.0) - (values.min() else 0.0) }

// This looks at the frames themselves, where the proof looks at the plan for them.
test "every film shows its lead falling or swinging in the first four seconds" {
  speed = each(slowest, 1.0, fastest)
  for setting in Setting.all {
    for seed in 0..15 {
      made = make_film(setting, seed, speed: speed)
      (shot, lead) = (made.scene.blocking.shot, made.takes[0])
      path: List<Point> = lead.track.poses[..240].map(pose => pose.center)
      seen = path.filter(at => shot.shows(at, 0.0))
      expect lead.stunt == made.scene.blocking.lead
      match lead.stunt {
        :fall(_) => expect span(seen.map(at => at.y)) >= 0.25 * shot.height
        :swing(_) => {
          expect seen.size == path.size and span(seen.map(at => at.x)) >= 0.1 * shot.height
        }
      }
    }
  }
}

test "every fall has landed a second before its film ends" {
  for setting in Setting.all {
    for seed in 0..15 {
      for stunt in make_film(setting, seed).scene.stunts() {
        if stunt is :fall(fall) { expect fall.landing_time(slowest) < film.length - 1.0 }
      }
    }
  }
}

test "every trick reel has a splash to judge by" {
  for seed in 0..10 {
    for reel in Playbill(seed).second_act.reels {
      (speed, scale) = (reel.build.screen_speed(), reel.build.scale())
      expect not make_film(reel.setting, reel.seed, speed: speed, scale: scale).spray.is_empty()
    }
  }
}

test "nothing but its water tells a model's film from the real thing's" {
  real = make_film(:viaduct, 3)
  model = make_film(:viaduct, 3, scale: 25)
  expect model.scene == real.scene and model.takes == real.takes and model.spray != real.spray
}

test "a seed always makes the same film, and another seed a different one" {
  expect make_film(:inn, 1) == make_film(:inn, 1)
  expect make_film(:inn, 1).takes != make_film(:inn, 2).takes
}
