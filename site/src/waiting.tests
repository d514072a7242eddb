// A prop that's waiting for its cue tells nothing of the reel's answer.
import ./art/eye { distance, tone_at }
import ./art/picture
import ./film/film { Film }
import ./film/point { point }
import ./film/stunts { Fall, Pose }
import ./rules/pace { Pace }
import ./rules/reels { Build, Setting, Speed, SpeedReel }
import ./sets/studio { make_film }

fn pose_of(made: Film, at: Int, time: F64) -> Pose {
  made.takes[at].track.pose_at(time) else panic("a prop is in every frame")
}

fn fall_of(made: Film, at: Int) -> Fall {
  :fall(fall) = made.takes[at].stunt else panic("that one swings")
  fall
}

test "the viaduct's barrels wait alike at half of life's speed, at life's and at twice it" {
  (real, made) =
    (make_film(:viaduct, 590474), make_film(:viaduct, 590474, speed: each(0.5, 1.0, 2.0)))
  for barrel, (last_tenth, cue) in [(2, 0.7), (22, 2.7), (41, 4.6)] {
    for tenth in 0..=last_tenth {
      expect pose_of(made, barrel, F64(tenth) / 10.0) == pose_of(real, barrel, F64(tenth) / 10.0)
    }

    deck = fall_of(made, barrel).from.y
    expect pose_of(made, barrel, cue).center.y.is_near(deck, 1e-9)
    expect pose_of(made, barrel, cue + 0.02).center.y < deck - 1e-4
    expect made.takes[barrel].track.poses.size == 9 * 60 + 1
  }
}

// Each falling prop's place among the takes.
fn fallers(made: Film) -> List<Int> {
  List.filled_by(made.takes.size, at => at).filter(at => made.takes[at].stunt is :fall(_))
}

// A scene as a speed reel and as a trick reel.
fn films_of(setting: Setting, seed: Int, true_pace: Pace, build: Build) -> List<Film> {
  [
    make_film(setting, seed, speed: SpeedReel { setting, seed, true_pace }.opening_speed()),
    make_film(setting, seed, speed: build.screen_speed(), scale: build.scale()),
  ]
}

test "the first frame is the same picture whatever the answer" (
  setting: Setting,
  seed: Int,
  true_pace: Pace,
  build: Build,
) {
  honest = picture.still(make_film(setting, seed), 0.0)
  for made in films_of(setting, seed, true_pace, build) {
    expect picture.still(made, 0.0) == honest
  }
}

// Most of these moments are between two frames.
test "until half a second before its cue, a prop is placed and turned alike whatever the answer" (
  setting: Setting,
  seed: Int,
  true_pace: Pace,
  build: Build,
) {
  honest = make_film(setting, seed)
  for made in films_of(setting, seed, true_pace, build) {
    for at in fallers(made) {
      var time = fall_of(made, at).start - 0.5
      while time >= 0.0 {
        expect pose_of(made, at, time) == pose_of(honest, at, time)
        time -= 0.013
      }
    }
  }
}

// How far a prop goes toward the brink in the frame that ends at this time.
fn step_at(made: Film, at: Int, time: F64) -> F64 {
  pose_of(made, at, time).center.x - pose_of(made, at, time - 1.0 / 60.0).center.x
}

// The times of the frames from one time to another.
fn frames(from: F64, to: F64) -> List<F64> {
  List.filled_by(541, frame => F64(frame) / 60.0).filter(time => from - 1e-9 <= time <= to + 1e-9)
}

test "a waiting prop never jumps or rolls backward" (setting: Setting, seed: Int, speed: Speed) {
  made = make_film(setting, seed, speed: speed)
  for at in fallers(made) {
    fall = fall_of(made, at)
    for time in frames(2.0 / 60.0, fall.start - 0.5) {
      (step, pose) = (step_at(made, at, time), pose_of(made, at, time))
      expect 0.0 <= step < 0.15 * fall.radius
      expect (step - step_at(made, at, time - 1.0 / 60.0)).abs() < 0.01 * fall.radius
      expect pose.center.y == fall.from.y
      expect pose.turn.is_near(
        if fall.prop.is_round { -pose.center.x / fall.radius } else { 0.0 },
        1e-9,
      )
    }
  }
}

test "in its last half second, a prop only gathers speed, up to that of its fall" (
  setting: Setting,
  seed: Int,
  speed: Speed,
) {
  made = make_film(setting, seed, speed: speed)
  for at in fallers(made) {
    cue = fall_of(made, at).start
    leaving = step_at(made, at, cue + 1.0 / 60.0)
    var before = 0.0
    for time in frames(cue - 0.5 + 1.0 / 60.0, cue) {
      expect before - 1e-9 <= step_at(made, at, time) <= leaving + 1e-9
      before = step_at(made, at, time)
    }

    expect before >= 0.8 * leaving
  }
}

// Otherwise a lurch at the brink would tell which reels start too fast. The allowance is for the
// blending of frames.
test "at its true speed, a prop comes up to the brink in the same way whatever the answer" (
  setting: Setting,
  seed: Int,
  speed: Speed,
) {
  (real, made) = (make_film(setting, seed), make_film(setting, seed, speed: speed))
  for at in fallers(made) {
    fall = fall_of(made, at)
    for early in frames(0.0, 0.5 * min(speed, 1.0)) {
      seen = pose_of(made, at, fall.start - early / speed).center
      expect distance(seen, pose_of(real, at, fall.start - early).center) < 0.02 * fall.radius
    }
  }
}

// A brick is 1.4 times as long as it's high.
test "no prop passes through one that's waiting" (setting: Setting, seed: Int, speed: Speed) {
  made = make_film(setting, seed, speed: speed)
  for at in fallers(made) {
    fall = fall_of(made, at)
    length = fall.radius * if fall.prop == :brick { 2.8 } else { 2.0 }
    for other in fallers(made).filter(other => other != at) {
      for time in frames(0.0, fall.start) {
        expect distance(pose_of(made, at, time).center, pose_of(made, other, time).center) >= length
      }
    }
  }
}

// The warehouse's crates hang from ropes. Any other ledge has the same tone all along its top.
test "a waiting prop has its ledge under its middle" (setting: Setting, seed: Int, speed: Speed) {
  if setting == :warehouse { return }
  made = make_film(setting, seed, speed: speed)
  for at in fallers(made) {
    fall = fall_of(made, at)
    down = point(0.0, -fall.radius - 0.002)
    ledge = tone_at(made.scene.scenery, fall.from + down - point(2.0 * fall.radius, 0.0))
    for time in [0.0, fall.start - 0.5] {
      expect tone_at(made.scene.scenery, pose_of(made, at, time).center + down) == ledge
    }
  }
}
