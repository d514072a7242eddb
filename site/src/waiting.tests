// A prop that's waiting for its cue tells nothing of the reel's answer.
import ./art/picture
import ./film/film { Film }
import ./film/stunts { Fall, Pose }
import ./rules/pace { Pace }
import ./rules/reels { Build, Setting, SpeedReel }
import ./sets/studio { make_film }

fn pose_of(made: Film, at: Int, time: F64) -> Pose {
  made.takes[at].track.pose_at(time) else panic("a prop is in every frame")
}

fn fall_of(made: Film, at: Int) -> Fall {
  :fall(fall) = made.takes[at].stunt else panic("that one swings")
  fall
}

test "the viaduct's barrels wait alike at half of life's speed, at life's and at twice it" {
  (real, made) =
    (make_film(:viaduct, 590474), make_film(:viaduct, 590474, speed: each(0.5, 1.0, 2.0)))
  for barrel, (last_tenth, cue) in [(2, 0.7), (22, 2.7), (41, 4.6)] {
    for tenth in 0..=last_tenth {
      expect pose_of(made, barrel, F64(tenth) / 10.0) == pose_of(real, barrel, F64(tenth) / 10.0)
    }

    deck = fall_of(made, barrel).from.y
    expect pose_of(made, barrel, cue).center.y.is_near(deck, 1e-9)
    expect pose_of(made, barrel, cue + 0.02).center.y < deck - 1e-4
    expect made.takes[barrel].track.poses.size == 9 * 60 + 1
  }
}

// Each falling prop's place among the takes.
fn fallers(made: Film) -> List<Int> {
  List.filled_by(made.takes.size, at => at).filter(at => made.takes[at].stunt is :fall(_))
}

// A scene as a speed reel and as a trick reel.
fn films_of(setting: Setting, seed: Int, true_pace: Pace, build: Build) -> List<Film> {
  [
    make_film(setting, seed, speed: SpeedReel { setting, seed, true_pace }.opening_speed()),
    make_film(setting, seed, speed: build.screen_speed(), scale: build.scale()),
  ]
}

test "the first frame is the same picture whatever the answer" (
  setting: Setting,
  seed: Int,
  true_pace: Pace,
  build: Build,
) {
  honest = picture.still(make_film(setting, seed), 0.0)
  for made in films_of(setting, seed, true_pace, build) {
    expect picture.still(made, 0.0) == honest
  }
}

// Most of these moments are between two frames.
test "until half a second before its cue, a prop is placed and turned alike whatever the answer" (
  setting: Setting,
  seed: Int,
  true_pace: Pace,
  build: Build,
) {
  honest = make_film(setting, seed)
  for made in films_of(setting, seed, true_pace, build) {
    for at in fallers(made) {
      var time = fall_of(made, at).start - 0.5
      while time >= 0.0 {
        expect pose_of(made, at, time) == pose_of(honest, at, time)
        time -= 0.013
      }
    }
  }
}
