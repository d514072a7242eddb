// A prop that's waiting for its cue tells nothing of the reel's answer.
import ./film/film { Film }
import ./film/stunts { Fall, Pose }
import ./sets/studio { make_film }

fn pose_of(made: Film, at: Int, time: F64) -> Pose {
  made.takes[at].track.pose_at(time) else panic("a prop is in every frame")
}

fn fall_of(made: Film, at: Int) -> Fall {
  :fall(fall) = made.takes[at].stunt else panic("that one swings")
  fall
}

test "the viaduct's barrels wait alike at half of life's speed, at life's and at twice it" {
  (real, made) =
    (make_film(:viaduct, 590474), make_film(:viaduct, 590474, speed: each(0.5, 1.0, 2.0)))
  for barrel, (last_tenth, cue) in [(2, 0.7), (22, 2.7), (41, 4.6)] {
    for tenth in 0..=last_tenth {
      expect pose_of(made, barrel, F64(tenth) / 10.0) == pose_of(real, barrel, F64(tenth) / 10.0)
    }

    deck = fall_of(made, barrel).from.y
    expect pose_of(made, barrel, cue).center.y.is_near(deck, 1e-9)
    expect pose_of(made, barrel, cue + 0.02).center.y < deck - 1e-4
    expect made.takes[barrel].track.poses.size == 9 * 60 + 1
  }
}
