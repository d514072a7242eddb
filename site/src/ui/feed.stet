// What each screen shows at this moment.
import ../art/backlot
import ../art/parade { parade }
import ../art/picture
import ../art/sketch { Sketch, Tint }
import ../art/wear
import ../cinema { Cinema }
import ../rules/gravity
import ../rules/reels { Build }

// The first screen has the film that's pedaled, and the second whatever explains it.
pub type Feed = first | second

pub fn tint(now: Cinema) -> Tint {
  if now.show.stage == :credits { :amber } else { now.projector.film.scene.tint }
}

pub fn Feed.sketch(self, now: Cinema) -> Sketch {
  // The intermission has no second projector.
  playhead = if self == :second and now.alongside is some(other) {
    other.playhead
  } else {
    now.projector.playhead
  }

  match (self, now.show.stage) {
    (:second, :intermission) => on_the_set(now, playhead, cinema.sample_build)
    (:second, :unmasking(call)) => on_the_set(now, playhead, call.reel.build)
    (:second, :credits) => parade(gravity.believed(now.show.guesses), now.seconds_in_stage)
    else => old_print(now, playhead)
  }
}

fn on_the_set(now: Cinema, playhead: F64, build: Build) -> Sketch {
  backlot.behind_the_scenes(now.projector.film, playhead, build, now.seconds_in_stage)
}

fn old_print(now: Cinema, playhead: F64) -> Sketch {
  var it = picture.still(now.projector.film, playhead)
  wear.add_dust(edit it, now.seconds_in_stage)
  wear.add_iris(edit it, playhead)
  it
}
