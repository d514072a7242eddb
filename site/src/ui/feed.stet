// What a screen can show, and how that looks at this moment.
import ../art/backlot
import ../art/parade { parade }
import ../art/picture
import ../art/sketch { Sketch, Tint }
import ../art/wear
import ../cinema { Cinema }
import ../film/film { Film }
import ../rules/reels { Build }

pub type Feed = pedaled | true_speed | backlot(Build) | parade(believed: F64)

pub fn Feed.tint(self, now: Cinema) -> Tint {
  if self is :parade(_) { :amber } else { now.projector.film.scene.tint }
}

pub fn Feed.sketch(self, now: Cinema) -> Sketch {
  (film, seconds) = (now.projector.film, now.seconds_in_stage)

  // The intermission shows a backlot with no second projector.
  second_playhead = now.alongside?.playhead else now.projector.playhead
  match self {
    :pedaled => old_print(film, now.projector.playhead, seconds)
    :true_speed => old_print(film, second_playhead, seconds)
    :backlot(build) => backlot.behind_the_scenes(film, second_playhead, build, seconds)
    :parade(believed) => parade(believed, seconds)
  }
}

fn old_print(film: Film, playhead: F64, seconds: F64) -> Sketch {
  var it = picture.still(film, playhead)
  wear.add_dust(edit it, seconds)
  wear.add_iris(edit it, playhead)
  it
}
