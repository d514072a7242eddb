// What each screen shows at this moment.
import ../art/backlot
import ../art/parade { parade }
import ../art/picture
import ../art/sketch { Sketch, Tint }
import ../art/wear
import ../cinema { Cinema }
import ../rules/gravity
import ../rules/reels { Build }

// The first screen has the film that's pedaled, and the second whatever explains it.
pub type Feed = first | second

pub fn tint(now: Cinema) -> Tint {
  if now.show.stage == :credits { :amber } else { now.projector.film.scene.tint }
}

pub fn Feed.sketch(self, now: Cinema) -> Sketch {
  // The set isn't shown until the answer is in, and never on the first screen.
  claim if self == :first or now.show.awaits_answer() { backlot.behind_the_scenes never called }

  // The film that's drawn is the one in the projector, and its dust doesn't keep the film's time.
  claim before picture.still(drawn, _) { identical(Frozen.of(drawn), now.projector.film) }
  claim before wear.add_dust(_, seconds) { identical(seconds, now.seconds_in_stage) }

  // On the first screen, the picture and its iris are both at the projector's place in the film.
  claim before picture.still(_, time) { self == :second or identical(time, now.projector.playhead) }
  claim before wear.add_iris(_, time) { self == :second or identical(time, now.projector.playhead) }

  // The intermission has no second projector.
  playhead = if self == :second and now.alongside is some(other) {
    other.playhead
  } else {
    now.projector.playhead
  }

  match (self, now.show.stage) {
    (:second, :intermission) => on_the_set(now, playhead, cinema.sample_build)
    (:second, :unmasking(call)) => on_the_set(now, playhead, call.reel.build)
    (:second, :credits) => parade(gravity.believed(now.show.guesses), now.seconds_in_stage)
    else => old_print(now, playhead)
  }
}

// Until a reel is answered, the picture depends on the film, the place in it and the clock, and on
// nothing else: not the true pace, the build, the gearing or the earlier answers.
pub proof fn gives_nothing_away(feed: Feed, one: Cinema, other: Cinema) {
  require one.show.awaits_answer() and other.show.awaits_answer()
  require identical(one.projector.film, other.projector.film)
  require identical(one.projector.playhead, other.projector.playhead)
  require identical(one.seconds_in_stage, other.seconds_in_stage)
  claim identical(feed.sketch(one), feed.sketch(other)) and tint(one) == tint(other)
}

fn on_the_set(now: Cinema, playhead: F64, build: Build) -> Sketch {
  backlot.behind_the_scenes(now.projector.film, playhead, build, now.seconds_in_stage)
}

fn old_print(now: Cinema, playhead: F64) -> Sketch {
  var it = picture.still(now.projector.film, playhead)
  wear.add_dust(edit it, now.seconds_in_stage)
  wear.add_iris(edit it, playhead)
  it
}
