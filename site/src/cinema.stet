// The whole game as one plain value: a show, and the projectors that play its reels.
import ./film/film
import ./film/projector { Projector }
import ./rules/marks { Verdict }
import ./rules/pace { Pace }
import ./rules/playbill { DrillPlan }
import ./rules/reels { Build, Model, SpeedReel, TrickReel }
import ./rules/show { Show }
import ./sets/studio

// The model that's shown in the intermission.
pub const sample_build = Build.model(Model { haste: 4, slowdown: 4 })

// For this many seconds a new stage takes no answer, so that a key pressed twice can't skip it.
const settling_time = 0.5

// `projector` is the one that the audience pedals, and `alongside` shows the truth next to it.
pub type Cinema {
  pub readonly show: Show,
  pub readonly projector: Projector,
  pub readonly alongside: Projector?,
  pub readonly seconds_in_stage: F64,
}
  // There's a second screen just when an answer has been given, and it shows the very same film.
  claim (@alongside is not none) == (@show.stage is :comparing(_) | :unmasking(_))
  claim if @alongside is some(other) { identical(other.film, @projector.film) }
  // The pedals turn every reel alike, whatever its answer is.
  claim @projector.gearing == 1
  // A reel plays its own film, shot at the speed that the playbill gives, for as long as it's on.
  claim match @show.stage {
    :pedaling(reel) => plays_speed_reel(@projector, reel)
    :comparing(guess) => plays_speed_reel(@projector, guess.reel) and @projector.pace == guess.pace
    :judging(reel) => plays_trick_reel(@projector, reel)
    :unmasking(call) => plays_trick_reel(@projector, call.reel)
    :title | :intermission | :credits | :drill_end => true
  }
  // The second screen keeps to the true pace, or undoes the studio's slowing.
  claim match (@show.stage, @alongside) {
    (:comparing(guess), some(other)) => other.pace == guess.reel.true_pace and other.gearing == 1
    (:unmasking(call), some(other)) => {
      other.pace == pace.opening and other.gearing == call.reel.build.slowdown()
    }
    else => true
  }

spec fn plays_speed_reel(projector: Projector, reel: SpeedReel) -> Bool {
  made = studio.make_film(reel.setting, reel.seed, speed: reel.opening_speed())
  identical(projector.film, Frozen.of(made))
}

spec fn plays_trick_reel(projector: Projector, reel: TrickReel) -> Bool {
  (speed, scale) = (reel.build.screen_speed(), reel.build.scale())
  made = studio.make_film(reel.setting, reel.seed, speed: speed, scale: scale)
  identical(projector.film, Frozen.of(made)) and projector.pace == pace.opening
}

// The title plays a practice film, which isn't scored and opens at its natural speed.
pub fn Cinema.new(seed: Int, drill: DrillPlan? = none) -> Cinema {
  claim result.show.drill == drill
  claim film.shoot.calls.size <= 1

  practice = Projector(Frozen.of(studio.make_film(:alley, seed)))
  Cinema {
    show: Show(seed, drill: drill),
    projector: practice,
    alongside: none,
    seconds_in_stage: settling_time,
  }
}

pub fn Cinema.can_pedal(self) -> Bool { @show.stage is :title | :pedaling(_) }

pub fn Cinema.is_settled(self) -> Bool { @seconds_in_stage >= settling_time }

pub fn Cinema.pedal(edit self, new_pace: Pace) {
  // Pedaling changes the pace, and not the film, the place in it or the answers.
  spec is_free = old @show.stage is :title | :pedaling(_)
  claim @projector.pace == if is_free { new_pace } else { old @projector.pace }
  claim identical(@projector.film, old @projector.film)
  claim identical(@projector.gearing, old @projector.gearing)
  claim identical(@projector.playhead, old @projector.playhead)
  claim identical(@show, old @show) and identical(@alongside, old @alongside)
  claim film.shoot never called

  if @can_pedal() { @projector.pedal(new_pace) }
}

pub fn Cinema.run(edit self, seconds: F64) {
  claim identical(@projector.film, old @projector.film) and identical(@show, old @show)
  claim @projector.pace == old @projector.pace
  claim identical(@seconds_in_stage, old @seconds_in_stage + seconds)
  claim film.shoot never called

  @seconds_in_stage += seconds
  _ = @projector.run(seconds)
  if edit @alongside is some(other) {
    // Two speeds are easiest to compare when both films keep starting together.
    if other.run(seconds) and @show.stage is :comparing(_) {
      seconds_since_start = other.playhead / other.rate()
      @projector.rewind()
      _ = @projector.run(seconds_since_start)
    }
  }
}

// At the same pace, any two reels that await an answer get through their films together. So a
// stopwatch learns nothing from the loop.
pub proof fn reels_keep_the_same_time(one: Cinema, other: Cinema, seconds: F64) {
  require one.show.awaits_answer() and other.show.awaits_answer()
  require one.projector.pace == other.projector.pace
  require identical(one.projector.playhead, other.projector.playhead)
  claim identical(playhead_after(one, seconds), playhead_after(other, seconds))
}

spec fn playhead_after(cinema: Cinema, seconds: F64) -> F64 {
  var later = cinema
  later.run(seconds)
  later.projector.playhead
}

// Moves on from a stage that isn't waiting for an answer. Only this puts a new film in.
pub fn Cinema.go_on(edit self) {
  claim if old @show.stage is :pedaling(_) | :judging(_) { identical(self, old self) }
  claim if old @is_settled()
      and old @show.stage is not :pedaling(_) | :judging(_) | :credits | :drill_end {
    @show.stage != old @show.stage
  }

  claim film.shoot.calls.size <= 1
  claim if @show.stage == old @show.stage { film.shoot never called }
  claim @show.program == old @show.program and @show.drill == old @show.drill
  claim @show.guesses == old @show.guesses and @show.calls == old @show.calls

  // Every reel opens with the pedals in the same place, whatever its answer is.
  claim if old @show.stage is not :pedaling(_) and @show.stage is :pedaling(_) {
    @projector.pace == pace.opening and @projector.playhead == 0.0
  }

  if not @is_settled() or @show.stage is :pedaling(_) | :judging(_) | :credits | :drill_end {
    return
  }

  @show.go_on()
  @alongside = none
  @seconds_in_stage = 0.0
  match @show.stage {
    :pedaling(reel) => @projector = thread_speed_reel(reel)
    :judging(reel) => @projector = thread_trick_reel(reel)
    :intermission => {
      @projector =
        thread_trick_reel(TrickReel { setting: :lighthouse, seed: 0, build: sample_build })
    }
    // The rider and the pianist follow the pace, and would otherwise keep to the last guess.
    :drill_end => @projector.pedal(pace.opening)
    else => return
  }
}

fn thread_speed_reel(reel: SpeedReel) -> Projector {
  Projector(Frozen.of(studio.make_film(reel.setting, reel.seed, speed: reel.opening_speed())))
}

fn thread_trick_reel(reel: TrickReel) -> Projector {
  (speed, scale) = (reel.build.screen_speed(), reel.build.scale())
  Projector(Frozen.of(studio.make_film(reel.setting, reel.seed, speed: speed, scale: scale)))
}

// Takes the pace that's being pedaled as the guess, and starts the true speed alongside.
pub fn Cinema.guess(edit self) {
  claim identical(@projector.film, old @projector.film)
  claim if old @is_settled() and old @show.stage is :pedaling(reel) {
    @show.stage == :comparing(marks.Guess { reel, pace: @projector.pace })
      and @projector.pace == old @projector.pace
  } else {
    identical(self, old self)
  }

  :pedaling(reel) = @show.stage else return
  if not @is_settled() { return }
  var truth = Projector(@projector.film)
  truth.pedal(reel.true_pace)
  @show.guess(@projector.pace)
  @projector.rewind()
  @alongside = truth
  @seconds_in_stage = 0.0
}

// Takes a verdict, and starts the film alongside at the speed that it happened on the set.
pub fn Cinema.call(edit self, verdict: Verdict) {
  claim identical(@projector.film, old @projector.film)
  claim if old @is_settled() and old @show.stage is :judging(reel) {
    @show.stage == :unmasking(marks.Call { reel, verdict })
  } else {
    identical(self, old self)
  }

  :judging(reel) = @show.stage else return
  if not @is_settled() { return }
  @show.call(verdict)
  @projector.rewind()
  @alongside = Projector(@projector.film, gearing: reel.build.slowdown())
  @seconds_in_stage = 0.0
}
