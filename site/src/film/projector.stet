// Plays a finished film in a loop. Its speed is the only thing that the pedals reach.
import ../rules/pace { Pace }
import ./film { Film }

// `gearing` is how many times faster it runs than the pedals alone would turn it, and `playhead` is
// in the film's seconds.
pub type Projector {
  pub readonly film: Frozen<Film>,
  pub readonly gearing: Int,
  pub readonly pace: Pace,
  pub readonly playhead: F64,
}

pub fn Projector.new(take film: Frozen<Film>, gearing: Int = 1) -> Projector {
  Projector { film, gearing, pace: pace.opening, playhead: 0.0 }
}

// How many of the film's seconds go by in one of the clock's.
pub fn Projector.rate(self) -> F64 { F64(@gearing) * pace.speedup(F64(@pace)) }

pub fn Projector.pedal(edit self, new_pace: Pace) { @pace = new_pace }

// Returns true if the film came round to its start.
pub fn Projector.run(edit self, seconds: F64) -> Bool {
  reached = @playhead + seconds * @rate()
  @playhead = reached.floor_mod(film.length)
  reached >= film.length
}

pub fn Projector.rewind(edit self) { @playhead = 0.0 }
