// The player's answers, and the stars that they earn.
import json { Json }
import ./pace { Pace }
import ./playbill { reels_per_act }
import ./reels { SpeedReel, Tempo, TrickReel }

pub const stars_per_guess = 3
pub const stars_per_call = 2

// What a whole show can earn, with an act of each kind of reel.
pub type Score = Int where 0 <= it <= reels_per_act * (stars_per_guess + stars_per_call)

// The pace that the player settled on for a speed reel.
pub data Guess { reel: SpeedReel, pace: Pace }
pub Guess is Json

// In notches, and above zero if the film ran too fast.
pub fn Guess.error(self) -> Int { @pace - @reel.true_pace }

pub fn Guess.tempo(self) -> Tempo { reels.tempo_of(@error()) }

// How many times faster than life the film ran.
pub fn Guess.speed(self) -> F64 { pace.speedup(F64(@error())) }

pub fn Guess.stars(self) -> Int {
  claim 0 <= result <= stars_per_guess
  claim if @pace == @reel.true_pace { result == stars_per_guess }

  match @error().abs() {
    0..=2 => 3
    3..=5 => 2
    6..=8 => 1
    else => 0
  }
}

pub proof fn closer_never_earns_less(reel: SpeedReel, closer: Pace, farther: Pace) {
  require (closer - reel.true_pace).abs() <= (farther - reel.true_pace).abs()
  claim Guess { reel, pace: closer }.stars() >= Guess { reel, pace: farther }.stars()
}

pub proof fn not_pedaling_earns_nothing(act: playbill.SpeedAct) {
  claim every reel in act.reels { Guess { reel, pace: pace.opening }.stars() == 0 }
}

// The pedals go far enough past any reel's true pace, on both sides, to lose a star.
pub proof fn every_reel_can_be_overshot(act: playbill.SpeedAct) {
  claim every reel in act.reels {
    pace.slowest < reel.true_pace < pace.fastest
      and Guess { reel, pace: pace.slowest }.stars() < stars_per_guess
      and Guess { reel, pace: pace.fastest }.stars() < stars_per_guess
  }
}

pub type Verdict = full_size | model
pub Verdict is Json

// What the player took a trick reel to be.
pub data Call { reel: TrickReel, verdict: Verdict }
pub Call is Json

pub fn Call.is_right(self) -> Bool {
  claim result == ((@verdict == :model) == (@reel.build.scale() > 1))

  match @reel.build {
    :full_size => @verdict == :full_size
    :model(_) => @verdict == :model
  }
}

pub fn Call.stars(self) -> Int {
  if @is_right() { stars_per_call } else { 0 }
}

pub type Answer = guess(Guess) | call(Call)
pub Answer is Json
