// What a logbook's answers say about the player's eye. Answers come oldest first.
import ./marks { Call, Guess }
import ./pace
import ./reels { Build, Motion }

// Improvement is judged by this many reels at each end.
pub const dozen = 12

const most_charted = 60

pub fn of_motion(guesses: [Guess], motion: Motion) -> List<Guess> {
  guesses.filter(guess => guess.reel.setting.motion() == motion)
}

// The mean miss in notches, ignoring direction, as the percentage that so many would be too fast.
pub fn typical_miss(guesses: [Guess]) -> F64 {
  require not guesses.is_empty()

  notches = F64(guesses.sum(guess => guess.error().abs())) / F64(guesses.size)
  (pace.speedup(notches) - 1.0) * 100.0
}

// The typical misses of the first dozen and the latest, once those have no reel in common.
pub fn first_and_latest_misses(guesses: [Guess]) -> (F64, F64)? {
  if guesses.size < 2 * dozen { return none }
  (typical_miss(guesses[..dozen]), typical_miss(guesses[guesses.size - dozen..]))
}

pub fn charted(guesses: [Guess]) -> List<Guess> { guesses[max(0, guesses.size - most_charted)..] }

pub table Trick | title: Str {
  full_size     | "Full size"
  too_fast      | "Too-fast models"
  too_slow      | "Too-slow models"
  well_slowed   | "Well slowed models"
}

fn trick_of(build: Build) -> Trick {
  if build == :full_size { return :full_size }
  match build.tempo() {
    :too_fast => :too_fast
    :too_slow => :too_slow
    :natural => :well_slowed
  }
}

// How many reels of this kind were called right, and how many were called.
pub fn tally(calls: [Call], trick: Trick) -> (Int, Int) {
  called = calls.filter(call => trick_of(call.reel.build) == trick)
  (called.count(call => call.is_right()), called.size)
}
