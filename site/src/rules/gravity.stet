// The strength of gravity that a player's guesses point to, in m/s².
import ./marks { Guess }
import ./pace

pub const earth = 9.81

pub table World | title: Str | gravity: F64 {
  moon          | "the Moon" | 1.62
  mars          | "Mars"     | 3.71
  venus         | "Venus"    | 8.87
  earth         | "Earth"    | 9.81
  neptune       | "Neptune"  | 11.15
  jupiter       | "Jupiter"  | 24.79
}

// A film that runs twice as fast covers each fall in half the time, which takes four times the
// gravity.
pub fn at_speed(speed: F64) -> F64 { earth * speed * speed }

// How many times faster than life the player likes a film. Errors are averaged in notches, so that
// twice too fast and twice too slow cancel out.
pub fn favorite_speed(guesses: [Guess]) -> F64 {
  require not guesses.is_empty()

  pace.speedup(F64(guesses.sum(guess => guess.error())) / F64(guesses.size))
}

pub fn believed(guesses: [Guess]) -> F64 {
  require not guesses.is_empty()

  at_speed(favorite_speed(guesses))
}

// Whether the guesses agree well enough for their average to mean much. That's when the fastest is
// under one and a half times the slowest.
pub fn are_steady(guesses: [Guess]) -> Bool {
  guesses.all(one => guesses.all(other => one.error() - other.error() <= 14))
}

// The nearest by ratio.
pub fn nearest_world(gravity: F64) -> World {
  World.all.min_by(world => (world.gravity / gravity).ln().abs()) else panic("there are worlds")
}
