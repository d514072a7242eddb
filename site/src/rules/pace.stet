// How hard the rider pedals. A pace is counted in notches, and each notch multiplies the speed by
// the same factor, so that twice too fast and twice too slow are equally wrong.

pub const slowest = -30
pub const fastest = 30

// Every reel begins at this pace, so the controls never hint at which way to go.
pub const opening = 0

const notches_per_doubling = 24.0
const opening_cadence = 60.0

pub type Pace = Int where slowest <= it <= fastest

// How many times faster a film runs when the pace rises by this many notches.
pub fn speedup(notches: F64) -> F64 { (notches / notches_per_doubling).exp2() }

// Turns of the pedals in a minute.
pub fn cadence(pace: Pace) -> F64 { opening_cadence * speedup(F64(pace)) }

pub fn nearest_to(turns_a_minute: F64) -> Pace {
  notches = notches_per_doubling * (turns_a_minute / opening_cadence).log2()
  notches.round().to_int_clamped(slowest, fastest)
}

pub fn nudged(pace: Pace, notches: Int) -> Pace { (pace + notches).clamp(slowest, fastest) }

expect speedup(0.0) == 1.0 and speedup(24.0) == 2.0 and speedup(-24.0) == 0.5
expect cadence(opening) == 60.0 and cadence(24) == 120.0
expect nudged(3, -1) == 2 and nudged(fastest, 1) == fastest and nudged(slowest, -1) == slowest
