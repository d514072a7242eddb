// What a reel is. A speed reel asks for its natural speed, and a trick reel asks whether it's a
// model.
import json { Json }
import ./pace { Pace }

pub table Setting | title: Str {
  kitchen         | "Trouble in the Kitchen"
  inn             | "A Windy Night at the Inn"
  alley           | "No Ball Games"
  warehouse       | "This Side Up"
  clock_tower     | "Hanging About"
  harbor          | "Cargo Overboard"
  viaduct         | "The Late Freight"
  lighthouse      | "Rocks Ahead"
}

pub Setting is Json

// What a speed reel is judged by.
pub type Motion = fall | swing

pub fn Setting.motion(self) -> Motion {
  if self is :inn | :clock_tower { :swing } else { :fall }
}

// How a film's motion looks, given the sizes of the things in it.
pub type Tempo = too_slow | natural | too_fast

// How many times faster than life a film's action is at the opening pace.
pub type Speed = F64 where 0.33 <= it <= 3.0

// The film looks natural when it's pedaled at `true_pace`.
pub data SpeedReel { setting: Setting, seed: Int, true_pace: Pace }
pub SpeedReel is Json

pub fn SpeedReel.opening_speed(self) -> Speed {
  claim identical(result, pace.speedup(F64(-@true_pace)))

  pace.speedup(F64(pace.opening - @true_pace))
}

test "every reel that can be written has a speed that a film can be shot at" {
  reel = SpeedReel { setting: :inn, seed: 0, true_pace: each(pace.slowest..=pace.fastest) }
  expect (reel.opening_speed() * pace.speedup(F64(reel.true_pace))).is_near(1.0, 1e-12)
}

pub fn SpeedReel.opening_tempo(self) -> Tempo {
  // A reel that starts too fast is one that has to be pedaled slower.
  claim (result == :too_fast) == (@true_pace < pace.opening)
  claim (result == :too_slow) == (@true_pace > pace.opening)

  tempo_of(pace.opening - @true_pace)
}

// A model that's `haste` × `haste` times smaller than life gets through each fall and swing `haste`
// times sooner. The studio hides that by slowing the film `slowdown` times.
pub data Model { haste: Int, slowdown: Int } where 2 <= haste <= 6 and 2 <= slowdown <= 6
pub Model is Json

pub type Build = full_size | model(Model)
pub Build is Json

// How many times smaller than life the set is.
pub fn Build.scale(self) -> Int { @haste() * @haste() }

// How many times faster than life things moved on the set.
pub fn Build.haste(self) -> Int {
  if self is :model(model) { model.haste } else { 1 }
}

pub fn Build.slowdown(self) -> Int {
  if self is :model(model) { model.slowdown } else { 1 }
}

// How many times faster than life things move on the screen.
pub fn Build.screen_speed(self) -> Speed { F64(@haste()) / F64(@slowdown()) }

pub fn Build.tempo(self) -> Tempo {
  claim (result == :too_fast) == (@screen_speed() > 1.0)
  claim (result == :too_slow) == (@screen_speed() < 1.0)

  tempo_of(@haste() - @slowdown())
}

pub data TrickReel { setting: Setting, seed: Int, build: Build }
pub TrickReel is Json

pub fn tempo_of(excess: Int) -> Tempo {
  if excess > 0 { :too_fast } else if excess < 0 { :too_slow } else { :natural }
}
