// A scene as it's staged, before any film is shot.
import random { Rng }
import ../art/sketch { Sketch, Tint }
import ./blocking { Blocking }
import ./stunts { Stunt }

// The scenery is always drawn behind the yardstick and the stunts, so it can't hide them.
pub data Scene {
  blocking: Blocking,
  extras: List<Stunt>,
  scenery: Sketch,
  tint: Tint,
  is_mirrored: Bool = false,
}

pub fn Scene.stunts(self) -> List<Stunt> { [@blocking.lead] + @extras }

// A random measurement from `low` to `high`.
pub fn vary(edit rng: Rng, low: F64, high: F64) -> F64 {
  require -100.0 <= low <= high <= 100.0
  claim low <= result <= high

  (low + (high - low) * rng.float()).clamp(low, high)
}
