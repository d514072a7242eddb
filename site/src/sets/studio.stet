// Makes the film for a reel. A seed chooses how far off the camera stands, which way round the set
// is, and how high and how long things are, so no scene's timing can be learned by heart.
import random { Rng }
import ../film/film { Film }
import ../film/scene { Scene }
import ../rules/reels { Setting, Speed }
import ./alley
import ./clock_tower
import ./harbor
import ./inn
import ./kitchen
import ./lighthouse
import ./viaduct
import ./warehouse

// `scale` is how many times smaller than life the set is.
pub fn make_film(setting: Setting, seed: Int, speed: Speed = 1.0, scale: Int = 1) -> Film {
  var rng = random.new(seed)
  var scene = stage(setting, edit rng)
  scene.is_mirrored = rng.chance(0.5)
  film.shoot(scene, speed, scale, seed)
}

// A reel's answer never changes its scenery or its cues. At life's speed, nothing but its water
// tells a model's film from the real thing's.
pub proof fn only_speed_and_water_differ(setting: Setting, seed: Int, speed: Speed, scale: Int) {
  claim if make_film(setting, seed) returns real
      and make_film(setting, seed, speed: speed, scale: scale) returns other {
    identical(other.scene, real.scene) and if speed == 1.0 { identical(other.takes, real.takes) }
  }
}

fn stage(setting: Setting, edit rng: Rng) -> Scene {
  match setting {
    :kitchen => kitchen.stage(edit rng)
    :inn => inn.stage(edit rng)
    :alley => alley.stage(edit rng)
    :warehouse => warehouse.stage(edit rng)
    :clock_tower => clock_tower.stage(edit rng)
    :harbor => harbor.stage(edit rng)
    :viaduct => viaduct.stage(edit rng)
    :lighthouse => lighthouse.stage(edit rng)
  }
}
