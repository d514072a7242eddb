// Makes the film for a reel. A seed chooses how far off the camera stands, which way round the set
// is, and how high and how long things are, so no scene's timing can be learned by heart.
import random { Rng }
import ../film/film { Film }
import ../film/scene { Scene }
import ../rules/reels { Build, Setting }
import ./alley
import ./clock_tower
import ./harbor
import ./inn
import ./kitchen
import ./lighthouse
import ./viaduct
import ./warehouse

pub fn make_film(setting: Setting, seed: Int, build: Build = :full_size) -> Film {
  var rng = random.new(seed)
  var scene = stage(setting, edit rng)
  scene.is_mirrored = rng.chance(0.5)
  film.shoot(scene, build.scale(), seed)
}

// Nothing but its water tells a model's film from the real thing's.
pub proof fn only_the_water_differs(setting: Setting, seed: Int, build: Build) {
  claim if make_film(setting, seed) returns real
      and make_film(setting, seed, build: build) returns model {
    identical(model.scene, real.scene) and identical(model.takes, real.takes)
  }
}

fn stage(setting: Setting, edit rng: Rng) -> Scene {
  match setting {
    :kitchen => kitchen.stage(edit rng)
    :inn => inn.stage(edit rng)
    :alley => alley.stage(edit rng)
    :warehouse => warehouse.stage(edit rng)
    :clock_tower => clock_tower.stage(edit rng)
    :harbor => harbor.stage(edit rng)
    :viaduct => viaduct.stage(edit rng)
    :lighthouse => lighthouse.stage(edit rng)
  }
}
