// The twelve reels of one show, or the six of a drill, which are drawn from a seed.
import json { Json }
import random { Rng }
import ./pace { Pace }
import ./reels { Build, Model, Motion, Setting, SpeedReel, TrickReel }

pub const reels_per_act = 6

// How many notches a speed reel starts from its true pace.
pub const nearest_start = 9
const farthest_start = 24

const scene_seeds = 1_000_000

const first_act_settings: [Setting; 6] = [:kitchen, :inn, :alley, :warehouse, :clock_tower, :harbor]

pub data Playbill { first_act: FirstAct, second_act: SecondAct }

pub fn Playbill.new(seed: Int) -> Playbill {
  var rng = random.new(seed)
  Playbill { first_act: FirstAct(edit rng, first_act_settings), second_act: SecondAct(edit rng) }
}

pub type Drill = falls | swings | models
pub Drill is Json

// A drill is a single act, so whatever is claimed of an act holds for a drill too.
pub type Program = show(Playbill) | speed_drill(FirstAct) | model_drill(SecondAct)

pub fn Program.new(seed: Int, drill: Drill?) -> Program {
  claim (result is :show(_)) == (drill is none)

  kind = drill else return :show(Playbill(seed))

  // A stream of its own keeps a drill from telling anything about the show that has its seed.
  var rng = random.stream(seed, 1 + Int(kind))
  match kind {
    :falls => :speed_drill(FirstAct.drilling(edit rng, :fall))
    :swings => :speed_drill(FirstAct.drilling(edit rng, :swing))
    :models => :model_drill(SecondAct(edit rng))
  }
}

pub fn Program.speed_reels(self) -> List<SpeedReel> {
  match self {
    :show(playbill) => playbill.first_act.reels
    :speed_drill(act) => act.reels
    :model_drill(_) => []
  }
}

pub fn Program.trick_reels(self) -> List<TrickReel> {
  match self {
    :show(playbill) => playbill.second_act.reels
    :speed_drill(_) => []
    :model_drill(act) => act.reels
  }
}

pub type FirstAct { pub readonly reels: List<SpeedReel> }
  claim @reels.size == reels_per_act
  // Reels start too fast and too slow in equal numbers.
  claim @reels.count(reel => reel.opening_tempo() == :too_fast) == 3
  claim @reels.count(reel => reel.opening_tempo() == :too_slow) == 3
  // Every reel needs pedaling, and can be overshot.
  claim every reel in @reels { nearest_start <= reel.true_pace.abs() <= farthest_start }

fn FirstAct.new(edit rng: Rng, take settings: [Setting; 6]) -> FirstAct {
  rng.shuffle(edit settings)

  // Each distance is drawn on its own, so that earlier answers don't tell a later one.
  distances = List.filled_by(reels_per_act, _ => rng.between(nearest_start, farthest_start))
  var reels: List<SpeedReel> = [
    speed_reel(edit rng, settings[0], distances[0]),
    speed_reel(edit rng, settings[1], -distances[1]),
    speed_reel(edit rng, settings[2], distances[2]),
    speed_reel(edit rng, settings[3], -distances[3]),
    speed_reel(edit rng, settings[4], distances[4]),
    speed_reel(edit rng, settings[5], -distances[5]),
  ]
  prove reels.count(reel => reel.opening_tempo() == :too_fast) == 3
  prove reels.count(reel => reel.opening_tempo() == :too_slow) == 3
  rng.shuffle(edit reels)
  FirstAct { reels }
}

// Each setting that has this motion comes up once, and takes its chance for the other places.
fn FirstAct.drilling(edit rng: Rng, motion: Motion) -> FirstAct {
  fitting = first_act_settings.filter(setting => setting.motion() == motion)
  var settings = first_act_settings
  for edit setting in settings {
    if setting.motion() != motion { setting = fitting[rng.below(fitting.size)] }
  }

  FirstAct(edit rng, settings)
}

fn speed_reel(edit rng: Rng, setting: Setting, true_pace: Pace) -> SpeedReel {
  SpeedReel { setting, seed: rng.below(scene_seeds), true_pace }
}

pub type SecondAct { pub readonly reels: List<TrickReel> }
  claim @reels.size == reels_per_act
  // These reels too are too fast and too slow in equal numbers.
  claim @reels.count(reel => reel.build.tempo() == :too_fast) == 1
  claim @reels.count(reel => reel.build.tempo() == :too_slow) == 1
  // Always giving the same answer is no better than tossing a coin.
  claim @reels.count(reel => reel.build == :full_size) == 3

// The two badly timed models are large, so their timing is the clue. The well timed one is tiny, so
// its drops of water give it away. That's why each of these settings has a splash.
fn SecondAct.new(edit rng: Rng) -> SecondAct {
  var settings: [Setting; 6] = [:viaduct, :viaduct, :lighthouse, :lighthouse, :harbor, :harbor]
  rng.shuffle(edit settings)

  hurried = Model { haste: rng.between(3, 4), slowdown: 2 }
  dreamy = Model { haste: 2, slowdown: rng.between(3, 4) }
  tiny = rng.between(5, 6)
  var reels: List<TrickReel> = [
    trick_reel(edit rng, settings[0], :full_size),
    trick_reel(edit rng, settings[1], :full_size),
    trick_reel(edit rng, settings[2], :full_size),
    trick_reel(edit rng, settings[3], :model(hurried)),
    trick_reel(edit rng, settings[4], :model(dreamy)),
    trick_reel(edit rng, settings[5], :model(Model { haste: tiny, slowdown: tiny })),
  ]
  prove reels.count(reel => reel.build.tempo() == :too_fast) == 1
  prove reels.count(reel => reel.build.tempo() == :too_slow) == 1
  prove reels.count(reel => reel.build == :full_size) == 3
  rng.shuffle(edit reels)
  SecondAct { reels }
}

fn trick_reel(edit rng: Rng, setting: Setting, build: Build) -> TrickReel {
  TrickReel { setting, seed: rng.below(scene_seeds), build }
}
