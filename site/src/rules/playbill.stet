// The twelve reels of one show, or those of a drill, which are drawn from a seed.
import json { Json }
import random { Rng }
import ./pace { Pace }
import ./reels { Build, Model, Motion, Setting, SpeedReel, TrickReel }

// In a show, and in a drill of models.
pub const reels_per_act = 6

pub const shortest_drill = 4
pub const longest_drill = 12

// A number of speed reels. An odd one couldn't start too fast and too slow in equal numbers.
pub type ActLength = Int where shortest_drill <= it <= longest_drill and it % 2 == 0

// How many notches a speed reel starts from its true pace.
pub const nearest_start = 9
const farthest_start = 24

const scene_seeds = 1_000_000

const speed_settings: [Setting; 6] = [:kitchen, :inn, :alley, :warehouse, :clock_tower, :harbor]

pub type Playbill { pub readonly first_act: SpeedAct, pub readonly second_act: TrickAct }
  claim @first_act.reels.size == reels_per_act

pub fn Playbill.new(seed: Int) -> Playbill {
  var rng = random.new(seed)
  Playbill { first_act: SpeedAct(edit rng, speed_settings), second_act: TrickAct(edit rng) }
}

pub type Drill = falls | swings | models
pub Drill is Json

// A drill as it's asked for. The logbook saves only its kind.
pub type DrillPlan = falls(ActLength) | swings(ActLength) | models

pub table DrillPlan.kind(self) -> Drill {
  :falls(_)  => :falls
  :swings(_) => :swings
  :models    => :models
}

pub fn DrillPlan.length(self) -> Int {
  if self is :falls(length) | :swings(length) { length } else { reels_per_act }
}

// A drill is a single act, so whatever is claimed of an act holds for a drill too.
pub type Program = show(Playbill) | speed_drill(SpeedAct) | model_drill(TrickAct)

// The program is of the kind, the length and the settings that were asked for.
pub spec fn is_as_asked(program: Program, drill: DrillPlan?) -> Bool {
  match (program, drill) {
    (:show(_), none) | (:model_drill(_), some(:models)) => true
    (:speed_drill(act), some(:falls(length))) => {
      act.reels.size == length and has_just(act, [:kitchen, :alley, :warehouse, :harbor])
    }
    (:speed_drill(act), some(:swings(length))) => {
      act.reels.size == length and has_just(act, [:inn, :clock_tower])
    }
    else => false
  }
}

// Each of the settings comes up at least once, and no other does.
spec fn has_just(act: SpeedAct, settings: [Setting]) -> Bool {
  every setting: Setting {
    settings.has(setting) == any reel in act.reels { reel.setting == setting }
  }
}

pub fn Program.new(seed: Int, drill: DrillPlan?) -> Program {
  claim is_as_asked(result, drill)

  plan = drill else return :show(Playbill(seed))

  // A stream of its own keeps a drill from telling anything about the show that has its seed.
  var rng = random.stream(seed, 1 + Int(plan.kind()))
  match plan {
    :falls(length) => :speed_drill(SpeedAct.drilling(edit rng, :fall, length))
    :swings(length) => :speed_drill(SpeedAct.drilling(edit rng, :swing, length))
    :models => :model_drill(TrickAct(edit rng))
  }
}

pub fn Program.speed_reels(self) -> List<SpeedReel> {
  match self {
    :show(playbill) => playbill.first_act.reels
    :speed_drill(act) => act.reels
    :model_drill(_) => []
  }
}

pub fn Program.trick_reels(self) -> List<TrickReel> {
  match self {
    :show(playbill) => playbill.second_act.reels
    :speed_drill(_) => []
    :model_drill(act) => act.reels
  }
}

// A show's first act, or a drill of falls or swings.
pub type SpeedAct { pub readonly reels: List<SpeedReel> }
  // Reels start too fast and too slow in equal numbers.
  claim 2 * @reels.count(reel => reel.opening_tempo() == :too_fast) == @reels.size
  claim 2 * @reels.count(reel => reel.opening_tempo() == :too_slow) == @reels.size
  // Every reel needs pedaling, and can be overshot.
  claim every reel in @reels { nearest_start <= reel.true_pace.abs() <= farthest_start }

// It has a reel for each of the settings.
fn SpeedAct.new(edit rng: Rng, take settings: List<Setting>) -> SpeedAct {
  proved require settings.size % 2 == 0
  claim result.reels.size == old settings.size and has_just(result, old settings)

  rng.shuffle(edit settings)

  // Each distance is drawn on its own, so that earlier answers don't tell a later one.
  distances = List.filled_by(settings.size, _ => rng.between(nearest_start, farthest_start))
  var reels = List<SpeedReel>()
  for at, setting in settings {
    invariant reels.size == at and every i, reel in reels { reel.setting == settings[i] }
    invariant every reel in reels { nearest_start <= reel.true_pace.abs() <= farthest_start }
    invariant reels.count(reel => reel.opening_tempo() == :too_fast) == at / 2
    invariant reels.count(reel => reel.opening_tempo() == :too_slow) == (at + 1) / 2

    true_pace = if at % 2 == 0 { distances[at] } else { -distances[at] }
    reels.push(speed_reel(edit rng, setting, true_pace))
  }

  rng.shuffle(edit reels)
  SpeedAct { reels }
}

// Each setting that has this motion comes up once, and takes its chance for the other places.
fn SpeedAct.drilling(edit rng: Rng, motion: Motion, length: ActLength) -> SpeedAct {
  fitting = speed_settings.filter(setting => setting.motion() == motion)
  repeats = List.filled_by(length - fitting.size, _ => fitting[rng.below(fitting.size)])
  SpeedAct(edit rng, fitting + repeats)
}

fn speed_reel(edit rng: Rng, setting: Setting, true_pace: Pace) -> SpeedReel {
  SpeedReel { setting, seed: rng.below(scene_seeds), true_pace }
}

// A show's second act, or a drill of models.
pub type TrickAct { pub readonly reels: List<TrickReel> }
  claim @reels.size == reels_per_act
  // These reels too are too fast and too slow in equal numbers.
  claim @reels.count(reel => reel.build.tempo() == :too_fast) == 1
  claim @reels.count(reel => reel.build.tempo() == :too_slow) == 1
  // Always giving the same answer is no better than tossing a coin.
  claim @reels.count(reel => reel.build == :full_size) == 3

// The two badly timed models are large, so their timing is the clue. The well timed one is tiny, so
// its drops of water give it away. That's why each of these settings has a splash.
fn TrickAct.new(edit rng: Rng) -> TrickAct {
  var settings: [Setting; 6] = [:viaduct, :viaduct, :lighthouse, :lighthouse, :harbor, :harbor]
  rng.shuffle(edit settings)

  hurried = Model { haste: rng.between(3, 4), slowdown: 2 }
  dreamy = Model { haste: 2, slowdown: rng.between(3, 4) }
  tiny = rng.between(5, 6)
  var reels: List<TrickReel> = [
    trick_reel(edit rng, settings[0], :full_size),
    trick_reel(edit rng, settings[1], :full_size),
    trick_reel(edit rng, settings[2], :full_size),
    trick_reel(edit rng, settings[3], :model(hurried)),
    trick_reel(edit rng, settings[4], :model(dreamy)),
    trick_reel(edit rng, settings[5], :model(Model { haste: tiny, slowdown: tiny })),
  ]
  prove reels.count(reel => reel.build.tempo() == :too_fast) == 1
  prove reels.count(reel => reel.build.tempo() == :too_slow) == 1
  prove reels.count(reel => reel.build == :full_size) == 3
  rng.shuffle(edit reels)
  TrickAct { reels }
}

fn trick_reel(edit rng: Rng, setting: Setting, build: Build) -> TrickReel {
  TrickReel { setting, seed: rng.below(scene_seeds), build }
}
