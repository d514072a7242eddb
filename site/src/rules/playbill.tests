import codec
import json
import sha256
import ./marks { Guess }

fn true_paces(seed: Int) -> List<Int> {
  Playbill(seed).first_act.reels.map(reel => Int(reel.true_pace))
}

test "three speed reels start too fast and three too slow" (seed: Int) {
  sorted = true_paces(seed).sorted()
  expect sorted[2] < 0 < sorted[3]
}

test "in 400 shows, each distance from 9 to 24 comes up about as often, and no other does" {
  acts = List.filled_by(400, seed => true_paces(seed))
  expect acts.all(act => act.count(it => it < 0) == 3 and act.count(it => it > 0) == 3)
  distances = acts.flat_map(act => act.map(it => it.abs()))
  expect distances.all(distance => 9 <= distance <= 24)
  for distance in 9..=24 { expect 100 <= distances.count(it => it == distance) <= 200 }
  expect acts.count(act => act.sum() == 0) < 40
}

// There are 256 pairs of distances, so each should come up about 40 times.
test "no reel's distance tells anything of another's" {
  acts = List.filled_by(10_240, seed => true_paces(seed))
  for later in 1..reels_per_act {
    for earlier in 0..later {
      var counts = List.filled(256, 0)
      for act in acts {
        counts[16 * (act[earlier].abs() - 9) + act[later].abs() - 9] += 1
      }

      expect counts.all(count => 15 <= count <= 70)
    }
  }
}

test "judging only the direction averages under 12.5 of 18 stars, whatever distance is set" {
  all = List.filled_by(400, seed => Playbill(seed)).flat_map(it => it.first_act.reels)
  for distance in 0..=pace.fastest {
    stars = all.sum(reel => {
      Guess { reel, pace: if reel.true_pace > 0 { distance } else { -distance } }.stars()
    })

    expect F64(stars) / 400.0 < 12.5
  }
}

test "no setting comes up twice in the first act" (seed: Int) {
  expect Set.of(Playbill(seed).first_act.reels.map(reel => reel.setting.name)).size == 6
}

test "one model looks too fast, one too slow and one just right" (seed: Int) {
  models = Playbill(seed).second_act.reels.filter(reel => reel.build != :full_size)
  speeds = models.map(reel => reel.build.screen_speed())
  expect speeds.size == 3
  expect speeds.any(speed => speed >= 1.5)
    and speeds.any(speed => speed <= 0.67)
    and speeds.has(1.0)
}

test "a reel's place in the show doesn't give away its answer" {
  playbills = List.filled_by(400, seed => Playbill(seed))
  for at in 0..reels_per_act {
    expect 160 < playbills.count(it => it.first_act.reels[at].opening_tempo() == :too_fast) < 240
    expect 160 < playbills.count(it => it.second_act.reels[at].build == :full_size) < 240
  }
}

test "a reel's setting doesn't give away its answer" {
  playbills = List.filled_by(400, seed => Playbill(seed))
  for setting in Setting.all {
    speed_reels =
      playbills.flat_map(it => it.first_act.reels.filter(reel => reel.setting == setting))
    expect is_about_half(speed_reels.count(reel => reel.true_pace > 0), speed_reels.size)
    trick_reels =
      playbills.flat_map(it => it.second_act.reels.filter(reel => reel.setting == setting))
    expect is_about_half(trick_reels.count(reel => reel.build == :full_size), trick_reels.size)
  }
}

fn is_about_half(part: Int, whole: Int) -> Bool { 4 * whole <= 10 * part <= 6 * whole }

fn drill_reels(seed: Int, drill: DrillPlan) -> List<SpeedReel> {
  Program(seed, drill).speed_reels()
}

test "a speed drill is as long as asked, in all of its own settings and no other" (seed: Int) {
  length = each(4, 6, 8, 10, 12)
  (drill, expected) = each(
    (DrillPlan.falls(length), "alley harbor kitchen warehouse"),
    (DrillPlan.swings(length), "clock_tower inn"),
  )
  names = drill_reels(seed, drill).map(reel => reel.setting.name)
  expect names.size == length and Program(seed, drill).trick_reels().is_empty()
  expect names.all(name => expected.contains(name))
  expect expected.words().all(name => names.has(name))
}

test "a speed drill starts half its reels too fast and half too slow, by 9 to 24" (seed: Int) {
  length = each(4, 6, 8, 10, 12)
  reels = drill_reels(seed, each(:falls(length), :swings(length)))
  expect reels.count(reel => -24 <= reel.true_pace <= -9) == length / 2
  expect reels.count(reel => 9 <= reel.true_pace <= 24) == length / 2
}

test "in a speed drill, a reel's place, its setting and a repeat of that tell nothing" {
  length = each(4, 6, 8, 10, 12)
  (drill, settings) = each((DrillPlan.falls(length), 4), (DrillPlan.swings(length), 2))
  acts = List.filled_by(800, seed => drill_reels(seed, drill))
  for at in 0..length {
    expect is_about_half(acts.count(act => act[at].true_pace > 0), acts.size)
    expect Set.of(acts.map(act => act[at].setting)).size == settings
    expect Set.of(acts.map(act => act[at].true_pace)).size == 32
  }

  for setting in Setting.all {
    reels = acts.flat_map(act => act.filter(reel => reel.setting == setting))
    expect is_about_half(reels.count(reel => reel.true_pace > 0), reels.size)
  }

  // A drill of four falls has no setting twice.
  twins = acts.filter(act => act[0].setting == act[1].setting)
  expect twins.is_empty() == (length == settings)
  if twins.is_empty() { return }

  // Just under half of the others go the first reel's way, whether or not they share its setting.
  alike = twins.count(act => act[0].opening_tempo() == act[1].opening_tempo())
  expect (F64(alike) / F64(twins.size)).is_near(F64(length / 2 - 1) / F64(length - 1), 0.1)
}

test "the models drill is an act of trick reels, and no drill has its seed's show's reels" (
  seed: Int,
) {
  (drill, playbill) = (Program(seed, :models), Playbill(seed))
  expect drill.speed_reels().is_empty() and drill.trick_reels().size == 6
  expect drill.trick_reels().count(reel => reel.build == :full_size) == 3
  expect drill.trick_reels().all(reel => not playbill.second_act.reels.has(reel))
  length = each(4, 6, 8, 10, 12)
  reels = drill_reels(seed, each(:falls(length), :swings(length)))
  expect reels.all(reel => not playbill.first_act.reels.has(reel))
}

test "show numbers give the reels that they always have" {
  expect true_paces(7) == [-17, -9, -15, 11, 22, 10]
  expect true_paces(137) == [-19, 19, 15, -13, 19, -12]
  expect Program(7, none) == :show(Playbill(7))
}

// People share show numbers, and logbooks name reels by them, so this sum must never change.
test "the first thousand shows keep every reel's setting, scene and answer" {
  var hash = sha256.Sha256()
  for number in 0..1000 {
    playbill = Playbill(number)
    hash.add(json.encode(playbill.first_act.reels) + json.encode(playbill.second_act.reels))
  }

  expect codec.hex(hash.digest())
    == "0ce1d87ff52497b6eca1bb7d3e7c5ff2c44a632ba4d1a04c359f30dfa64d4b0e"
}
