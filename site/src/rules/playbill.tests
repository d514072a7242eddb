test "three speed reels start too fast and three too slow, by the same amounts" (seed: Int) {
  true_paces = Playbill(seed).first_act.reels.map(reel => Int(reel.true_pace)).sorted()
  expect true_paces[2] < 0 < true_paces[3]
  expect true_paces == true_paces.reversed().map(notches => -notches)
}

test "no setting comes up twice in the first act" (seed: Int) {
  expect Set.of(Playbill(seed).first_act.reels.map(reel => reel.setting.name)).size == 6
}

test "one model looks too fast, one too slow and one just right" (seed: Int) {
  models = Playbill(seed).second_act.reels.filter(reel => reel.build != :full_size)
  speeds = models.map(reel => reel.build.screen_speed())
  expect speeds.size == 3
  expect speeds.any(speed => speed >= 1.5)
    and speeds.any(speed => speed <= 0.67)
    and speeds.has(1.0)
}

test "a reel's place in the show doesn't give away its answer" {
  playbills = List.filled_by(400, seed => Playbill(seed))
  for at in 0..reels_per_act {
    expect 160 < playbills.count(it => it.first_act.reels[at].opening_tempo() == :too_fast) < 240
    expect 160 < playbills.count(it => it.second_act.reels[at].build == :full_size) < 240
  }
}

test "a reel's setting doesn't give away its answer" {
  playbills = List.filled_by(400, seed => Playbill(seed))
  for setting in Setting.all {
    speed_reels =
      playbills.flat_map(it => it.first_act.reels.filter(reel => reel.setting == setting))
    expect is_about_half(speed_reels.count(reel => reel.true_pace > 0), speed_reels.size)
    trick_reels =
      playbills.flat_map(it => it.second_act.reels.filter(reel => reel.setting == setting))
    expect is_about_half(trick_reels.count(reel => reel.build == :full_size), trick_reels.size)
  }
}

fn is_about_half(part: Int, whole: Int) -> Bool { 4 * whole <= 10 * part <= 6 * whole }
