fn right_verdict(reel: TrickReel) -> Verdict {
  if reel.build == :full_size { :full_size } else { :model }
}

test "a perfect show passes through twelve reels and earns thirty stars" (seed: Int) {
  var show = Show(seed)
  for at, reel in copy show.playbill.first_act.reels {
    show.go_on()
    expect show.stage == :pedaling(reel) and show.reel_number() == at + 1
    show.guess(reel.true_pace)
    expect show.reel_number() == at + 1
  }

  show.go_on()
  expect show.stage == :intermission and show.stars() == 18
  for at, reel in copy show.playbill.second_act.reels {
    show.go_on()
    expect show.stage == :judging(reel) and show.reel_number() == at + 7
    show.call(right_verdict(reel))
  }

  show.go_on()
  expect show.stage == :credits and show.stars() == 30 and most_stars == 30
}

test "a reel can't be skipped, answered twice or given the other act's answer" {
  var show = Show(1)
  show.go_on()
  show.go_on()
  show.call(:model)
  expect show.stage is :pedaling(_) and show.calls.is_empty()
  show.guess(4)
  show.guess(5)
  expect show.guesses.map(guess => guess.pace) == [4]
}
