fn right_verdict(reel: TrickReel) -> Verdict {
  if reel.build == :full_size { :full_size } else { :model }
}

test "a perfect show passes through twelve reels and earns thirty stars" (seed: Int) {
  var show = Show(seed)
  for at, reel in copy show.program.speed_reels() {
    show.go_on()
    expect show.stage == :pedaling(reel) and show.reel_number() == at + 1
    show.guess(reel.true_pace)
    expect show.reel_number() == at + 1
  }

  show.go_on()
  expect show.stage == :intermission and show.stars() == 18
  for at, reel in copy show.program.trick_reels() {
    show.go_on()
    expect show.stage == :judging(reel) and show.reel_number() == at + 7
    show.call(right_verdict(reel))
  }

  show.go_on()
  expect show.stage == :credits and show.stars() == 30 and show.most_stars() == 30
}

test "a reel can't be skipped, answered twice or given the other act's answer" {
  var show = Show(1)
  show.go_on()
  show.go_on()
  show.call(:model)
  expect show.stage is :pedaling(_) and show.calls.is_empty()
  show.guess(4)
  show.guess(5)
  expect show.guesses.map(guess => guess.pace) == [4]
}

test "a perfect drill passes through all its reels and no intermission" (seed: Int) {
  asked = each(4, 6, 8, 10, 12)
  (drill, length, most) = each(
    (DrillPlan.falls(asked), asked, 3 * asked),
    (DrillPlan.swings(asked), asked, 3 * asked),
    (DrillPlan.models, 6, 12),
  )
  var show = Show(seed, drill: drill)
  for number in 1..=length {
    show.go_on()
    expect show.reel_number() == number and show.reel_count() == length
    match copy show.stage {
      :pedaling(reel) => show.guess(reel.true_pace)
      :judging(reel) => show.call(right_verdict(reel))
      else => panic("a drill goes straight from reel to reel")
    }
  }

  show.go_on()
  expect show.stage == :drill_end and show.stars() == most and show.most_stars() == most
}
