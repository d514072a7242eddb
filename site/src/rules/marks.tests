test "stars drop off every three notches, on both sides" {
  reel = SpeedReel { setting: :inn, seed: 0, true_pace: 12 }
  paces: List<Pace> = [3, 4, 6, 7, 9, 10, 12, 14, 15, 17, 18, 20, 21]
  expect paces.map(pace => Guess { reel, pace }.stars()) == [0, 1, 1, 2, 2, 3, 3, 3, 2, 2, 1, 1, 0]
}

test "pedaling past the true pace runs the film too fast" {
  guess = Guess { reel: SpeedReel { setting: :inn, seed: 0, true_pace: -12 }, pace: 12 }
  expect guess.tempo() == :too_fast and guess.speed() == 2.0
}
