import ./playbill { Playbill }
import ./reels { SpeedReel }

fn guesses_off_by(errors: [pace.Pace]) -> List<Guess> {
  errors.map(error => Guess {
    reel: SpeedReel { setting: :inn, seed: 0, true_pace: 0 },
    pace: error,
  })
}

test "gravity goes with the square of the speed" {
  expect believed(guesses_off_by([0, 0])) == 9.81
  expect believed(guesses_off_by([24, 24])).is_near(39.24, 1e-9)
  expect believed(guesses_off_by([-24, 0])).is_near(4.905, 1e-9)
}

test "the credits give the geometric mean of what each guess implies" (
  seed: Int,
  paces: [pace.Pace; 6],
) {
  var guesses = List<Guess>(), product = 1.0
  for at, reel in Playbill(seed).first_act.reels {
    guesses.push(Guess { reel, pace: paces[at] })
    speed = pace.cadence(paces[at]) / pace.cadence(reel.true_pace)
    product *= 9.81 * speed * speed
  }

  expect believed(guesses).is_near(product.cbrt().sqrt(), 1e-9)
}

test "twice too fast and twice too slow cancel out, but aren't steady" {
  expect believed(guesses_off_by([24, -24])) == 9.81
  expect not are_steady(guesses_off_by([24, -24]))
  expect are_steady(guesses_off_by([20, 6, 12])) and not are_steady(guesses_off_by([20, 5, 12]))
}

test "the starts alone are never steady" (seed: Int) {
  guesses = Playbill(seed).first_act.reels.map(reel => Guess { reel, pace: pace.opening })
  expect not are_steady(guesses)
}

test "the nearest world is found by ratio" {
  expect nearest_world(0.5) == :moon and nearest_world(60.0) == :jupiter
  expect nearest_world(9.5) == :earth and nearest_world(9.2) == :venus
  expect nearest_world(6.0) == :venus  // By difference, it would be Mars.
}
