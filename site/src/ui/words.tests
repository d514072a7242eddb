import ../film/point { point }
import ../film/stunts { Fall, Swing }
import ../rules/reels { Model, SpeedReel }

fn guess_off_by(notches: Pace) -> Guess {
  Guess { reel: SpeedReel { setting: :inn, seed: 0, true_pace: 0 }, pace: notches }
}

test "a guess is reported as a speed and a gravity" {
  expect guess_summary(guess_off_by(12)) == "You ran it 41% too fast, as if gravity were 19.6 m/s²."
  expect guess_summary(guess_off_by(-24)) == "You ran it 50% too slow, as if gravity were 2.5 m/s²."
  expect guess_summary(guess_off_by(0)).starts_with("You ran it at its true speed")
}

test "a headline says which way a poor guess went" {
  expect guess_headline(guess_off_by(7)) == "A little hasty."
  expect guess_headline(guess_off_by(-7)) == "A little dreamy."
  expect guess_headline(guess_off_by(9)) == "Pure slapstick!"
  expect guess_headline(guess_off_by(-9)) == "Was this shot on the Moon?"
}

test "a stunt is timed in life and on the screen" {
  fall = Fall { prop: :ball, radius: 1.0, from: point(0.0, 5.905), to: point(3.0, 1.0), start: 1.0 }
  expect timing(:fall(fall), 2.0) == "A fall of 4.9 m takes 1.00 s in life, and took 0.50 s here."

  swing = Swing { prop: :lamp, radius: 0.0, pivot: point(0.0, 5.0), length: 1.0, reach: 0.01 }
  expect timing(:swing(swing), 0.5)
    == "A 1.0 m swing, there and back, takes 2.01 s in life, and took 4.01 s here."
}

test "a model is explained by its scale, its doll and its clue" {
  docker = Yardstick { subject: :docker, foot: point(0.0, 0.0), centimeters: 180 }
  hurried = Build.model(Model { haste: 3, slowdown: 2 })
  expect build_summary(hurried, docker)
    == "A 1:9 model, slowed 2×. The docker was a doll 20 cm tall."
  expect build_summary(:full_size, Yardstick { ..docker, centimeters: 175 })
    == "The docker really was 1.75 m tall."
  expect clue(hurried) == "It needed slowing 3×, so everything fell 50% too fast."
  expect clue(:model(Model { haste: 2, slowdown: 4 })).ends_with("50% too slow.")
  expect clue(:model(Model { haste: 6, slowdown: 6 })).contains("drops of water")
}

test "guesses that cancel out aren't praised as Earthly" {
  expect home_world([guess_off_by(1), guess_off_by(-1)]) == "You'd feel most at home on Earth."
  expect home_world([guess_off_by(15), guess_off_by(-15)])
    == "That's nearest to Earth, but you never settled."
}

test "starts that don't cancel out tilt the credits of someone who never pedals" {
  true_paces: List<Pace> = [-24, 9, -24, 9, 9, -24]
  guesses = true_paces.map(true_pace => Guess {
    reel: SpeedReel { setting: :inn, seed: 0, true_pace },
    pace: 0,
  })

  expect guesses.all(guess => guess.stars() == 0)
  expect acceleration(gravity.believed(guesses)) == "15.1 m/s²"
  expect gravity_range(guesses) == "5.8 to 39.2 m/s²"
  expect home_world(guesses) == "That's nearest to Neptune, but you never settled."
}
