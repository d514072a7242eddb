// The sentences that have figures in them.
import ../film/blocking { Yardstick }
import ../film/stunts { Stunt }
import ../rules/eyesight { dozen }
import ../rules/gravity
import ../rules/marks { Call, Guess }
import ../rules/pace { Pace }
import ../rules/reels { Build }
import ../rules/show { Show }

pub fn cadence(at: Pace) -> Text { "{pace.cadence(at).to_fixed(0)} rpm" }

pub fn acceleration(value: F64) -> Text { "{value.to_fixed(1)} m/s²" }

pub fn stated_size(yardstick: Yardstick) -> Text {
  "The {yardstick.subject.title} is {yardstick.label()} tall."
}

// In a trick reel, the size may be a fiction.
pub fn billed_size(yardstick: Yardstick) -> Text {
  "The {yardstick.subject.title} is billed as {yardstick.label()} tall."
}

// As in "12% too fast".
pub fn speed_error(speed: F64) -> Text {
  percent = ((speed - 1.0) * 100.0).round().to_int_clamped()
  if percent == 0 { return "at its true speed" }
  "{percent.abs()}% too {if percent > 0 { "fast" } else { "slow" }}"
}

pub fn guess_headline(guess: Guess) -> Str {
  match (guess.stars(), guess.tempo()) {
    (3, _) => "Bravo! True to life."
    (2, _) => "Very nearly."
    (1, :too_fast) => "A little hasty."
    (1, _) => "A little dreamy."
    (_, :too_fast) => "Pure slapstick!"
    else => "Was this shot on the Moon?"
  }
}

pub fn guess_summary(guess: Guess) -> Text {
  implied = acceleration(gravity.at_speed(guess.speed()))
  "You ran it {speed_error(guess.speed())}, as if gravity were {implied}."
}

// How long a stunt takes in life, and how long it took at this speed.
pub fn timing(stunt: Stunt, speed: F64) -> Text {
  (what, seconds) = match stunt {
    :fall(fall) => ("A fall of {(fall.from.y - fall.to.y).to_fixed(1)} m", fall.duration())
    :swing(swing) => ("A {swing.length.to_fixed(1)} m swing, there and back,", swing.period())
  }

  "{what} takes {seconds.to_fixed(2)} s in life, and took {(seconds / speed).to_fixed(2)} s here."
}

pub fn call_headline(call: Call) -> Str {
  match (call.is_right(), call.verdict) {
    (true, :model) => "Yes, a model!"
    (true, :full_size) => "Yes, full size!"
    (false, :model) => "No, that one was full size."
    (false, :full_size) => "Fooled! It was a model."
  }
}

pub fn build_name(build: Build) -> Text {
  if build == :full_size { return "Full size" }
  "1:{build.scale()} model, slowed {build.slowdown()}×"
}

pub fn build_summary(build: Build, yardstick: Yardstick) -> Text {
  subject = yardstick.subject.title
  if build == :full_size { return "The {subject} really was {yardstick.label()} tall." }
  centimeters = F64(yardstick.centimeters) / F64(build.scale())
  "A {build_name(build)}. The {subject} was a doll {centimeters.to_fixed(0)} cm tall."
}

// What could have given the answer away.
pub fn clue(build: Build) -> Text {
  if build == :full_size {
    return "Each fall took just as long as it should, and threw a fine spray."
  }

  if build.tempo() == :natural {
    return "That's just the slowing it needed, so no fall could give it away. But drops of water "
      + "don't shrink: see how fat they look."
  }

  "It needed slowing {build.haste()}×, so everything fell {speed_error(build.screen_speed())}."
}

pub fn home_world(guesses: [Guess]) -> Text {
  world = gravity.nearest_world(gravity.believed(guesses)).title
  if not gravity.are_steady(guesses) { return "That's nearest to {world}, but you never settled." }
  "You'd feel most at home on {world}."
}

pub fn gravity_range(guesses: [Guess]) -> Text {
  implied = guesses.map(guess => gravity.at_speed(guess.speed())).sorted()
  "{implied[0].to_fixed(1)} to {acceleration(implied[implied.size - 1])}"
}

pub fn times_fooled(calls: [Call]) -> Text {
  models = calls.filter(call => call.reel.build != :full_size)
  "{models.count(call => not call.is_right())} of {models.size}"
}

pub fn score(finished: Show) -> Text {
  "{finished.stars().with_noun("star", "stars")} out of {finished.most_stars()}"
}

pub fn best_score(best: Int?) -> Text {
  if best is some(stars) { "Your best is {stars}." } else { "You have no best score yet." }
}

pub fn percentage(percent: F64) -> Text { "{percent.to_fixed(0)}%" }

pub fn trend(guesses: [Guess]) -> List<Text> {
  (first, latest) = eyesight.first_and_latest_misses(guesses) else return []
  ["First {dozen}: {percentage(first)}", "Latest {dozen}: {percentage(latest)}"]
}

// As in "A swing, 19% too fast".
pub fn mark(guess: Guess) -> Text {
  "A {guess.reel.setting.motion().name}, {speed_error(guess.speed())}"
}

pub fn boast(finished: Show) -> Text {
  believed = acceleration(gravity.believed(finished.guesses))
  "Pedal the Projector says that I believe in {believed} of gravity. "
    + "★ {finished.stars()}/{finished.most_stars()}."
}
