// The sentences that have figures in them.
import ../film/blocking { Yardstick }
import ../film/stunts { Stunt }
import ../rules/gravity
import ../rules/marks { Guess }
import ../rules/pace { Pace }

pub fn cadence(at: Pace) -> Text { "{pace.cadence(at).to_fixed(0)} rpm" }

pub fn acceleration(value: F64) -> Text { "{value.to_fixed(1)} m/s²" }

pub fn stated_size(yardstick: Yardstick) -> Text {
  "The {yardstick.subject.title} is {yardstick.label()} tall."
}

// As in "12% too fast".
pub fn speed_error(speed: F64) -> Text {
  percent = ((speed - 1.0) * 100.0).round().to_int_clamped()
  if percent == 0 { return "at its true speed" }
  "{percent.abs()}% too {if percent > 0 { "fast" } else { "slow" }}"
}

pub fn guess_headline(guess: Guess) -> Str {
  match (guess.stars(), guess.tempo()) {
    (3, _) => "Bravo! True to life."
    (2, _) => "Very nearly."
    (1, :too_fast) => "A little hasty."
    (1, _) => "A little dreamy."
    (_, :too_fast) => "Pure slapstick!"
    else => "Was this shot on the Moon?"
  }
}

pub fn guess_summary(guess: Guess) -> Text {
  implied = acceleration(gravity.at_speed(guess.speed()))
  "You ran it {speed_error(guess.speed())}, as if gravity were {implied}."
}

// How long a stunt takes in life, and how long it took at this speed.
pub fn timing(stunt: Stunt, speed: F64) -> Text {
  (what, seconds) = match stunt {
    :fall(fall) => ("A fall of {(fall.from.y - fall.to.y).to_fixed(1)} m", fall.duration())
    :swing(swing) => ("A {swing.length.to_fixed(1)} m swing, there and back,", swing.period())
  }

  "{what} takes {seconds.to_fixed(2)} s in life, and took {(seconds / speed).to_fixed(2)} s here."
}
