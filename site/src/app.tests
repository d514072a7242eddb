import test_tabs { css, open_tab, role, wait }
import ./rules/playbill { Playbill }
import ./visitor { choose, open_show, play_first_act }

with test_tabs

test "the practice film can be pedaled, and the first reel starts over at 60 rpm" {
  tab = open_show(7)
  tab.type("Pace", "24")
  expect tab.texts(css(".cadence")) == ["120 rpm"]
  tab.click("Slower")
  expect tab.texts(css(".cadence")) == ["117 rpm"] and tab.value("Pace") == "23"
  tab.click("Faster")
  tab.click("Faster")
  expect tab.texts(css(".cadence")) == ["124 rpm"]
  choose(tab, "Start the show")
  expect tab.is_visible("Reel 1 of 12")
  expect tab.texts(css(".cadence")) == ["60 rpm"] and tab.value("Pace") == "0"
}

// Show 7 opens with the clock tower, whose true pace is -17, at 60 × 2^(-17/24) = 37 rpm. This is
// the example in README.md.
test "a guess is marked, and the true speed plays alongside" {
  tab = open_show(7)
  choose(tab, "Start the show")
  expect tab.has_text(css("figcaption"), "Hanging About")
  expect tab.count(css("figure")) == 1 and not tab.is_visible(role(:img, "True speed"))
  tab.type("Pace", "-13")
  choose(tab, "That looks natural")
  expect tab.texts(css("figcaption span")) == ["41 rpm", "37 rpm"]
  expect tab.has_text(css("#headline"), "Very nearly.")
  expect tab.is_visible("You ran it 12% too fast, as if gravity were 12.4 m/s².")
  expect tab.is_visible(
    "A 5.1 m swing, there and back, takes 4.72 s in life, and took 4.20 s here."
  )
  expect tab.is_visible(role(:img, "2 of 3 stars")) and tab.texts(css(".total")) == ["★ 2"]
  choose(tab, "Next")
  expect tab.is_visible("Reel 2 of 12") and tab.value("Pace") == "0"
}

// The first show that opens with a reel of this true pace.
fn show_opening_at(true_pace: Int) -> Int {
  var number = 0
  while Playbill(number).first_act.reels[0].true_pace != true_pace { number += 1 }
  number
}

test "the farthest reels are marked, whether they're left alone, overshot or got right" {
  (true_pace, guessed, cadences, stars, summary) = each(
    (24, 0, "60 rpm and 120 rpm", 0, "50% too slow, as if gravity were 2.5 m/s²."),
    (24, 30, "143 rpm and 120 rpm", 1, "19% too fast, as if gravity were 13.9 m/s²."),
    (-24, 0, "60 rpm and 30 rpm", 0, "100% too fast, as if gravity were 39.2 m/s²."),
    (-24, -24, "30 rpm and 30 rpm", 3, "at its true speed, as if gravity were 9.8 m/s²."),
  )
  tab = open_show(show_opening_at(true_pace))
  choose(tab, "Start the show")
  tab.type("Pace", "{guessed}")
  choose(tab, "That looks natural")
  expect tab.texts(css("figcaption span")).join(" and ") == cadences
    and tab.is_visible("You ran it {summary}")
  expect tab.is_visible(role(:img, "{stars} of 3 stars"))
}

test "pressing Enter twice neither guesses nor skips the true speed" {
  tab = open_show(7)
  for _ in 0..2 {
    tab.press("enter")
    tab.press("enter")
    wait(1s)
  }

  expect tab.is_visible("Reel 1 of 12") and tab.is_visible(role(:img, "True speed"))
}

test "tapping four times a second pedals at 120 rpm, which the rider keeps up" {
  tab = open_show(7)
  for _ in 0..4 {
    tab.click("Tap in rhythm to pedal")
    wait(250ms)
  }

  wait(3s)
  expect tab.texts(css(".cadence")) == ["120 rpm"] and tab.value("Pace") == "24"
}

// Show 7's second act opens with two reels that are full size. Its fifth is a 1:16 model.
test "a trick reel has no pedals, and is unmasked once it's called" {
  set_time_limit(120s)
  tab = open_show(7)
  play_first_act(tab, [0, 0, 0, 0, 0, 0])
  choose(tab, "Start part two")
  tab.press("enter")
  expect tab.is_visible("Reel 7 of 12") and tab.count(css("input")) == 0
  expect tab.has_text(css("figcaption"), "is billed as") and tab.count(css("figure")) == 1

  choose(tab, "Full size")
  expect tab.has_text(role(:status), "Yes, full size!") and tab.is_visible(role(:img, "On the set"))
  choose(tab, "Next")
  choose(tab, "A model")
  expect tab.has_text(role(:status), "No, that one was full size.")
  for verdict in ["A model", "A model", "Full size"] {
    choose(tab, "Next")
    choose(tab, verdict)
  }

  expect tab.has_text(role(:status), "Fooled! It was a model.")
  expect tab.has_text(role(:status), "A 1:16 model, slowed 2×.")
  expect tab.is_visible("It needed slowing 4×, so everything fell 100% too fast.")
  expect tab.texts(css(".progress li"))
    == ["0", "0", "0", "0", "0", "0", "2", "0", "2", "2", "0", ""]
}

test "the picture and the controls fit on a phone, either way up" {
  tab = open_show(7)
  choose(tab, "Start the show")
  for (width, height) in [(360, 700), (800, 370)] {
    tab.resize(width, height)
    (screen, desk) = (tab.bounding_box(css(".screen")), tab.bounding_box(css(".desk")))
    expect not tab.overflows_horizontally(css("html")) and not screen.overlaps(desk)
    expect screen.width > 300.0 and desk.y + desk.height <= F64(height) + 1.0
  }
}

test "the pianist is silent until asked, and plays through the tune without a fault" {
  tab = open_show(7)
  expect tab.attribute("Pianist", "aria-pressed") == "false"
  tab.click("Pianist")
  tab.type("Pace", "30")
  wait(8s)
  expect tab.attribute("Pianist", "aria-pressed") == "true"
  tab.click("Pianist")
  expect tab.attribute("Pianist", "aria-pressed") == "false"
}

test "an odd show number in the address still opens a show" {
  tab = open_tab("/")
  for number in ["", "pony", "-3", "9223372036854775807", "99999999999999999999999"] {
    tab.visit("/?show={number}")
    tab.click("Start the show")
    expect tab.is_visible("Reel 1 of 12")
  }
}

test "random clicks and keys break nothing" {
  set_time_limit(120s)
  tab = open_show(7)
  for _ in 0..8 {
    tab.run_random_steps(6)
    wait(750ms)
  }
}
