import test_tabs { css, role, wait }
import ./visitor { choose, open_show }

with test_tabs

test "the practice film can be pedaled, and the first reel starts over at 60 rpm" {
  tab = open_show(7)
  tab.type("Pace", "24")
  expect tab.texts(css(".cadence")) == ["120 rpm"]
  tab.click("Slower")
  expect tab.texts(css(".cadence")) == ["117 rpm"] and tab.value("Pace") == "23"
  choose(tab, "Start the show")
  expect tab.is_visible("Reel 1 of 12")
  expect tab.texts(css(".cadence")) == ["60 rpm"] and tab.value("Pace") == "0"
}

// Show 7 opens with the inn, whose true pace is 15 notches up, at 60 × 2^(15/24) = 93 rpm.
test "a guess is marked, and the true speed plays alongside" {
  tab = open_show(7)
  choose(tab, "Start the show")
  expect tab.has_text(css("figcaption"), "A Windy Night at the Inn")
  expect tab.count(css("figure")) == 1 and not tab.is_visible(role(:img, "True speed"))
  tab.type("Pace", "19")
  choose(tab, "That looks natural")
  expect tab.texts(css("figcaption span")) == ["104 rpm", "93 rpm"]
  expect tab.is_visible("You ran it 12% too fast, as if gravity were 12.4 m/s².")
  expect tab.is_visible(role(:img, "2 of 3 stars")) and tab.texts(css(".total")) == ["★ 2"]
  choose(tab, "Next")
  expect tab.is_visible("Reel 2 of 12") and tab.value("Pace") == "0"
}

test "pressing Enter twice neither guesses nor skips the true speed" {
  tab = open_show(7)
  for _ in 0..2 {
    tab.press("enter")
    tab.press("enter")
    wait(1s)
  }

  expect tab.is_visible("Reel 1 of 12") and tab.is_visible(role(:img, "True speed"))
}

test "tapping four times a second pedals at 120 rpm, which the rider keeps up" {
  tab = open_show(7)
  for _ in 0..4 {
    tab.click("Tap in rhythm to pedal")
    wait(250ms)
  }

  wait(3s)
  expect tab.texts(css(".cadence")) == ["120 rpm"] and tab.value("Pace") == "24"
}
