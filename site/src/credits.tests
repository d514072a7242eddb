import test_tabs { BrowserTab, css, wait }
import ./logbook_steps { store_best }
import ./rules/playbill { Playbill }
import ./visitor {
  choose, open_show, play_first_act, play_for_24, play_for_6, play_second_act, play_speed_reels,
  play_to_read_best, six_models,
}

with test_tabs

fn column(tab: BrowserTab, number: Int) -> List<Text> {
  tab.texts(css("tbody tr > :nth-child({number})"))
}

// Show 7's true paces are -17, -9, -15, 11, 22 and 10, so these are off by 4, 2, 8, 3, 5 and 2.
// That's 4 on average, and 9.81 × 2^(2 × 4 / 24) = 12.4. Its third, fourth and fifth trick reels
// are the models.
test "the credits state the gravity that the guesses point to, and list each reel" {
  set_time_limit(120s)
  tab = open_show(7)
  play_first_act(tab, [-13, -7, -7, 14, 27, 12])
  play_second_act(tab, ["A model", "Full size", "Full size", "A model", "A model", "A model"])
  expect tab.texts(css(".credits h2")) == ["12.4 m/s²"]
  expect tab.is_visible("You'd feel most at home on Neptune.")
  expect tab.texts(css(".credits dd")) == ["9.8 m/s²", "11.0 to 15.6 m/s²", "1 of 3"]
  expect tab.is_visible("19 stars out of 30")

  tab.click("Reel by reel")
  expect column(tab, 5) == ["2", "3", "1", "2", "2", "3", "0", "2", "0", "2", "2", "0"]
  (films, truths, answers) = (column(tab, 2), column(tab, 3), column(tab, 4))
  expect (films[2], truths[2], answers[2]) == ("This Side Up", "39 rpm", "49 rpm, 26% too fast")
  expect (truths[8], answers[8]) == ("1:25 model, slowed 5×", "Full size")
  tab.click("Close")

  tab.click("Challenge a friend")
  challenge = tab.copied() else panic("nothing was copied")
  expect challenge.contains("12.4 m/s² of gravity. ★ 19/30.") and challenge.ends_with("/?show=7")
  expect tab.is_visible("Your best is 19.")

  wait(1s)
  choose(tab, "Another show")
  expect tab.is_visible("Reel 1 of 12") and tab.texts(css(".total")) == ["★ 0"]
  expect tab.address() == "/"

  // The new show's link has to open the new show's reels.
  play_speed_reels(tab, [0, 0, 0, 0, 0, 0])
  play_second_act(tab, six_models)
  tab.click("Challenge a friend")
  (_, digits) = (tab.copied() else panic("nothing was copied")).cut_last('=')
  number = digits?.to_int() else panic("the link has no number")
  linked = Playbill(number)
  tab.click("Reel by reel")
  titles = linked.first_act.reels.map(reel => reel.setting.title)
    + linked.second_act.reels.map(reel => reel.setting.title)
  expect number != 7 and column(tab, 2) == titles.map(title => copy title)
  expect play_to_read_best(tab) == "Your best is 19."
}

// The true paces add up to 2, which leaves the films a third of a notch too slow on average.
test "someone who never pedals earns nothing for it, and keeps an earlier best" {
  set_time_limit(120s)
  tab = open_show(7)
  store_best(tab, 21)
  play_for_6(tab)
  expect tab.texts(css(".credits h2")) == ["9.6 m/s²"]
  expect tab.is_visible("That's nearest to Earth, but you never settled.")
  expect tab.texts(css(".credits dd")) == ["9.8 m/s²", "2.8 to 26.2 m/s²", "0 of 3"]
  expect tab.is_visible("6 stars out of 30") and tab.is_visible("Your best is 21.")
  expect play_to_read_best(tab) == "Your best is 21."
}

// Plays show 7 at one pace, and calls every trick reel wrongly.
fn play_badly(tab: BrowserTab, pace: Int) {
  play_first_act(tab, List.filled(6, pace))
  play_second_act(tab, ["A model", "A model", "Full size", "Full size", "Full size", "A model"])
}

test "someone who always pedals flat out is nearest to Jupiter, and earns a single star" {
  set_time_limit(120s)
  tab = open_show(7)
  play_badly(tab, 30)
  expect tab.texts(css(".credits h2")) == ["54.4 m/s²"]
  expect tab.is_visible("That's nearest to Jupiter, but you never settled.")
  expect tab.texts(css(".credits dd")) == ["9.8 m/s²", "15.6 to 148.2 m/s²", "3 of 3"]
  expect tab.is_visible("1 star out of 30") and tab.is_visible("Your best is 1.")
}

test "someone who always dawdles is nearest to the Moon, and has a best of 0 that a replay leaves" {
  set_time_limit(120s)
  tab = open_show(7)
  play_badly(tab, -30)
  expect tab.texts(css(".credits h2")) == ["1.7 m/s²"]
  expect tab.is_visible("That's nearest to the Moon, but you never settled.")
  expect tab.texts(css(".credits dd")) == ["9.8 m/s²", "0.5 to 4.6 m/s²", "3 of 3"]
  expect tab.is_visible("0 stars out of 30") and tab.is_visible("Your best is 0.")

  tab.reload()
  play_for_24(tab)
  expect tab.is_visible("24 stars out of 30") and tab.is_visible("Your best is 0.")
}
