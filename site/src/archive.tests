// What's saved as a show is played, what a replay is told, and what clearing forgets. Damage and
// full storage are in trouble.tests, and an earlier version's best is in old_best.tests.
import test_tabs { BrowserTab, becomes_true, css, wait }
import ./logbook_steps {
  blank, clear_logbook, figures_on, no_calls, open_logbook, read_logbook, store_best, store_guess,
}
import ./rules/playbill { Program }
import ./visitor {
  answer_rightly, choose, is_seen_before, no_best_yet, open_show, play_first_act, play_for_22,
  play_second_act, play_speed_reels, play_to_read_best, six_models, true_paces_of_7,
}

with test_tabs

const after_22: List<Text> = [
  "Falls 4 8.7 m/s² 6%",
  "Swings 2 13.1 m/s² 16%",
  "All 6 10.0 m/s² 9%",
  "2 of 3, 1 of 1, 1 of 1, 0 of 1",
]

const no_best = "With reels seen before, this show can't set the best."

test "a show is logged once, however often it's played" {
  set_time_limit(120s)
  tab = open_show(7)
  expect read_logbook(tab) == blank
  play_for_22(tab)
  tab.reload()
  expect read_logbook(tab) == after_22

  choose(tab, "Start the show")
  _ = answer_rightly(tab, Program(7, none))
  expect read_logbook(tab) == after_22
}

test "a show that's left halfway keeps its answers, and logs the rest when it's played through" {
  set_time_limit(120s)
  tab = open_show(7)
  play_for_22(tab)
  tab.visit("/?show=137")
  play_first_act(tab, [0])
  choose(tab, "That looks natural")
  tab.reload()
  expect read_logbook(tab)[0] == "Falls 6 9.1 m/s² 25%"

  choose(tab, "Start the show")
  expect answer_rightly(tab, Program(137, none)) == [true, true] + List.filled(10, false)
  expect tab.is_visible("Your best is 22.")
  expect read_logbook(tab) == [
    "Falls 8 9.3 m/s² 18%",
    "Swings 4 11.3 m/s² 7%",
    "All 12 9.9 m/s² 14%",
    "5 of 6, 2 of 2, 2 of 2, 1 of 2",
  ]
}

test "two tabs that wait on the same reel log it once, and both have all the answers" {
  set_time_limit(120s)
  (one, other) = (open_show(7), open_show(7))
  for tab in [one, other] { choose(tab, "Start the show") }
  for (tab, pace) in [(one, "-11"), (other, "-17")] {
    tab.type("Pace", pace)
    choose(tab, "That looks natural")
  }

  expect is_seen_before(other) and not is_seen_before(one)
  choose(other, "Next")
  other.type("Pace", "-9")
  choose(other, "That looks natural")
  expect not is_seen_before(other)
  for tab in [one, other] {
    expect read_logbook(tab)
      == ["Falls 1 9.8 m/s² 0%", "Swings 1 13.9 m/s² 19%", "All 2 11.7 m/s² 9%", no_calls]
  }
}

// This is show 1000's first reel, which store_guess names by the number 0.
test "an earlier answer that comes to light late is the one that counts" {
  set_time_limit(120s)
  tab = open_show(1000)
  choose(tab, "Start the show")
  choose(tab, "That looks natural")
  expect not is_seen_before(tab)
  store_guess(tab, 0, :inn, 6)
  expect becomes_true(5s, () => is_seen_before(tab))
  expect read_logbook(tab)[2] == "All 1 13.9 m/s² 19%"
}

test "a key that's pressed again doesn't make an answer its own repeat" {
  set_time_limit(120s)
  tab = open_show(7)
  choose(tab, "Start the show")
  choose(tab, "That looks natural")
  tab.press("m")
  wait(1s)
  expect not is_seen_before(tab)
}

test "a replay earns its stars, but is seen before and can't set the best" {
  set_time_limit(120s)
  tab = open_show(7)
  play_for_22(tab)
  expect tab.is_visible("22 stars out of 30") and tab.is_visible("Your best is 22.")
  expect not tab.is_visible(no_best)

  tab.reload()
  choose(tab, "Start the show")
  expect answer_rightly(tab, Program(7, none)) == List.filled(12, true)
  expect tab.texts(css(".credits h2")) == ["9.8 m/s²"] and tab.is_visible("30 stars out of 30")
  expect tab.is_visible(no_best) and tab.is_visible("Your best is 22.")

  choose(tab, "Another show")
  choose(tab, "That looks natural")
  expect not is_seen_before(tab)
}

test "one answer that was seen before is enough to keep a show from the best" {
  set_time_limit(120s)
  tab = open_show(7)
  play_first_act(tab, [0])
  tab.reload()
  choose(tab, "Start the show")
  expect answer_rightly(tab, Program(7, none)) == [true] + List.filled(11, false)
  expect tab.is_visible(no_best_yet) and play_to_read_best(tab) == no_best_yet
}

test "a perfect show sets a best of 30" {
  set_time_limit(120s)
  tab = open_show(7)
  choose(tab, "Start the show")
  _ = answer_rightly(tab, Program(7, none))
  expect play_to_read_best(tab) == "Your best is 30." and tab.count(css(".trouble")) == 0
}

test "the answers and the best stay until they're cleared, and then a show is logged afresh" {
  set_time_limit(120s)
  tab = open_show(7)
  store_best(tab, 27)
  tab.reload()
  expect read_logbook(tab) == blank
  play_for_22(tab)
  clear_logbook(tab, "Keep it")
  expect tab.is_visible("Your best is 27.") and read_logbook(tab) == after_22

  clear_logbook(tab, "Clear it")
  expect tab.is_visible("You have no best score yet.") and read_logbook(tab) == blank
  tab.reload()
  expect read_logbook(tab) == blank
  play_for_22(tab)
  expect tab.is_visible("Your best is 22.") and read_logbook(tab) == after_22
}

test "clearing in one tab empties the logbook that's open in another, which brings nothing back" {
  set_time_limit(120s)
  (one, other) = (open_show(7), open_show(137))
  play_first_act(one, [-11])
  open_logbook(one)
  clear_logbook(other, "Clear it")
  expect becomes_true(5s, () => figures_on(one) == blank)
  one.click("Close")
  one.type("Pace", "-9")
  choose(one, "That looks natural")
  expect read_logbook(other)[..2] == ["Falls 1 9.8 m/s² 0%", "Swings None yet"]
}

// Plays show 7 for 24 stars, and clears the logbook at this speed reel's report.
fn play_and_clear_at(tab: BrowserTab, reel_number: Int) {
  play_first_act(tab, true_paces_of_7[..reel_number - 1])
  tab.type("Pace", "{true_paces_of_7[reel_number - 1]}")
  choose(tab, "That looks natural")
  clear_logbook(tab, "Clear it")
  choose(tab, "Next")
  play_speed_reels(tab, true_paces_of_7[reel_number..])
  play_second_act(tab, six_models)
}

test "a show goes on through a clearing, logs the rest of its reels, and sets the best" {
  set_time_limit(120s)
  tab = open_show(7)
  play_and_clear_at(tab, 3)
  expect tab.is_visible("24 stars out of 30") and tab.is_visible("Your best is 24.")
  expect read_logbook(tab)[2] == "All 3 9.8 m/s² 0%"
}

test "a clearing doesn't let a show that has had a reel seen before set the best" {
  set_time_limit(120s)
  tab = open_show(7)
  play_first_act(tab, [0])
  tab.reload()
  play_and_clear_at(tab, 1)
  expect tab.is_visible(no_best_yet) and tab.is_visible(no_best)
  expect read_logbook(tab)[2] == "All 5 9.8 m/s² 0%"
}
