// What's saved as a show is played, and what a replay is told.
import test_tabs { BrowserTab, css, wait }
import ./rules/playbill { Program }
import ./logbook_steps { clear_logbook, read_logbook }
import ./visitor {
  answer_rightly, choose, is_seen_before, no_best_yet, open_show, play_first_act, play_for_22,
  play_for_6, play_second_act, play_speed_reels, saved_best, six_models, true_paces_of_7,
}

with test_tabs

const no_best = "With reels seen before, this show can't set the best."

test "a replay earns its stars, but is seen before and can't set the best" {
  set_time_limit(120s)
  tab = open_show(7)
  play_for_22(tab)
  expect tab.is_visible("22 stars out of 30") and tab.is_visible("Your best is 22.")
  expect not tab.is_visible(no_best)

  tab.reload()
  choose(tab, "Start the show")
  expect answer_rightly(tab, Program(7, none)) == List.filled(12, true)
  expect tab.texts(css(".credits h2")) == ["9.8 m/s²"] and tab.is_visible("30 stars out of 30")
  expect tab.is_visible(no_best) and tab.is_visible("Your best is 22.")

  choose(tab, "Another show")
  choose(tab, "That looks natural")
  expect not is_seen_before(tab)
}

test "one answer that was seen before is enough to keep a show from the best" {
  set_time_limit(120s)
  tab = open_show(7)
  play_first_act(tab, [0])
  tab.reload()
  choose(tab, "Start the show")
  expect answer_rightly(tab, Program(7, none)) == [true] + List.filled(11, false)
  expect tab.is_visible(no_best_yet) and saved_best(tab) == no_best_yet
}

test "a perfect show sets a best of 30" {
  set_time_limit(120s)
  tab = open_show(7)
  choose(tab, "Start the show")
  _ = answer_rightly(tab, Program(7, none))
  expect saved_best(tab) == "Your best is 30." and tab.count(css(".trouble")) == 0
}

// Plays show 7 for 24 stars, and clears the logbook at this speed reel's report.
fn play_and_clear_at(tab: BrowserTab, reel_number: Int) {
  play_first_act(tab, true_paces_of_7[..reel_number - 1])
  tab.type("Pace", "{true_paces_of_7[reel_number - 1]}")
  choose(tab, "That looks natural")
  clear_logbook(tab, "Clear it")
  choose(tab, "Next")
  play_speed_reels(tab, true_paces_of_7[reel_number..])
  play_second_act(tab, six_models)
}

test "a show goes on through a clearing, logs the rest of its reels, and sets the best" {
  set_time_limit(120s)
  tab = open_show(7)
  play_and_clear_at(tab, 3)
  expect tab.is_visible("24 stars out of 30") and tab.is_visible("Your best is 24.")
  expect read_logbook(tab)[2] == "All 3 9.8 m/s² 0%"
}

test "a clearing doesn't let a show that has had a reel seen before set the best" {
  set_time_limit(120s)
  tab = open_show(7)
  play_first_act(tab, [0])
  tab.reload()
  play_and_clear_at(tab, 1)
  expect tab.is_visible(no_best_yet) and tab.is_visible(no_best)
  expect read_logbook(tab)[2] == "All 5 9.8 m/s² 0%"
}

test "a best from an earlier version is kept until it's cleared" {
  set_time_limit(120s)
  tab = open_show(137)
  tab.store(:local, "most-stars", "10")
  tab.reload()
  play_for_6(tab)
  expect tab.is_visible("Your best is 10.")
  clear_logbook(tab, "Clear it")
  tab.reload()
  play_for_6(tab)
  expect tab.is_visible("Your best is 6.")
}

test "a key that's pressed again doesn't make an answer its own repeat" {
  set_time_limit(120s)
  tab = open_show(7)
  choose(tab, "Start the show")
  choose(tab, "That looks natural")
  tab.press("m")
  wait(1s)
  expect not is_seen_before(tab)
}

test "with the storage full, a whole show plays, and the page says that it couldn't save" {
  set_time_limit(120s)
  tab = open_show(7)
  tab.set_storage_full(true)
  expect tab.count(css(".trouble")) == 0
  play_for_22(tab)
  expect tab.is_visible("22 stars out of 30")
  expect tab.texts(css(".trouble")) == ["This browser couldn't save the logbook."]

  // Once there's room, all that was waiting is saved along with the next answer.
  tab.set_storage_full(false)
  choose(tab, "Another show")
  choose(tab, "That looks natural")
  expect tab.count(css(".trouble")) == 0
  tab.visit("/?show=7")
  choose(tab, "Start the show")
  choose(tab, "That looks natural")
  expect is_seen_before(tab) and saved_best(tab) == "Your best is 22."
}

const damaged = "Some of the logbook couldn't be read."

test "a damaged best is reported until it's cleared, and new bests still count" {
  set_time_limit(120s)
  tab = open_show(7)
  tab.store(:local, "most-stars", "2x")
  tab.reload()
  expect tab.texts(css(".trouble")) == [damaged]
  play_for_6(tab)
  expect tab.texts(css(".trouble, .best")) == [damaged, "Your best is 6."]
  tab.reload()
  expect tab.texts(css(".trouble")) == [damaged] and tab.stored(:local, "most-stars") == "2x"

  clear_logbook(tab, "Clear it")
  expect tab.count(css(".trouble")) == 0
  tab.reload()
  expect tab.count(css(".trouble")) == 0
}

test "whatever the page keeps is reported if it's damaged, and kept until it's cleared" {
  set_time_limit(120s)
  (is_record, key) = each(
    (false, "most-stars"),
    (true, "bests/torn"),
    (true, "logbook/torn"),
    (true, "most-stars-removals/count"),
  )
  tab = open_show(7)
  for text in ["", "2x", "2.5", `"9"`, "[9]", "-1", "99999999999999999999"] {
    if is_record { tab.store_file(key, text) } else { tab.store(:local, key, text) }
    tab.reload()
    expect tab.texts(css(".trouble")) == [damaged]
    expect (if is_record { tab.stored_file(key)?.text() } else { tab.stored(:local, key) }) == text

    clear_logbook(tab, "Clear it")
    expect tab.count(css(".trouble")) == 0
    tab.reload()
    expect tab.count(css(".trouble")) == 0
  }
}

test "a saved best is damaged just when no show could have earned it" {
  (text, warnings) = each(("0", 0), ("30", 0), ("31", 1))
  tab = open_show(7)
  tab.store(:local, "most-stars", text)
  tab.reload()
  expect tab.count(css(".trouble")) == warnings
}

// Earlier versions wrote this in clearing the logbook, just before they removed the key.
test "a saved best of null is no best, and no damage" {
  tab = open_show(7)
  tab.store(:local, "most-stars", "null")
  tab.reload()
  expect tab.count(css(".trouble")) == 0
}
