// What the page does when its storage is full, or when something that it has saved is damaged.
import test_tabs { css }
import ./logbook_steps { blank, clear_logbook, figures_on, open_logbook, read_logbook, store_guess }
import ./visitor {
  choose, is_seen_before, no_best_yet, open_show, play_first_act, play_for_22, play_for_6,
  play_to_read_best,
}

with test_tabs

test "with the storage full, a whole show plays, and the page says that it couldn't save" {
  set_time_limit(120s)
  tab = open_show(7)
  tab.set_storage_full(true)
  expect tab.count(css(".trouble")) == 0
  play_for_22(tab)
  expect tab.is_visible("22 stars out of 30")
  expect tab.texts(css(".trouble")) == ["This browser couldn't save the logbook."]

  // Once there's room, all that was waiting is saved along with the next answer.
  tab.set_storage_full(false)
  choose(tab, "Another show")
  choose(tab, "That looks natural")
  expect tab.count(css(".trouble")) == 0
  tab.visit("/?show=7")
  choose(tab, "Start the show")
  choose(tab, "That looks natural")
  expect is_seen_before(tab) and play_to_read_best(tab) == "Your best is 22."
}

test "clearing also forgets what there was no room to save" {
  set_time_limit(120s)
  tab = open_show(7)
  store_guess(tab, 0, :inn, 3)
  tab.store(:local, "most-stars", each("10", none))
  tab.set_storage_full(true)
  play_for_22(tab)
  clear_logbook(tab, "Clear it")
  expect tab.is_visible("You have no best score yet.") and read_logbook(tab) == blank
  tab.reload()
  expect read_logbook(tab) == blank and tab.stored(:local, "most-stars") is none
  tab.set_storage_full(false)
  expect play_to_read_best(tab) == no_best_yet
}

const damaged = "Some of the logbook couldn't be read."

test "what can't be read is reported and kept until it's cleared, and the show plays on" {
  set_time_limit(120s)
  tab = open_show(7)
  store_guess(tab, 0, :alley, 0)
  tab.store_file("logbook/torn", `{"reel":{"num`)
  tab.reload()
  play_first_act(tab, [-11])
  tab.reload()
  open_logbook(tab)
  expect tab.texts(css(".logbook .trouble")) == [damaged]
  expect figures_on(tab)[2] == "All 2 11.7 m/s² 9%"
  tab.click("Close")
  expect tab.texts(css(".trouble")) == [damaged]
  expect tab.stored_file("logbook/torn")?.text() == `{"reel":{"num`

  clear_logbook(tab, "Clear it")
  expect tab.count(css(".trouble")) == 0 and tab.stored_file("logbook/torn") is none
}

test "a damaged best is reported until it's cleared, and new bests still count" {
  set_time_limit(120s)
  tab = open_show(7)
  tab.store(:local, "most-stars", "2x")
  tab.reload()
  expect tab.texts(css(".trouble")) == [damaged]
  play_for_6(tab)
  expect tab.texts(css(".trouble, .best")) == [damaged, "Your best is 6."]
  tab.reload()
  expect tab.texts(css(".trouble")) == [damaged] and tab.stored(:local, "most-stars") == "2x"

  clear_logbook(tab, "Clear it")
  expect tab.count(css(".trouble")) == 0
  tab.reload()
  expect tab.count(css(".trouble")) == 0
}

test "whatever the page keeps is reported if it's damaged, and kept until it's cleared" {
  set_time_limit(120s)
  (is_record, key) = each(
    (false, "most-stars"),
    (true, "bests/torn"),
    (true, "logbook/torn"),
    (true, "most-stars-removals/count"),
  )
  tab = open_show(7)
  for text in ["", "2x", "2.5", `"9"`, "[9]", "-1", "99999999999999999999"] {
    if is_record { tab.store_file(key, text) } else { tab.store(:local, key, text) }
    tab.reload()
    expect tab.texts(css(".trouble")) == [damaged]
    expect (if is_record { tab.stored_file(key)?.text() } else { tab.stored(:local, key) }) == text

    clear_logbook(tab, "Clear it")
    expect tab.count(css(".trouble")) == 0
    tab.reload()
    expect tab.count(css(".trouble")) == 0
  }
}

test "a saved best is damaged just when no show could have earned it" {
  (text, warnings) = each(("0", 0), ("30", 0), ("31", 1))
  tab = open_show(7)
  tab.store(:local, "most-stars", text)
  tab.reload()
  expect tab.count(css(".trouble")) == warnings
}

// Earlier versions wrote this in clearing the logbook, just before they removed the key.
test "a saved best of null is no best, and no damage" {
  tab = open_show(7)
  tab.store(:local, "most-stars", "null")
  tab.reload()
  expect tab.count(css(".trouble")) == 0
}
