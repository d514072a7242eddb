// Earlier versions kept the best as "most-stars" in localStorage.
import test_tabs
import ./logbook_steps { blank, clear_logbook, read_logbook }
import ./visitor { no_best_yet, open_show, play_for_6, play_to_read_best }

with test_tabs

test "a best from an earlier version is kept until it's cleared" {
  set_time_limit(120s)
  tab = open_show(137)
  tab.store(:local, "most-stars", "10")
  tab.reload()
  expect read_logbook(tab) == blank
  play_for_6(tab)
  expect tab.is_visible("Your best is 10.")
  clear_logbook(tab, "Keep it")
  expect tab.is_visible("Your best is 10.")

  clear_logbook(tab, "Clear it")
  expect tab.is_visible(no_best_yet) and read_logbook(tab) == blank
  tab.reload()
  play_for_6(tab)
  expect tab.is_visible("Your best is 6.")
}

test "a best that an earlier version saves in another tab counts at once, and on the next visit" {
  set_time_limit(120s)
  tab = open_show(7)
  tab.store(:local, "most-stars", "21")
  play_for_6(tab)
  expect tab.is_visible("Your best is 21.") and play_to_read_best(tab) == "Your best is 21."
}
