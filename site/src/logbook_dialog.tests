import test_tabs { becomes_true, css, role, wait }
import ./logbook_steps {
  blank, clear_logbook, figures_on, no_calls, open_logbook, read_logbook, store_guess,
}
import ./rules/playbill { Program }
import ./visitor {
  answer_rightly, choose, is_seen_before, no_best_yet, open_show, play_first_act, play_for_22,
  saved_best,
}

with test_tabs

const after_22: List<Text> = [
  "Falls 4 8.7 m/s² 6%",
  "Swings 2 13.1 m/s² 16%",
  "All 6 10.0 m/s² 9%",
  "2 of 3, 1 of 1, 1 of 1, 0 of 1",
]

test "a show is logged once, however often it's played" {
  set_time_limit(120s)
  tab = open_show(7)
  expect read_logbook(tab) == blank
  play_for_22(tab)
  tab.reload()
  expect read_logbook(tab) == after_22

  choose(tab, "Start the show")
  _ = answer_rightly(tab, Program(7, none))
  expect read_logbook(tab) == after_22
}

test "a show that's left halfway keeps its answers, and logs the rest when it's played through" {
  set_time_limit(120s)
  tab = open_show(7)
  play_for_22(tab)
  tab.visit("/?show=137")
  play_first_act(tab, [0])
  choose(tab, "That looks natural")
  tab.reload()
  expect read_logbook(tab)[0] == "Falls 6 9.1 m/s² 25%"

  choose(tab, "Start the show")
  expect answer_rightly(tab, Program(137, none)) == [true, true] + List.filled(10, false)
  expect tab.is_visible("Your best is 22.")
  expect read_logbook(tab) == [
    "Falls 8 9.3 m/s² 18%",
    "Swings 4 11.3 m/s² 7%",
    "All 12 9.9 m/s² 14%",
    "5 of 6, 2 of 2, 2 of 2, 1 of 2",
  ]
}

test "two tabs that wait on the same reel log it once, and both have all the answers" {
  set_time_limit(120s)
  (one, other) = (open_show(7), open_show(7))
  for tab in [one, other] { choose(tab, "Start the show") }
  for (tab, pace) in [(one, "-11"), (other, "-17")] {
    tab.type("Pace", pace)
    choose(tab, "That looks natural")
  }

  expect is_seen_before(other) and not is_seen_before(one)
  choose(other, "Next")
  other.type("Pace", "-9")
  choose(other, "That looks natural")
  expect not is_seen_before(other)
  for tab in [one, other] {
    expect read_logbook(tab)
      == ["Falls 1 9.8 m/s² 0%", "Swings 1 13.9 m/s² 19%", "All 2 11.7 m/s² 9%", no_calls]
  }
}

test "from 24 reels on, a row compares its first 12 with its latest" {
  set_time_limit(120s)
  tab = open_show(7)
  var stored = 0
  for (count, figures) in [
    (23, "10.3 m/s² 19%"),
    (24, "10.2 m/s² 18% First 12: 26% Latest 12: 11%"),
    (30, "9.9 m/s² 16% First 12: 26% Latest 12: 6%"),
  ] {
    for at in stored..count {
      error = if at >= 18 { -2 } else if at >= 12 { 5 } else if at % 2 == 0 { 8 } else { -8 }
      store_guess(tab, at, :alley, error)
    }

    stored = count
    tab.reload()
    expect read_logbook(tab)
      == ["Falls {count} {figures}", "Swings None yet", "All {count} {figures}", no_calls]
  }
}

test "while the logbook is open, no key pedals or answers" {
  set_time_limit(120s)
  tab = open_show(7)
  choose(tab, "Start the show")
  open_logbook(tab)
  for key in ["right", "z", "x"] {
    tab.press(key)
    wait(250ms)
  }

  tab.press("escape")
  expect tab.value("Pace") == "0" and not tab.is_visible(role(:dialog))

  tab.reload()
  play_first_act(tab, [0, 0, 0, 0, 0, 0])
  choose(tab, "Start part two")
  open_logbook(tab)
  tab.press("m")
  tab.click(css(".tallies"))
  tab.press("f")
  expect figures_on(tab)[3] == no_calls
  tab.click("Close")
  expect tab.is_visible("Full size, or a slowed-down model?")
  tab.press("m")
  expect read_logbook(tab)[3] == "0 of 1, 0 of 0, 0 of 0, 0 of 0"
}

test "an old best stays until the logbook is cleared, and then a show is logged afresh" {
  set_time_limit(120s)
  tab = open_show(7)
  tab.store(:local, "most-stars", "27")
  tab.reload()
  expect read_logbook(tab) == blank
  play_for_22(tab)
  clear_logbook(tab, "Keep it")
  expect tab.is_visible("Your best is 27.") and read_logbook(tab) == after_22

  clear_logbook(tab, "Clear it")
  expect tab.is_visible("You have no best score yet.") and read_logbook(tab) == blank
  tab.reload()
  expect read_logbook(tab) == blank
  play_for_22(tab)
  expect tab.is_visible("Your best is 22.") and read_logbook(tab) == after_22
}

test "clearing also forgets what there was no room to save" {
  set_time_limit(120s)
  tab = open_show(7)
  store_guess(tab, 0, :inn, 3)
  tab.store(:local, "most-stars", each("10", none))
  tab.set_storage_full(true)
  play_for_22(tab)
  clear_logbook(tab, "Clear it")
  expect tab.is_visible("You have no best score yet.") and read_logbook(tab) == blank
  tab.reload()
  expect read_logbook(tab) == blank and tab.stored(:local, "most-stars") is none
  tab.set_storage_full(false)
  expect saved_best(tab) == no_best_yet
}

test "what can't be read is reported and kept until it's cleared, and the show plays on" {
  set_time_limit(120s)
  tab = open_show(7)
  store_guess(tab, 0, :alley, 0)
  tab.store_file("logbook/torn", `{"reel":{"num`)
  tab.reload()
  play_first_act(tab, [-11])
  tab.reload()
  warning = "Some of the logbook couldn't be read."
  open_logbook(tab)
  expect tab.texts(css(".logbook .trouble")) == [warning]
  expect figures_on(tab)[2] == "All 2 11.7 m/s² 9%"
  tab.click("Close")
  expect tab.texts(css(".trouble")) == [warning]
  expect tab.stored_file("logbook/torn")?.text() == `{"reel":{"num`

  clear_logbook(tab, "Clear it")
  expect tab.count(css(".trouble")) == 0 and tab.stored_file("logbook/torn") is none
}

test "clearing in one tab empties the logbook that's open in another, which brings nothing back" {
  set_time_limit(120s)
  (one, other) = (open_show(7), open_show(137))
  play_first_act(one, [-11])
  open_logbook(one)
  clear_logbook(other, "Clear it")
  expect becomes_true(5s, () => figures_on(one) == blank)
  one.click("Close")
  one.type("Pace", "-9")
  choose(one, "That looks natural")
  expect read_logbook(other)[..2] == ["Falls 1 9.8 m/s² 0%", "Swings None yet"]
}

test "the logbook is the same over any reel that's waiting, at any pace, until it's answered" {
  set_time_limit(120s)
  var pages = List<List<Text>>()
  for (number, pace) in [(7, "0"), (7, "-17"), (137, "-17")] {
    tab = open_show(number)
    choose(tab, "Start the show")
    tab.type("Pace", pace)
    open_logbook(tab)
    expect figures_on(tab) == blank and tab.count(css(".mark")) == 0
    pages.push(tab.texts(css(".logbook")))
    tab.close()
  }

  expect pages == List.filled(3, pages[0])
}

// This is show 1000's first reel, which store_guess names by the number 0.
test "an earlier answer that comes to light late is the one that counts" {
  set_time_limit(120s)
  tab = open_show(1000)
  choose(tab, "Start the show")
  choose(tab, "That looks natural")
  expect not is_seen_before(tab)
  store_guess(tab, 0, :inn, 6)
  expect becomes_true(5s, () => is_seen_before(tab))
  expect read_logbook(tab)[2] == "All 1 13.9 m/s² 19%"
}
