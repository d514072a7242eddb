import test_tabs { css, role, wait }
import ./reader { blank, figures_on, no_calls, open_logbook, read_logbook, store_guess }
import ./rules/playbill { Program }
import ./visitor { answer_rightly, choose, is_seen_before, open_show, play_first_act, play_for_22 }

with test_tabs

const after_22: List<Text> = [
  "Falls 4 8.7 m/s² 6%",
  "Swings 2 13.1 m/s² 16%",
  "All 6 10.0 m/s² 9%",
  "2 of 3, 1 of 1, 1 of 1, 0 of 1",
]

test "a show is logged once, however often it's played" {
  set_time_limit(120s)
  tab = open_show(7)
  expect read_logbook(tab) == blank
  play_for_22(tab)
  tab.reload()
  expect read_logbook(tab) == after_22

  choose(tab, "Start the show")
  _ = answer_rightly(tab, Program(7, none))
  expect read_logbook(tab) == after_22
}

test "a show that's left halfway keeps its answers, and logs the rest when it's played through" {
  set_time_limit(120s)
  tab = open_show(7)
  play_for_22(tab)
  tab.visit("/?show=137")
  play_first_act(tab, [0])
  choose(tab, "That looks natural")
  tab.reload()
  expect read_logbook(tab)[0] == "Falls 6 9.1 m/s² 25%"

  choose(tab, "Start the show")
  expect answer_rightly(tab, Program(137, none)) == [true, true] + List.filled(10, false)
  expect tab.is_visible("Your best is 22.")
  expect read_logbook(tab) == [
    "Falls 8 9.3 m/s² 18%",
    "Swings 4 11.3 m/s² 7%",
    "All 12 9.9 m/s² 14%",
    "5 of 6, 2 of 2, 2 of 2, 1 of 2",
  ]
}

test "two tabs that wait on the same reel log it once, and both have all the answers" {
  set_time_limit(120s)
  (one, other) = (open_show(7), open_show(7))
  for tab in [one, other] { choose(tab, "Start the show") }
  for (tab, pace) in [(one, "-11"), (other, "-17")] {
    tab.type("Pace", pace)
    choose(tab, "That looks natural")
  }

  expect is_seen_before(other) and not is_seen_before(one)
  choose(other, "Next")
  other.type("Pace", "-9")
  choose(other, "That looks natural")
  expect not is_seen_before(other)
  for tab in [one, other] {
    expect read_logbook(tab)
      == ["Falls 1 9.8 m/s² 0%", "Swings 1 13.9 m/s² 19%", "All 2 11.7 m/s² 9%", no_calls]
  }
}

test "from 24 reels on, a row compares its first 12 with its latest" {
  set_time_limit(120s)
  tab = open_show(7)
  var stored = 0
  for (count, figures) in [
    (23, "10.3 m/s² 19%"),
    (24, "10.2 m/s² 18% First 12: 26% Latest 12: 11%"),
    (30, "9.9 m/s² 16% First 12: 26% Latest 12: 6%"),
  ] {
    for at in stored..count {
      error = if at >= 18 { -2 } else if at >= 12 { 5 } else if at % 2 == 0 { 8 } else { -8 }
      store_guess(tab, at, :alley, error)
    }

    stored = count
    tab.reload()
    expect read_logbook(tab)
      == ["Falls {count} {figures}", "Swings None yet", "All {count} {figures}", no_calls]
  }
}

test "while the logbook is open, no key pedals or answers" {
  set_time_limit(120s)
  tab = open_show(7)
  choose(tab, "Start the show")
  open_logbook(tab)
  for key in ["right", "z", "x"] {
    tab.press(key)
    wait(250ms)
  }

  tab.press("escape")
  expect tab.value("Pace") == "0" and not tab.is_visible(role(:dialog))

  tab.reload()
  play_first_act(tab, [0, 0, 0, 0, 0, 0])
  choose(tab, "Start part two")
  open_logbook(tab)
  tab.press("m")
  tab.click(css(".tallies"))
  tab.press("f")
  expect figures_on(tab)[3] == no_calls
  tab.click("Close")
  expect tab.is_visible("Full size, or a slowed-down model?")
  tab.press("m")
  expect read_logbook(tab)[3] == "0 of 1, 0 of 0, 0 of 0, 0 of 0"
}
