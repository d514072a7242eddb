// The logbook as it lies open. What goes into it is tested in archive.tests.
import test_tabs { css, role, wait }
import ./logbook_steps { blank, figures_on, no_calls, open_logbook, read_logbook, store_guess }
import ./visitor { choose, open_show, play_first_act }

with test_tabs

test "from 24 reels on, a row compares its first 12 with its latest" {
  set_time_limit(120s)
  tab = open_show(7)
  var stored = 0
  for (count, figures) in [
    (23, "10.3 m/s² 19%"),
    (24, "10.2 m/s² 18% First 12: 26% Latest 12: 11%"),
    (30, "9.9 m/s² 16% First 12: 26% Latest 12: 6%"),
  ] {
    for at in stored..count {
      error = if at >= 18 { -2 } else if at >= 12 { 5 } else if at % 2 == 0 { 8 } else { -8 }
      store_guess(tab, at, :alley, error)
    }

    stored = count
    tab.reload()
    expect read_logbook(tab)
      == ["Falls {count} {figures}", "Swings None yet", "All {count} {figures}", no_calls]
  }
}

test "while the logbook is open, no key pedals or answers" {
  set_time_limit(120s)
  tab = open_show(7)
  choose(tab, "Start the show")
  open_logbook(tab)
  for key in ["right", "z", "x"] {
    tab.press(key)
    wait(250ms)
  }

  tab.press("escape")
  expect tab.value("Pace") == "0" and not tab.is_visible(role(:dialog))

  tab.reload()
  play_first_act(tab, [0, 0, 0, 0, 0, 0])
  choose(tab, "Start part two")
  open_logbook(tab)
  tab.press("m")
  tab.click(css(".tallies"))
  tab.press("f")
  expect figures_on(tab)[3] == no_calls
  tab.click("Close")
  expect tab.is_visible("Full size, or a slowed-down model?")
  tab.press("m")
  expect read_logbook(tab)[3] == "0 of 1, 0 of 0, 0 of 0, 0 of 0"
}

test "the logbook is the same over any reel that's waiting, at any pace, until it's answered" {
  set_time_limit(120s)
  var pages = List<List<Text>>()
  for (number, pace) in [(7, "0"), (7, "-17"), (137, "-17")] {
    tab = open_show(number)
    choose(tab, "Start the show")
    tab.type("Pace", pace)
    open_logbook(tab)
    expect figures_on(tab) == blank and tab.count(css(".mark")) == 0
    pages.push(tab.texts(css(".logbook")))
    tab.close()
  }

  expect pages == List.filled(3, pages[0])
}
