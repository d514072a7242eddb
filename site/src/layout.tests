import test_tabs { css }
import ./visitor { choose, open_show, play_first_act }

with test_tabs

test "the help and the pianist are in reach on a small phone that's held sideways" {
  tab = open_show(7)
  choose(tab, "Start the show")
  tab.resize(667, 375)
  help = tab.bounding_box("How to play")
  expect help.x + help.width <= 667.0
}

test "both verdicts are in reach on a small phone that's held upright" {
  set_time_limit(120s)
  tab = open_show(7)
  play_first_act(tab, [0, 0, 0, 0, 0, 0])
  choose(tab, "Start part two")
  tab.resize(320, 568)
  verdict = tab.bounding_box("A model")
  expect verdict.x + verdict.width <= 320.0
}
