import test_tabs { css, role, wait }
import ./visitor { choose, open_show, play_first_act }

with test_tabs

test "an arrow moves the pace one notch, wherever the focus is, and repeats while it's held" {
  tab = open_show(7)
  tab.press("right")
  tab.press_in("Pace", "right")
  expect tab.value("Pace") == "2"
  tab.key_down("left")
  for _ in 0..40 { tab.key_repeat("left") }
  tab.key_up("left")
  expect tab.value("Pace") == "-30" and tab.texts(css(".cadence")) == ["25 rpm"]
}

test "Z and X are the pedals, and holding one down isn't pedaling" {
  tab = open_show(7)
  tab.press("z")
  wait(1s)
  tab.key_down("x")
  wait(100ms)
  tab.key_repeat("x")
  expect tab.texts(css(".cadence")) == ["30 rpm"]
}

test "Enter on the slider takes the guess, and holding it goes no further" {
  tab = open_show(7)
  choose(tab, "Start the show")
  tab.type("Pace", "-17")
  tab.key_down("enter")
  wait(1s)
  tab.key_repeat("enter")
  expect tab.is_visible("You ran it at its true speed, as if gravity were 9.8 m/s².")
}

test "F and M answer a trick reel, but only while it's waiting for an answer" {
  set_time_limit(120s)
  tab = open_show(7)
  tab.press("m")
  play_first_act(tab, [0, 0, 0, 0, 0, 0])
  choose(tab, "Start part two")
  tab.press("f")
  wait(1s)
  tab.press("m")
  expect tab.has_text(role(:status), "Yes, full size!")
  choose(tab, "Next")
  tab.press("m")
  expect tab.has_text(role(:status), "No, that one was full size.")
}

test "the help opens by a key or a button, and keeps the keys from the game" {
  tab = open_show(7)
  tab.press("?")
  expect tab.has_text(role(:dialog), "Pedal faster")
  expect tab.has_text(role(:dialog), "The logbook.") and tab.has_text(role(:dialog), "Drills.")
  expect tab.has_text(role(:dialog), "in the Reels box: an even number from 4 to 12")
  tab.press("right")
  tab.press("escape")
  expect tab.value("Pace") == "0" and not tab.is_visible(role(:dialog))
  tab.click("How to play")
  expect tab.is_visible(role(:dialog))
}
