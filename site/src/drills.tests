import test_tabs { BrowserTab, css, role, wait }
import ./logbook_steps { open_logbook, read_logbook, store_best }
import ./rules/pace
import ./visitor {
  choose, is_seen_before, no_best_yet, open_show, play_speed_reels, play_to_read_best,
}

with test_tabs

fn start_drill(tab: BrowserTab, button: Str) {
  open_logbook(tab)
  choose(tab, button)
}

fn start_drill_of(tab: BrowserTab, typed: Str, button: Str) {
  open_logbook(tab)
  tab.type("Reels", typed)
  choose(tab, button)
}

// A drill's reels can't be known beforehand, so this learns each one's true pace from its report.
data Played { title: Text, true_pace: Int }

// Plays a drill of speed reels without pedaling.
fn sit_through(tab: BrowserTab, length: Int = 6) -> List<Played> {
  List.filled_by(length, at => {
    expect tab.is_visible("Reel {at + 1} of {length}") and tab.value("Pace") == "0"
    title = copy tab.texts(css("figcaption strong"))[0]
    choose(tab, "That looks natural")
    expect not is_seen_before(tab)
    (rpm, _) = tab.texts(css("figcaption span"))[1].cut(' ')
    true_pace = pace.nearest_to(rpm.to_float() else panic("a cadence is a number"))
    choose(tab, "Next")
    Played { title, true_pace }
  })
}

fn titles(reels: [Played]) -> Text {
  Set.of(reels.map(reel => reel.title)).keys().sorted().join(", ")
}

fn offered_drills(tab: BrowserTab) -> Int {
  open_logbook(tab)
  count = ["Drill falls", "Drill swings", "Drill models"].count(button => tab.is_enabled(button))
  expect tab.is_disabled("Reels") == (count == 0)
  tab.click("Close")
  count
}

test "a drill of swings has six, and the next has six new ones" {
  set_time_limit(120s)
  tab = open_show(7)
  open_logbook(tab)
  expect tab.value("Reels") == "6"
  choose(tab, "Drill swings")
  expect not tab.is_visible(role(:dialog)) and tab.is_focused("That looks natural")
  expect tab.count(css(".progress li")) == 6
  first = sit_through(tab)
  expect titles(first) == "A Windy Night at the Inn, Hanging About"
  expect first.count(reel => -24 <= reel.true_pace <= -9) == 3
  expect first.count(reel => 9 <= reel.true_pace <= 24) == 3
  expect tab.is_visible("0 stars out of 18") and not tab.is_visible("Challenge a friend")
  expect offered_drills(tab) == 3

  choose(tab, "Drill again")
  expect offered_drills(tab) == 0
  second = sit_through(tab)
  expect titles(second) == titles(first) and second != first
  rows = read_logbook(tab)
  expect rows[0] == "Falls None yet" and rows[1].starts_with("Swings 12 ")

  tab.click("Open the logbook")
  choose(tab, "Drill falls")
  expect titles(sit_through(tab))
    == "Cargo Overboard, No Ball Games, This Side Up, Trouble in the Kitchen"
  choose(tab, "Another show")
  expect tab.is_visible("Reel 1 of 12")
}

// With this, every page draws the same random numbers.
type Loaded {}

Loaded is Random {
  fn below(self, n: Int) -> Int { 0 }

  fn bytes(self, n: Int) -> List<u8> { List.filled(n, u8(0)) }
}

// Sits through so many drills in another browser, to learn the reels that a Loaded page will draw.
fn rehearse(button: Str, length: Int, drills: Int = 1) -> List<List<Played>> {
  rehearsal = open_show(7, browser: "rehearsal")
  start_drill_of(rehearsal, "{length}", button)
  played = List.filled_by(drills, at => {
    if at > 0 { choose(rehearsal, "Drill again") }
    sit_through(rehearsal, length: length)
  })

  rehearsal.close()
  played
}

test "a perfect drill earns 18 stars, and leaves the best alone" with Random = Loaded {} {
  set_time_limit(120s)
  reels = rehearse("Drill swings", 6)[0]

  tab = open_show(7)
  store_best(tab, 10)
  start_drill(tab, "Drill swings")
  play_speed_reels(tab, reels.map(reel => reel.true_pace))
  expect tab.is_visible("18 stars out of 18")
  expect read_logbook(tab)[..2] == ["Falls None yet", "Swings 6 9.8 m/s² 0%"]
  expect play_to_read_best(tab) == "Your best is 10."
}

test "a drill of models goes straight to its six trick reels" {
  set_time_limit(120s)
  tab = open_show(7)
  start_drill(tab, "Drill models")
  for number in 1..=6 {
    expect tab.is_visible("Reel {number} of 6") and tab.count(css("input")) == 0
    choose(tab, "A model")
    if number < 6 { choose(tab, "Next") }
  }

  // Pressing Enter twice doesn't skip the last card.
  tab.press("enter")
  tab.press("enter")
  wait(1s)
  expect tab.is_visible("6 stars out of 12")
  expect read_logbook(tab)[2..] == ["All None yet", "0 of 3, 1 of 1, 1 of 1, 1 of 1"]

  choose(tab, "Drill again")
  expect tab.is_visible("Full size, or a slowed-down model?")
  tab.reload()
  expect tab.is_visible("Start the show") and play_to_read_best(tab) == no_best_yet
}

test "a show offers drills at its title and its credits, and nowhere between" {
  set_time_limit(120s)
  tab = open_show(7)
  expect offered_drills(tab) == 3
  var offers = List<Int>()
  var buttons: List<Text> = ["Start the show"]
  for _ in 0..6 { buttons += ["That looks natural", "Next"] }
  buttons.push("Start part two")
  for _ in 0..6 { buttons += ["A model", "Next"] }
  for button in buttons {
    choose(tab, button)
    offers.push(offered_drills(tab))
  }

  expect offers == List.filled(25, 0) + [3]
}

test "a drill of four falls has each setting once" with Random = Loaded {} {
  set_time_limit(120s)
  reels = rehearse("Drill falls", 4)[0]
  expect titles(reels) == "Cargo Overboard, No Ball Games, This Side Up, Trouble in the Kitchen"

  tab = open_show(7)
  start_drill_of(tab, "4", "Drill falls")
  expect tab.is_visible("Reel 1 of 4") and tab.count(css(".progress li")) == 4
  play_speed_reels(tab, reels.map(reel => reel.true_pace))
  expect tab.is_visible("12 stars out of 12")
  expect read_logbook(tab)[..2] == ["Falls 4 9.8 m/s² 0%", "Swings None yet"]
  expect play_to_read_best(tab) == no_best_yet
}

test "Drill again repeats the drill that has ended, whatever the box now holds" {
  set_time_limit(120s)
  tab = open_show(7)
  start_drill_of(tab, "8", "Drill falls")
  first = sit_through(tab, length: 8)
  open_logbook(tab)
  expect tab.value("Reels") == "8"
  tab.type("Reels", "10")
  tab.click("Close")

  choose(tab, "Drill again")
  open_logbook(tab)
  expect tab.is_disabled("Reels") and tab.value("Reels") == "10"
  tab.click("Close")
  expect titles(sit_through(tab, length: 8)) == titles(first)
  start_drill(tab, "Drill swings")
  expect tab.is_visible("Reel 1 of 10")
}

test "two drills of twelve swings are the first 12 and the latest 12" with Random = Loaded {} {
  set_time_limit(300s)
  [first, second] = rehearse("Drill swings", 12, drills: 2) else panic("two were rehearsed")
  expect titles(second) == "A Windy Night at the Inn, Hanging About" and second != first

  tab = open_show(7)
  store_best(tab, 10)
  start_drill_of(tab, "12", "Drill swings")
  play_speed_reels(tab, first.map(reel => reel.true_pace + 3))
  expect tab.is_visible("24 stars out of 36")
  expect read_logbook(tab)[..2] == ["Falls None yet", "Swings 12 11.7 m/s² 9%"]

  choose(tab, "Drill again")
  play_speed_reels(tab, second.map(reel => reel.true_pace - 1))
  expect tab.is_visible("36 stars out of 36")
  tab.reload()
  expect read_logbook(tab)[1] == "Swings 24 10.4 m/s² 6% First 12: 9% Latest 12: 3%"
  expect play_to_read_best(tab) == "Your best is 10."
}

const what_to_type = "Type an even number from 4 to 12."

test "a length that can't be played starts nothing, and a line says what to type" {
  set_time_limit(120s)
  tab = open_show(7)
  open_logbook(tab)
  expect tab.is_visible("for falls and swings") and not tab.is_visible(what_to_type)
  for typed in ["", "0", "3", "13", "6.5", "2", "5", "7", "9", "11", "14", "-6", "six"] {
    tab.type("Reels", typed)
    for button in ["Drill falls", "Drill swings"] {
      tab.click(button)
      expect tab.is_visible(what_to_type) and tab.is_focused("Reels")
      expect tab.value("Reels") == typed and tab.count(css(".progress .current")) == 0
    }
  }

  tab.type("Reels", "8")
  expect not tab.is_visible(what_to_type)
  choose(tab, "Drill falls")
  expect tab.is_visible("Reel 1 of 8") and tab.count(css(".progress .current")) == 1
}

test "a drill of models ignores the box, which keeps even a length that can't be played" {
  set_time_limit(120s)
  typed = each("13", "10")
  tab = open_show(7)
  start_drill_of(tab, typed, "Drill models")
  expect tab.is_visible("Reel 1 of 6")
  open_logbook(tab)
  expect tab.value("Reels") == typed and not tab.is_visible(what_to_type)
  tab.click("Close")
  for _ in 0..6 {
    choose(tab, "A model")
    choose(tab, "Next")
  }

  expect tab.is_visible("6 stars out of 12")
}

test "a reload in mid-drill keeps the answers, and puts 6 back in the box" {
  set_time_limit(120s)
  tab = open_show(7)
  start_drill_of(tab, "10", "Drill falls")
  play_speed_reels(tab, [0, 0, 0])
  tab.reload()
  expect tab.is_visible("Start the show") and read_logbook(tab)[0].starts_with("Falls 3 ")
  open_logbook(tab)
  expect tab.value("Reels") == "6"
  for key in ["left", "left", "right"] {
    tab.press_in("Reels", key)
    expect tab.texts(css(".cadence")) == ["60 rpm"]
  }
}

test "+8 reads as 8, and a reload leaves the drill for the show that the address names" {
  set_time_limit(120s)
  tab = open_show(7)
  start_drill_of(tab, "+8", "Drill falls")
  expect tab.is_visible("Reel 1 of 8")
  tab.reload()
  choose(tab, "Start the show")
  choose(tab, "That looks natural")
  expect tab.is_visible("Reel 1 of 12") and not is_seen_before(tab)
  expect tab.texts(css("figcaption span")) == ["60 rpm", "37 rpm"]
}
