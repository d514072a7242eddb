// Steps that the tests of the logbook share.
import json
import test_tabs { BrowserTab, becomes_true, css }
import ./rules/logbook { Entry, ReelName, Stamp }
import ./rules/marks { Guess }
import ./rules/reels { Setting, SpeedReel }

pub fn open_logbook(tab: BrowserTab) {
  tab.click("Logbook")
  expect becomes_true(5s, () => tab.count(css(".tallies")) == 1)
}

// The three rows, and then the four tallies on one line.
pub fn read_logbook(tab: BrowserTab) -> List<Text> {
  open_logbook(tab)
  lines = figures_on(tab)
  tab.click("Close")
  lines
}

pub fn figures_on(tab: BrowserTab) -> List<Text> {
  tab.texts(css(".logbook tbody tr")) + [tab.texts(css(".tallies dd")).join(", ")]
}

pub const no_calls = "0 of 0, 0 of 0, 0 of 0, 0 of 0"
pub const blank: List<Text> = ["Falls None yet", "Swings None yet", "All None yet", no_calls]

// Saves a guess that's off by so many notches, as another tab would have. Its key doesn't sort by
// its number, which gives its age.
pub fn store_guess(tab: BrowserTab, number: Int, setting: Setting, error: Int) {
  true_pace = if error < 0 { 24 } else { -24 }
  entry = Entry {
    reel: ReelName { drill: none, number: 1000 + number, place: 0 },
    stamp: Stamp { time: Moment.from_seconds(number), sitting: "old" },
    answer: :guess(Guess {
      reel: SpeedReel { setting, seed: 0, true_pace },
      pace: true_pace + error,
    }),
  }

  tab.store_file("logbook/old-{number}", json.encode(entry))
}

// Saves a best score, as another tab would have.
pub fn store_best(tab: BrowserTab, stars: Int) { tab.store_file("bests/earlier", "{stars}") }

pub fn clear_logbook(tab: BrowserTab, reply: Str) {
  open_logbook(tab)
  tab.click("Clear the logbook")
  tab.click(reply)
  tab.click("Close")
}
