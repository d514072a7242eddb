// Steps that the page tests share.
import test_tabs { BrowserTab, css, open_blank_tab, wait }
import ./rules/playbill { Program }

// Every frame has to be drawn, so the tests take few of them.
pub fn open_show(number: Int, browser: Str = "tab") -> BrowserTab {
  tab = open_blank_tab(browser: browser)
  tab.set_frame_rate(4)
  tab.visit("/?show={number}")
  tab
}

// Clicks a button, and then looks at the next stage for a moment, as anyone would.
pub fn choose(tab: BrowserTab, button: Str) {
  tab.click(button)
  wait(750ms)
}

// Plays from the title to the intermission, guessing these paces.
pub fn play_first_act(tab: BrowserTab, paces: [Int]) {
  choose(tab, "Start the show")
  play_speed_reels(tab, paces)
}

pub fn play_speed_reels(tab: BrowserTab, paces: [Int]) {
  for pace in paces {
    tab.type("Pace", "{pace}")
    choose(tab, "That looks natural")
    choose(tab, "Next")
  }
}

// Plays from the intermission to the credits, pressing these buttons.
pub fn play_second_act(tab: BrowserTab, verdicts: [Str]) {
  choose(tab, "Start part two")
  for verdict in verdicts {
    choose(tab, verdict)
    choose(tab, "Next")
  }
}

// In show 7, these guesses are off by 6, -2, 0, 4, -5 and -1 notches, which earns 14 stars, and the
// four right calls earn 8.
pub fn play_for_22(tab: BrowserTab) {
  play_first_act(tab, [-11, -11, -15, 15, 17, 9])
  play_second_act(tab, ["Full size", "A model", "Full size", "A model", "A model", "Full size"])
}

pub const true_paces_of_7 = [-17, -9, -15, 11, 22, 10]
pub const six_models: [Str; 6] = ["A model", "A model", "A model", "A model", "A model", "A model"]

// This earns 24 stars in show 7.
pub fn play_for_24(tab: BrowserTab) {
  play_first_act(tab, true_paces_of_7)
  play_second_act(tab, six_models)
}

// Three of the trick reels are models, so this earns 6 stars in any show.
pub fn play_for_6(tab: BrowserTab) {
  play_first_act(tab, [0, 0, 0, 0, 0, 0])
  play_second_act(tab, six_models)
}

// Only the credits give the best, so this plays show 500 on a new visit, and returns what they say.
// That leaves the best alone, but adds the show's answers to the logbook.
pub fn play_to_read_best(tab: BrowserTab) -> Text {
  tab.visit("/?show=500")

  // With a reel seen before, this show can't set the best itself.
  play_first_act(tab, [0])
  tab.reload()
  play_for_6(tab)
  tab.texts(css(".best")).join(" ")
}

pub const no_best_yet = "You have no best score yet."

// Gives the right answer to each reel of this program, from its first reel on. Returns whether each
// report said that the reel had been seen before.
pub fn answer_rightly(tab: BrowserTab, program: Program) -> List<Bool> {
  var seen = List<Bool>()
  for reel in program.speed_reels() {
    tab.type("Pace", "{reel.true_pace}")
    choose(tab, "That looks natural")
    seen.push(is_seen_before(tab))
    choose(tab, "Next")
  }

  if program is :show(_) { choose(tab, "Start part two") }
  for reel in program.trick_reels() {
    choose(tab, if reel.build == :full_size { "Full size" } else { "A model" })
    seen.push(is_seen_before(tab))
    choose(tab, "Next")
  }

  seen
}

pub fn is_seen_before(tab: BrowserTab) -> Bool {
  tab.has_text(css(".report"), "Seen before, so not logged.")
}
