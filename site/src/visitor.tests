// Steps that the page tests share.
import test_tabs { BrowserTab, open_blank_tab, wait }

// Every frame has to be drawn, so the tests take few of them.
pub fn open_show(number: Int) -> BrowserTab {
  tab = open_blank_tab()
  tab.set_frame_rate(4)
  tab.visit("/?show={number}")
  tab
}

// Clicks a button, and then looks at the next stage for a moment, as anyone would.
pub fn choose(tab: BrowserTab, button: Str) {
  tab.click(button)
  wait(750ms)
}

// Plays from the title to the intermission, guessing these paces.
pub fn play_first_act(tab: BrowserTab, paces: [Int]) {
  choose(tab, "Start the show")
  play_speed_reels(tab, paces)
}

pub fn play_speed_reels(tab: BrowserTab, paces: [Int]) {
  for pace in paces {
    tab.type("Pace", "{pace}")
    choose(tab, "That looks natural")
    choose(tab, "Next")
  }
}

// Plays from the intermission to the credits, pressing these buttons.
pub fn play_second_act(tab: BrowserTab, verdicts: [Str]) {
  choose(tab, "Start part two")
  for verdict in verdicts {
    choose(tab, verdict)
    choose(tab, "Next")
  }
}
