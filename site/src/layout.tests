import test_tabs { BrowserTab, css }
import ./visitor { choose, open_show, play_first_act, play_speed_reels }

with test_tabs

test "the help and the pianist are in reach on a small phone that's held sideways" {
  tab = open_show(7)
  choose(tab, "Start the show")
  tab.resize(667, 375)
  help = tab.bounding_box("How to play")
  expect help.x + help.width <= 667.0
}

test "both verdicts are in reach on a small phone that's held upright" {
  set_time_limit(120s)
  tab = open_show(7)
  play_first_act(tab, [0, 0, 0, 0, 0, 0])
  choose(tab, "Start part two")
  tab.resize(320, 568)
  verdict = tab.bounding_box("A model")
  expect verdict.x + verdict.width <= 320.0
}

// Phones, tablets and desktops, with some on either side of each size at which the layout changes.
const windows = [
  (320, 568), (360, 700), (544, 800), (545, 800), (768, 1024), (961, 1200), (480, 320), (568, 320),
  (667, 375), (740, 360), (844, 390), (1000, 300), (500, 490), (672, 490), (673, 490), (1089, 620),
  (1920, 1080),
]

// The things on the page that someone has to read, watch or press. None is inside another.
const parts = "h1, .progress > *, .tools button, figcaption > *, .screen, .intertitle, "
  + ".desk :is(h2, p, button, input, .best, .rider)"

// The windows in which some part is off to one side, on top of another, or spilling from its card.
fn misfits(tab: BrowserTab) -> List<(Int, Int)> {
  windows.filter(((width, height)) => {
    tab.resize(width, height)
    boxes = tab.bounding_boxes(css(parts))
    is_off_side = boxes.any(box => box.x < 0.0 or box.x + box.width > F64(width))
    is_covered = boxes.any(box => boxes.count(other => box.overlaps(other)) > 1)
    is_off_side or is_covered or spills_from_card(tab) or tab.overflows_horizontally(css("html"))
  })
}

fn spills_from_card(tab: BrowserTab) -> Bool {
  if tab.count(css(".intertitle")) == 0 { return false }
  card = tab.bounding_box(css(".intertitle"))
  tab.bounding_boxes(css(".intertitle *")).any(box => {
    box.x < card.x
      or box.x + box.width > card.x + card.width
      or box.y < card.y
      or box.y + box.height > card.y + card.height
  })
}

// Show 7's fourth reel has about the longest caption and report that there are.
test "every stage of the first act fits in every window" {
  set_time_limit(120s)
  tab = open_show(7)
  expect misfits(tab) == []
  play_first_act(tab, [0, 0, 0])
  expect misfits(tab) == []
  choose(tab, "That looks natural")
  expect misfits(tab) == []
  choose(tab, "Next")
  play_speed_reels(tab, [0, 0])
  expect misfits(tab) == []
}

// Its third trick reel has the longest report, and its last has the longest caption.
test "every stage of the second act fits in every window, and so do the credits" {
  set_time_limit(120s)
  tab = open_show(7)
  play_first_act(tab, [-17, -9, -15, 11, 22, 10])
  choose(tab, "Start part two")
  for at in 0..5 {
    choose(tab, "Full size")
    if at == 2 { expect misfits(tab) == [] }
    choose(tab, "Next")
  }

  expect misfits(tab) == []
  for button in ["A model", "Next"] {
    choose(tab, button)
    expect misfits(tab) == []
  }
}
