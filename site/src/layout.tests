import test_tabs { BrowserTab, css, wait }
import ./logbook_steps { clear_logbook, open_logbook, store_guess }
import ./visitor {
  choose, no_best_yet, open_show, play_first_act, play_for_22, play_for_6, play_speed_reels,
}

with test_tabs

// Phones, tablets and desktops, with some on either side of each size at which the layout changes.
const windows = [
  (320, 568), (360, 700), (544, 800), (545, 800), (768, 1024), (961, 1200), (480, 320), (568, 320),
  (667, 375), (740, 360), (844, 390), (1000, 300), (500, 490), (672, 490), (673, 490), (1089, 620),
  (320, 200), (360, 320), (412, 380), (320, 320), (1920, 1080), (390, 760), (1280, 800),
]

// The things on the page that someone has to read, watch or press. None is inside another.
const parts = "h1, .progress > *, .tools button, figcaption > *, .screen, .intertitle, "
  + ".desk :is(h2, p, button, input, .best, .rider), .trouble"

const logbook_parts = ".logbook :is(h2, h3, button, th, td, dt, dd, .mark, .aside, .legend > *), "
  + ".chart > p:not(.legend), .drills :is(label, p)"

// The windows in which some part is off to one side, on top of another, or spilling from its card.
fn misfits(tab: BrowserTab) -> List<(Int, Int)> {
  windows.filter(((width, height)) => {
    tab.resize(width, height)
    are_misplaced(tab, parts, width)
      or spills_from_card(tab)
      or tab.overflows_horizontally(css("html"))
  })
}

fn are_misplaced(tab: BrowserTab, selector: Str, width: Int) -> Bool {
  boxes = tab.bounding_boxes(css(selector))
  is_off_side = boxes.any(box => box.x < 0.0 or box.x + box.width > F64(width))
  is_covered = boxes.any(box => boxes.count(other => box.overlaps(other)) > 1)
  is_off_side or is_covered
}

fn logbook_misfits(tab: BrowserTab) -> List<(Int, Int)> {
  windows.filter(((width, height)) => {
    tab.resize(width, height)
    are_misplaced(tab, logbook_parts, width)
      or tab.overflows_horizontally(css(".logbook, .logbook :is(:has(> table), td, button)"))
  })
}

fn spills_from_card(tab: BrowserTab) -> Bool {
  if tab.count(css(".intertitle")) == 0 { return false }
  card = tab.bounding_box(css(".intertitle"))
  tab.bounding_boxes(css(".intertitle *")).any(box => {
    box.x < card.x
      or box.x + box.width > card.x + card.width
      or box.y < card.y
      or box.y + box.height > card.y + card.height
  })
}

// Show 7's fourth reel has about the longest caption and report that there are.
test "every stage of the first act fits in every window" {
  set_time_limit(120s)
  tab = open_show(7)
  expect misfits(tab) == []
  play_first_act(tab, [0, 0, 0])
  expect misfits(tab) == []
  choose(tab, "That looks natural")
  expect misfits(tab) == []
  choose(tab, "Next")
  play_speed_reels(tab, [0, 0])
  expect misfits(tab) == []
}

// Its third trick reel has the longest report, and its last has the longest caption.
test "every stage of the second act fits in every window, and so do the credits" {
  set_time_limit(120s)
  tab = open_show(7)
  play_first_act(tab, [-17, -9, -15, 11, 22, 10])
  choose(tab, "Start part two")
  for at in 0..5 {
    choose(tab, "Full size")
    if at == 2 { expect misfits(tab) == [] }
    choose(tab, "Next")
  }

  expect misfits(tab) == []
  for button in ["A model", "Next"] {
    choose(tab, button)
    expect misfits(tab) == []
  }
}

test "the logbook fits in every window, whether it's empty or has its longest figures" {
  set_time_limit(120s)
  tab = open_show(7)
  choose(tab, "Start the show")
  open_logbook(tab)
  expect logbook_misfits(tab) == []
  for at in 0..70 {
    store_guess(tab, at, if at % 2 == 0 { :inn } else { :alley }, 54)
  }

  tab.reload()
  open_logbook(tab)
  expect tab.count(css(".mark")) == 60 and logbook_misfits(tab) == []
}

test "a drill's last card fits in every window, and so does a warning in the header" {
  set_time_limit(120s)
  tab = open_show(7)
  open_logbook(tab)
  choose(tab, "Drill falls")
  play_speed_reels(tab, [0, 0, 0, 0, 0, 0])
  expect tab.is_visible("Drill again") and misfits(tab) == []
  tab.store_file("logbook/torn", "?")
  tab.reload()
  choose(tab, "Start the show")
  expect tab.count(css(".trouble")) == 1 and misfits(tab) == []
}

test "the Reels box and its line about what to type fit in every window" {
  set_time_limit(120s)
  tab = open_show(7)
  open_logbook(tab)
  tab.type("Reels", "13")
  tab.click("Drill falls")
  expect tab.count(css(".retype")) == 1 and logbook_misfits(tab) == []
  for (width, height) in windows {
    tab.resize(width, height)
    expect not are_misplaced(tab, ".drills :is(input, p, button)", width)
    expect tab.bounding_box(css(".drills input")).width >= 36.0
  }
}

test "a phone shows all three drills as the logbook opens" {
  tab = open_show(7)
  tab.resize(390, 760)
  open_logbook(tab)
  (book, drills) = (tab.bounding_box(css(".logbook")), tab.bounding_box(css(".drills")))
  expect drills.y + drills.height <= book.y + book.height
}

// The frames of the header's strip, counted from 1, that have a wide gap before them.
fn gaps_in_strip(tab: BrowserTab) -> List<Int> {
  frames = tab.bounding_boxes(css(".progress li"))
  var found = List<Int>()
  for at in 1..frames.size {
    if frames[at].x - frames[at - 1].x - frames[at - 1].width > 4.0 { found.push(at + 1) }
  }

  found
}

test "the longest drill's header and last card fit, and its strip lacks a show's gap" {
  set_time_limit(120s)
  tab = open_show(7)
  expect gaps_in_strip(tab) == [7]
  open_logbook(tab)
  tab.type("Reels", "12")
  choose(tab, "Drill swings")
  expect tab.count(css(".progress li")) == 12 and gaps_in_strip(tab) == []
  play_speed_reels(tab, List.filled(11, 16))
  expect tab.is_visible("Reel 12 of 12") and misfits(tab) == []
  play_speed_reels(tab, [16])
  expect tab.is_visible("Drill again") and misfits(tab) == []
}

test "the credits fit a phone without scrolling, even with all that they may have to say" {
  set_time_limit(120s)
  tab = open_show(7)
  tab.resize(390, 760)
  play_for_22(tab)
  expect tab.bounding_box(css(".house")).height <= 760.0

  clear_logbook(tab, "Clear it")
  tab.store_file("logbook/torn", "?")
  tab.reload()
  play_first_act(tab, [0])
  tab.reload()
  tab.set_storage_full(true)
  play_for_6(tab)
  expect tab.is_visible(no_best_yet)
  expect tab.count(css(".seen, .trouble")) == 3 and tab.has_text(css(".credits"), "never settled")
  expect tab.bounding_box(css(".house")).height <= 760.0 and misfits(tab) == []
}

fn is_in_view(tab: BrowserTab, selector: Str, height: Int) -> Bool {
  boxes = tab.bounding_boxes(css(selector))
  not boxes.is_empty() and boxes.all(box => box.y >= 0.0 and box.y + box.height <= F64(height))
}

fn scroll_to_foot(tab: BrowserTab) { tab.scroll_by(css(".desk"), 0.0, 2000.0) }

test "on a short phone, each screen opens on what matters, and Enter still moves on" {
  set_time_limit(180s)
  (width, height) = each((320, 568), (360, 640), (375, 553))
  tab = open_show(7)
  tab.resize(width, height)
  for reel, pace in [-17, -9, -15, 11, 22, 10, 0, 0, 0, 0, 0, 0] {
    if reel == 0 or reel == 6 {
      scroll_to_foot(tab)
      choose(tab, if reel == 0 { "Start the show" } else { "Start part two" })
    }

    expect is_in_view(tab, ".screen, figcaption > *", height)
    if reel < 6 { tab.type("Pace", "{pace}") }
    scroll_to_foot(tab)
    choose(tab, if reel < 6 { "That looks natural" } else { "A model" })
    expect tab.count(css(".screen")) == 2 and is_in_view(tab, ".screen, .report h2, .stars", height)
    scroll_to_foot(tab)
    tab.press("enter")
    wait(750ms)
  }

  expect tab.texts(css(".credits > :is(:nth-child(2), h2)"))
    == ["You seem to believe that gravity is", "9.8 m/s²"]
  expect is_in_view(tab, ".credits > :is(:nth-child(2), h2)", height)
}
