import test_tabs { BrowserTab, css }
import ./logbook_steps { open_logbook, store_guess }
import ./visitor { open_show, play_first_act }

with test_tabs

// How many notches each mark is above the middle of the chart, from left to right, if the top edge
// is at `reach`.
fn heights(tab: BrowserTab, reach: F64) -> List<Int> {
  plot = tab.bounding_box(css(".chart ol"))
  marks = tab.bounding_boxes(css(".chart .mark"))
  for at in 1..marks.size { expect marks[at - 1].x + marks[at - 1].width <= marks[at].x }
  marks.map(mark => {
    notches = reach * (1.0 - 2.0 * (mark.y + mark.height / 2.0 - plot.y) / plot.height)
    expect notches.is_near(notches.round(), 0.1)
    notches.round().to_int_clamped()
  })
}

fn is_swing(tab: BrowserTab, number: Int) -> Bool {
  tab.count(css(".chart li:nth-child({number}) .swing")) == 1
}

test "each speed reel has a mark, as far from the line as it was from its true speed" {
  set_time_limit(120s)
  tab = open_show(7)
  open_logbook(tab)
  expect tab.count(css(".chart .mark")) == 0
  tab.click("Close")
  play_first_act(tab, [-11, -11, -15, 15, 17, 9])
  open_logbook(tab)
  expect heights(tab, 12.0) == [6, -2, 0, 4, -5, -1]
  expect tab.texts(css(".chart > p"))[..2] == ["41% too fast", "29% too slow"]
  expect [1, 2, 3, 4, 5, 6].filter(number => is_swing(tab, number)) == [1, 4]
  expect tab.count(css(".chart .mark.fall")) == 4
  expect tab.name_of(css(".chart li:first-child .mark")) == "A swing, 19% too fast"
}

test "the chart has the latest 60 reels, and room for the worst miss that there can be" {
  set_time_limit(120s)
  tab = open_show(7)
  errors = [40] + List.filled_by(58, at => at - 30) + [54, -54]
  for at, error in errors { store_guess(tab, at, :inn, error) }
  tab.reload()
  open_logbook(tab)
  expect heights(tab, 60.0) == errors[1..]
}
