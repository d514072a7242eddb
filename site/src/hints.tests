// Until a reel is answered, the page looks the same whatever its answer is. Show 7 has reels that
// start too fast and too slow, and every kind of trick reel.
import test_tabs { BoundingBox, BrowserTab, css }
import ./cinema { Cinema }
import ./screening { openings }
import ./visitor { choose, open_show, play_first_act }

with test_tabs

data Look { text: Text, counts: List<Int>, classes: List<Text?>, boxes: List<BoundingBox> }

const parts = [
  ".house", "main", ".stage", "figure", ".screen", "figcaption", "figcaption span", ".desk",
  ".rider", ".pedals", ".throttle", "input", ".cadence", ".report", ".verdicts",
]

// All that the page shows but for its canvases, less what a reel may tell: its title, its number,
// its yardstick, and the stars for the reels before it. Each of those has to be there.
fn look(tab: BrowserTab, now: Cinema, title: Str) -> Look {
  yardstick = now.projector.film.scene.blocking.yardstick
  earned = now.show.stars_by_reel().map(stars => "{stars} ")
  var text = tab.screen()
  for fact in [
    title,
    "Reel {earned.size + 1} of 12 {earned.join("")}★ {now.show.stars()}",
    "The {yardstick.subject.title} is",
    " {yardstick.centimeters / 100}.{(yardstick.centimeters % 100).zero_pad(2)} m tall.",
  ] {
    expect text.contains(fact)
    text = text.replace(fact, "…")
  }

  Look {
    text,
    counts: ["*", "[class]", "[style]", "[title]", "[disabled]"].map(
      it => tab.count(css("main {it}"))
    ),
    classes: parts.filter(it => tab.count(css(it)) == 1).map(it => tab.attribute(css(it), "class")),
    boxes: tab.bounding_boxes(css(".desk *")),
  }
}

// Each reel is pedaled to every reel's true pace, so nothing may change as its own is reached.
test "every speed reel has the same words and controls, at any pace" {
  set_time_limit(120s)
  (tab, reels) = (open_show(7), openings(7)[..6])
  choose(tab, "Start the show")
  var first: List<Look>? = none
  for now in reels {
    :pedaling(reel) = now.show.stage else panic("the first act has speed reels")
    looks = [-17, -9, -15, 11, 22, 10, 0].map(pace => {
      tab.type("Pace", "{pace}")
      look(tab, now, reel.setting.title)
    })

    if first is some(expected) { expect looks == expected } else { first = looks }
    choose(tab, "That looks natural")
    choose(tab, "Next")
  }
}

test "every trick reel has the same words and controls" {
  set_time_limit(120s)
  (tab, reels) = (open_show(7), openings(7)[6..])
  play_first_act(tab, [0, 0, 0, 0, 0, 0])
  choose(tab, "Start part two")
  var first: Look? = none
  for now in reels {
    :judging(reel) = now.show.stage else panic("the second act has trick reels")
    seen = look(tab, now, reel.setting.title)
    if first is some(expected) { expect seen == expected } else { first = seen }
    choose(tab, "A model")
    choose(tab, "Next")
  }
}
