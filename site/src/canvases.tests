// The other tests of the picture look at sketches. These check that the canvases show the same.
import math { tau }
import test_tabs { BrowserTab, css, wait }
import ./art/cyclist { cyclist }
import ./art/eye { grid, paint_at }
import ./art/sketch { Sketch }
import ./cinema { Cinema }
import ./film/point { Point, point }
import ./screening { in_picture, meter, openings }
import ./ui/feed { Feed }
import ./visitor { choose, open_show, play_first_act }

with test_tabs

const screen = ".screen canvas"

// A canvas blends the pixels at an edge, so only those inside an even patch can be compared. The
// grid is slanted, or a hairline between two ripples could slip between its rows.
fn is_even(sketch: Sketch, at: Point, pixel: F64) -> Bool {
  middle = paint_at(sketch, at)?.tone else -100.0
  grid(point(-1.5, -1.5), point(1.5, 1.5), 7, 7).all(offset => {
    paint = paint_at(sketch, at + (offset + point(-offset.y, offset.x) / 7.0) * pixel)
    paint?.words is none and (paint?.tone else -100.0).is_near(middle, 1.0)
  })
}

// The tone at each point of a canvas, or none where it's bare. Tones run from 4% to 94% lightness.
fn tones_on(tab: BrowserTab, canvas: Str, points: [Point]) -> List<F64?> {
  box = tab.bounding_box(css(canvas))
  points.map(at => {
    color =
      tab.color_at(css(canvas), box.width / 2.0 + at.x * box.height, (0.5 - at.y) * box.height)
    lightness = F64(max(color.r, max(color.g, color.b)) + min(color.r, min(color.g, color.b))) / 5.1
    if color.a == 0 { none } else { (lightness - 4.0) / 0.9 }
  })
}

// Compares the canvas with the sketch, at no fewer than `fewest` of the points.
fn expect_shown(tab: BrowserTab, canvas: Str, sketch: Sketch, points: [Point], fewest: Int) {
  pixel = 1.0 / tab.bounding_box(css(canvas)).height
  even = points.filter(at => is_even(sketch, at, pixel))
  expect even.size >= fewest
  for index, shown in tones_on(tab, canvas, even) {
    expect (shown else -100.0).is_near(paint_at(sketch, even[index])?.tone else -100.0, 3.0)
  }
}

fn around(middle: Point, reach: F64, across: Size) -> List<Point> {
  grid(middle - point(reach, reach), middle + point(reach, reach), across, across)
}

// Plays on in whole frames, until the film has got at least this far.
fn play_to(edit now: Cinema, film_seconds: F64) {
  while now.projector.playhead < film_seconds {
    wait(250ms)
    now.run(0.25)
  }
}

// The whole picture is looked over, and then the lead and the yardstick closely.
fn expect_reel_shown(tab: BrowserTab, edit now: Cinema) {
  now.run(0.75)
  blocking = copy now.projector.film.scene.blocking
  play_to(edit now, if blocking.lead is :fall(fall) { fall.start + 0.05 } else { 1.0 })
  (sketch, lead) = (Feed.first.sketch(now), now.projector.film.takes[0].track)
  expect_shown(tab, screen, sketch, grid(point(-0.66, -0.5), point(0.66, 0.5), 8, 6), 24)

  pose = lead.pose_at(now.projector.playhead) else panic("the lead is in every frame")
  expect_shown(
    tab,
    screen,
    sketch,
    around(in_picture(now, pose.center), lead.radius * meter(now), 7),
    5,
  )

  (foot, height) =
    (in_picture(now, blocking.yardstick.foot), blocking.yardstick.height() * meter(now))
  figure = grid(foot - point(0.1 * height, 0.0), foot + point(0.1, 1.0) * height, 2, 18)
  expect_shown(tab, screen, sketch, figure, 5)

  // The tag is dark, so whatever is light across its middle is its lettering.
  tag = foot + point(0.0, height + 0.05)
  row = tones_on(tab, screen, grid(tag - point(0.06, 0.0), tag + point(0.06, 0.0), 24, 1))
  expect 3 <= row.count(tone => (tone else 0.0) > 50.0) <= 20
}

test "each speed reel's canvas shows its sketch" {
  set_time_limit(120s)
  tab = open_show(7)
  choose(tab, "Start the show")
  for opening in openings(7)[..6] {
    var now = copy opening
    expect_reel_shown(tab, edit now)
    choose(tab, "That looks natural")
    choose(tab, "Next")
  }
}

test "each trick reel's canvas shows its sketch, with the fat drops of a tiny model" {
  set_time_limit(120s)
  tab = open_show(7)
  play_first_act(tab, [0, 0, 0, 0, 0, 0])
  choose(tab, "Start part two")
  for at, opening in openings(7)[6..] {
    var now = copy opening
    expect_reel_shown(tab, edit now)

    // The third is the harbor at 1:25, whose first barrel is in the water by 1.9 seconds.
    if at == 2 {
      play_to(edit now, 2.25)
      drops = now.projector.film.spray.filter_map(drop => drop.pose_at(now.projector.playhead))
      rims = drops.map(drop => in_picture(now, drop.center + point(0.04, 0.0)))
      expect_shown(tab, screen, Feed.first.sketch(now), rims, 3)
    }

    choose(tab, "A model")
    choose(tab, "Next")
  }
}

// For each column of a tag, whether it has lettering between these heights above its middle.
fn inked_columns(tab: BrowserTab, tag: Point, low: F64, high: F64) -> List<Bool> {
  grid(point(-0.065, 0.0), point(0.065, 0.0), 72, 1).map(at => {
    column = grid(tag + point(at.x, low), tag + point(at.x, high), 1, 3)
    tones_on(tab, screen, column).any(tone => (tone else 0.0) > 50.0)
  })
}

// The most blank columns that lie between two inked ones.
fn widest_gap(columns: [Bool]) -> Int {
  var widest = 0, last_inked: Int? = none
  for at, is_inked in columns {
    if not is_inked { continue }
    widest = max(widest, at - (last_inked else at) - 1)
    last_inked = at
  }

  widest
}

// In any typeface, "2.10 m" has its space on the right, and its point on the left and low down.
test "a tag reads the right way round and the right way up, even in a mirrored scene" {
  set_time_limit(120s)
  (tab, reels) = (open_show(7), openings(7)[..2])
  expect reels.map(now => now.projector.film.scene.is_mirrored) == [false, true]
  choose(tab, "Start the show")
  for now in reels {
    yardstick = now.projector.film.scene.blocking.yardstick
    tag = in_picture(now, yardstick.foot) + point(0.0, yardstick.height() * meter(now) + 0.05)
    (low, high) = (inked_columns(tab, tag, -0.013, -0.007), inked_columns(tab, tag, -0.003, 0.012))
    either = List.filled_by(72, at => low[at] or high[at])
    expect widest_gap(either[..36]) < widest_gap(either[36..])
    expect widest_gap(low[..36]) < widest_gap(high[..36])
    choose(tab, "That looks natural")
    choose(tab, "Next")
  }
}

// Show 7's first reel opens at 1.6 times life, and is at 3.3 times once it's pedaled.
test "the rider's legs turn at the pace, and not at the film's speed" {
  tab = open_show(7)
  legs = around(point(-0.25, -0.15), 0.2, 12)
  choose(tab, "Start the show")
  wait(1s)
  expect_shown(tab, ".rider", cyclist(1.75 * tau, 0.5), legs, 20)

  tab.type("Pace", "24")
  wait(750ms)
  expect_shown(tab, ".rider", cyclist(3.25 * tau, 0.9), legs, 20)
}
