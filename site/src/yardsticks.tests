// Every scored scene has an object of stated size. These measure it on the screen that's judged.
import ./art/eye { grid, paint_at, sightings, tone_at }
import ./art/figures
import ./film/point { Point, point }
import ./screening { in_picture, meter, openings, played }
import ./ui/feed { Feed }

// A door's height is that of its dark leaf, and not of the pale frame around it. Nobody walks, so
// each is found in the same place at both ends of the film.
test "each reel's door or person shows from foot to top, as tall as it's said to be" (seed: Int) {
  set_time_limit(120s)
  for now in openings(seed).flat_map(opening => [played(opening, 0.5), played(opening, 8.5)]) {
    (screen, yardstick) = (Feed.first.sketch(now), now.projector.film.scene.blocking.yardstick)
    (foot, height) =
      (in_picture(now, yardstick.foot), F64(yardstick.centimeters) / 100.0 * meter(now))
    around = grid(foot + point(-0.12, -0.1) * height, foot + point(0.12, 1.1) * height, 3, 120)
    seen = sightings(figures.figure(yardstick.subject), screen, around, 0.01)
      .filter(at => yardstick.subject != :door or tone_at(screen, at) < 50.0)
    rises = seen.map(at => (at.y - foot.y) / height)
    expect rises.min() is some(bottom) and bottom.abs() < 0.01
    expect rises.max() is some(top) and (top - 1.0).abs() < 0.01
    expect sightings(figures.figure(yardstick.subject), screen, around, 20.0).size >= 100
  }
}

test "each reel's yardstick has a line as long as itself, and a tag that can be read" (seed: Int) {
  set_time_limit(120s)
  for opening in openings(seed) {
    now = played(opening, 0.5)
    (screen, yardstick) = (Feed.first.sketch(now), now.projector.film.scene.blocking.yardstick)
    (foot, height) =
      (in_picture(now, yardstick.foot), F64(yardstick.centimeters) / 100.0 * meter(now))

    // The line is white, and on the side that's nearer the middle of the picture.
    base = foot - point((0.3 * height + 0.012).copysign(foot.x), 0.0)
    line = grid(base - point(0.0, 0.02), base + point(0.0, height + 0.02), 1, 200)
      .filter(at => tone_at(screen, at) == 100.0)
    expect line.size > 100 and (line[line.size - 1].y - line[0].y).is_near(height, 0.005)

    tag = foot + point(0.0, height + 0.05)
    label = "{yardstick.centimeters / 100}.{(yardstick.centimeters % 100).zero_pad(2)} m"
    expect tag.x.abs() < 2.0 / 3.0 - 0.08 and tag.y < 0.5 - 0.03
    for x in [-0.06, 0.0, 0.06] {
      expect paint_at(screen, tag + point(x, 0.0)) == some(eye.Paint { tone: 100.0, words: label })
      expect tone_at(screen, tag + point(x, 0.022)) < 20.0
    }
  }
}
