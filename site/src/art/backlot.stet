// How a trick reel was really made, with a camera operator beside it for scale.
import ../film/blocking { Shot }
import ../film/film { Film }
import ../film/point { point }
import ../rules/reels { Build }
import ./figures
import ./picture
import ./scenery
import ./sketch { Sketch }

const operator_height = 1.8

// A model's middle is at least this far off the floor, where it's handy to work on.
const working_height = 1.35

// The camera starts on the film's own picture, and has pulled back after this many seconds.
const pull_back_time = 2.0

pub fn behind_the_scenes(film: Film, playhead: F64, build: Build, seconds_shown: F64) -> Sketch {
  still = picture.still(film, playhead)
  shot = film.scene.blocking.shot
  if build == :full_size { return on_location(still, shot, film.scene.is_mirrored) }

  progress = min(seconds_shown / pull_back_time, 1.0)
  in_the_studio(
    still,
    shot.height / F64(build.scale()),
    progress * progress * (3.0 - 2.0 * progress),
  )
}

fn on_location(take still: Sketch, shot: Shot, is_mirrored: Bool) -> Sketch {
  var crew = Sketch {}
  scenery.rowboat(edit crew, -4.6)
  crew.place(figures.operator(), point(-5.1, 0.3), scale: operator_height)
  still.place(crew, point(0.0, -0.385), scale: 1.0 / shot.height, is_mirrored: is_mirrored)
  still
}

// `height` is the model's, in real meters, and `pull_back` goes from 0 to 1.
fn in_the_studio(take still: Sketch, height: F64, pull_back: F64) -> Sketch {
  middle = max(working_height, height / 2.0 + 0.15)
  var model = Sketch {}
  model.box(-picture.half_width - 0.025, -0.5, 2.0 * picture.half_width + 0.05, 1.025, 72)
  model.crop(still, point(-picture.half_width, -0.5), point(picture.half_width, 0.5))

  var studio = room(height * picture.half_width, middle - height / 2.0)
  studio.place(model, point(0.0, middle), scale: height)

  view_height = height + pull_back * (0.3 * height + 0.85)
  var it = Sketch {}
  it.place(studio, point(0.36 * pull_back, -middle) / view_height, scale: 1.0 / view_height)
  it
}

// The model stands on a bench, and reaches `edge` to either side.
fn room(edge: F64, bench: F64) -> Sketch {
  var it = Sketch {}
  it.wash(point(-8.0, 0.0), point(8.0, 8.0), 26, 10)
  for plank in -20..20 { it.box(0.4 * F64(plank), 0.0, 0.012, 8.0, 14) }
  it.box(-8.0, -3.0, 16.0, 3.0, 10)
  it.box(-edge - 0.05, bench - 0.05, 2.0 * edge + 0.3, 0.05, 66)
  for x in [-edge, edge + 0.12] { it.box(x, 0.0, 0.07, bench - 0.05, 46) }
  teacup(edit it, edge + 0.12, bench)
  it.place(figures.operator(), point(-edge - 0.68, 0.0), scale: operator_height)
  it
}

fn teacup(edit it: Sketch, x: F64, y: F64) {
  it.line([(x + 0.04, y + 0.07), (x + 0.07, y + 0.06), (x + 0.03, y + 0.025)], 0.01, 96)
  it.polygon([(x - 0.03, y), (x + 0.03, y), (x + 0.05, y + 0.085), (x - 0.05, y + 0.085)], 96)
  it.oval(x, y + 0.006, 0.15, 0.012, 96)
}
