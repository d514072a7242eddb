import ../art/figures
import ../art/reading { placements_of, words_in }
import ../art/sketch { Shape }

fn go_on(edit now: Cinema) {
  now.run(1.0)
  now.go_on()
  now.run(1.0)
}

// Show 7, with each speed reel guessed 8 notches too fast, and this many trick reels called.
fn after_calls(count: Int) -> Cinema {
  var now = Cinema(7)
  for reel in copy now.show.program.speed_reels() {
    go_on(edit now)
    now.pedal(reel.true_pace + 8)
    now.guess()
  }

  go_on(edit now)
  for _ in 0..count {
    go_on(edit now)
    now.call(:model)
  }

  now
}

// How tall the model is, in the studio's meters, if this is its picture.
fn model_height(studio: Sketch, still: Sketch) -> F64? {
  [:placed(_, room)] = studio.shapes else return none
  :placed(placement, model) = try room.shapes.last() else return none
  :cropped(_, _, shown) = try model.shapes.last() else return none
  if shown == still { placement.scale } else { none }
}

test "a model is unmasked at its real size and its real speed" {
  // This one is the lighthouse at 1:16, where things happen four times as fast as in life. Its film
  // was slowed twice, so that's twice as fast as on the screen.
  var now = after_calls(5)
  now.run(0.5)
  made = now.projector.film
  expect made.scene.tint == :night
  expect model_height(Feed.second.sketch(now), picture.still(made, 1.0))
    == made.scene.blocking.shot.height / 16.0

  // And this is the harbor at 1:25.
  now = after_calls(3)
  now.run(0.5)
  expect model_height(Feed.second.sketch(now), picture.still(now.projector.film, 2.5))
    == now.projector.film.scene.blocking.shot.height / 25.0
}

test "a reel that's full size gains a camera operator, but only on the second screen" {
  now = after_calls(1)
  expect model_height(Feed.second.sketch(now), picture.still(now.projector.film, 0.0)) is none
  expect placements_of(figures.operator(), Feed.second.sketch(now)).size == 1
  expect placements_of(figures.operator(), Feed.first.sketch(now)).is_empty()
}

test "the closing picture has the player's gravity in its place" {
  var now = after_calls(6)
  go_on(edit now)
  expect words_in(Feed.second.sketch(now))[1..].join(" ")
    == "Moon 1.6 Mars 3.7 Earth 9.8 You 15.6 Jupiter 24.8"
}
