// The page's state, and the clock that drives it.
import router
import storage
import ../cinema { Cinema }
import ../film/film
import ../rules/marks { Verdict }
import ../rules/pace { Pace }
import ../rules/strokes { Strokes }

const show_numbers = 1_000_000

// An address such as /?show=7 opens the same twelve reels for everyone.
pub var cinema = Cinema(router.query("show")?.to_int() else Random.below(show_numbers))
var strokes = Strokes()

live record = storage.slot("most-stars", 0)
pub live best_stars = @record.value

// The cinema changes in every frame, so views read these parts of it, which seldom do.
pub live show = @cinema.show
pub live current_pace = @cinema.projector.pace
pub live blocking = @cinema.projector.film.scene.blocking

// Films loop, so even a long gap between frames needs no special care.
task run_projectors {
  claim film.shoot never called

  var last_frame = await Window.next_frame()
  loop {
    now = await Window.next_frame()
    @cinema.run((now - last_frame) / 1000.0)
    last_frame = now
  }
}

pub fn pedal(new_pace: Pace) {
  claim film.shoot never called

  @cinema.pedal(new_pace)
}

pub fn nudge(notches: Int) { pedal(pace.nudged(@current_pace, notches)) }

pub fn stroke(time: F64) {
  if @strokes.tap(time) is some(tapped) { pedal(tapped) }
}

pub fn guess() { @cinema.guess() }

pub fn call(verdict: Verdict) { @cinema.call(verdict) }

pub fn go_on() {
  @cinema.go_on()
  if @show.stage == :credits {
    stars = @show.stars()
    @record.change(best => best = max(best, stars))
  }
}

pub fn start_again() {
  if not @cinema.is_settled() { return }

  // A number in the address would bring the old show back at a reload.
  if router.query("show") is not none { router.replace("./") }
  @cinema = Cinema(Random.below(show_numbers))
  go_on()
}
