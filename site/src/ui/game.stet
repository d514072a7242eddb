// The page's state, and the clock that drives it.
import page
import router
import ../cinema { Cinema }
import ../film/film
import ../rules/marks { Verdict }
import ../rules/pace { Pace }
import ../rules/playbill { DrillPlan }
import ../rules/sitting { Sitting }
import ../rules/strokes { Strokes }
import ./archive
import ./archive/answers
import ./archive/best

const show_numbers = 1_000_000

// Nobody types a drill's number, so there can be too many for one to come up twice.
const drill_numbers = 1_000_000_000_000_000

// An address such as /?show=7 opens the same twelve reels for everyone.
pub var cinema = Cinema(router.query("show")?.to_int() else Random.below(show_numbers))
pub var sitting = Sitting(page.uuid())
var strokes = Strokes()

// The cinema changes in every frame, so views read these parts of it, which seldom do.
pub live show = @cinema.show
pub live current_pace = @cinema.projector.pace
pub live blocking = @cinema.projector.film.scene.blocking

// Films loop, so even a long gap between frames needs no special care.
task run_projectors {
  claim film.shoot never called

  var last_frame = await Window.next_frame()
  loop {
    now = await Window.next_frame()
    @cinema.run((now - last_frame) / 1000.0)
    last_frame = now
  }
}

task look_for_earlier_answers {
  restart on answers.entries

  @sitting.check_against(answers.entries)
}

pub fn pedal(new_pace: Pace) {
  claim film.shoot never called

  @cinema.pedal(new_pace)
}

pub fn nudge(notches: Int) { pedal(pace.nudged(@current_pace, notches)) }

pub fn stroke(time: F64) {
  if @strokes.tap(time) is some(tapped) { pedal(tapped) }
}

pub fn guess() {
  @cinema.guess()
  log_new_answer()
}

pub fn call(verdict: Verdict) {
  @cinema.call(verdict)
  log_new_answer()
}

fn log_new_answer() {
  (reel, answer) = @show.latest_answer() else return

  // A key that's pressed again is no new answer.
  if reel.place < @sitting.given.size { return }
  if @sitting.answer(reel, answer, Clock.now(), answers.entries) is some(entry) {
    answers.save(entry)
    archive.retry_failed_bests()
  }
}

pub fn go_on() {
  @cinema.go_on()
  if @sitting.stars_for_best(@show) is some(stars) { best.offer(stars) }
}

pub fn start_again() {
  if not @cinema.is_settled() { return }

  // A number in the address would bring the old show back at a reload.
  if router.query("show") is not none { router.replace("./") }
  start_at_first_reel(Random.below(show_numbers), none)
}

pub fn start_drill(drill: DrillPlan) {
  if @show.allows_drill() { start_at_first_reel(Random.below(drill_numbers), drill) }
}

pub fn drill_again() {
  if @cinema.is_settled() and @show.drill is some(drill) { start_drill(drill) }
}

// Every cinema opens on its title, but only a visit's first show stays there. A player who asks for
// a drill or another show has seen it already, so this moves straight on.
fn start_at_first_reel(number: Int, drill: DrillPlan?) {
  @cinema = Cinema(number, drill: drill)
  @sitting = Sitting(page.uuid())
  go_on()
}
