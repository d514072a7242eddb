import ./rules/gravity
import ./rules/playbill { Program }
import ./rules/reels { Setting }
import ./screening { openings }

fn go_on(edit cinema: Cinema) {
  cinema.run(1.0)
  cinema.go_on()
}

fn guess(edit cinema: Cinema, at: Pace) {
  cinema.run(1.0)
  cinema.pedal(at)
  cinema.guess()
}

fn speed_reel(cinema: Cinema) -> SpeedReel {
  :pedaling(reel) = cinema.show.stage else panic("no speed reel is playing")
  reel
}

fn alongside(cinema: Cinema) -> Projector { cinema.alongside else panic("there's one screen") }

// How many times faster than life the first screen is running. motion.tests checks that each film
// is shot at the speed that's taken here.
fn speed_on_screen(cinema: Cinema) -> F64 {
  shot_at = match cinema.show.stage {
    :pedaling(reel) => reel.opening_speed()
    :comparing(guess) => guess.reel.opening_speed()
    :judging(reel) => reel.build.screen_speed()
    :unmasking(call) => call.reel.build.screen_speed()
    :title | :intermission | :credits | :drill_end => 1.0
  }

  shot_at * cinema.projector.rate()
}

test "each speed reel opens as the playbill says, and is natural at its true pace" {
  var cinema = Cinema(5), opening_speeds = List<F64>()
  for _ in 0..6 {
    go_on(edit cinema)
    (reel, speed) = (speed_reel(cinema), speed_on_screen(cinema))
    expect cinema.projector.pace == pace.opening and cinema.projector.playhead == 0.0
    expect if reel.opening_tempo() == :too_fast { speed > 1.29 } else { speed < 0.78 }
    opening_speeds.push(speed)
    guess(edit cinema, reel.true_pace)
    expect speed_on_screen(cinema).is_near(1.0, 1e-12)
  }

  expect opening_speeds.count(speed => speed > 1.0) == 3
}

test "the film moves on by the time that passes, times its speed, and loops" {
  var cinema = Cinema(1)
  cinema.run(1.0)
  cinema.pedal(24)
  expect cinema.projector.playhead == 1.0
  cinema.run(1.5)
  expect cinema.projector.playhead == 4.0
  cinema.run(3.0)
  expect cinema.projector.playhead == 1.0
}

// The height of the first prop, as the audience sees it now.
fn height_on_screen(cinema: Cinema) -> F64 {
  track = cinema.projector.film.takes[0].track
  (track.pose_at(cinema.projector.playhead) else panic("it's always there")).center.y
}

test "the gravity that's reported is the gravity on the screen" {
  var cinema = Cinema(1)
  cinema.run(0.9)  // The practice film's first ball is about to drop.
  cinema.pedal(-24)
  top = height_on_screen(cinema)
  cinema.run(1.0)
  expect (2.0 * (top - height_on_screen(cinema))).is_near(gravity.at_speed(0.5), 0.001)
}

test "at its true pace, even the farthest reel's props fall at 9.81 m/s²" {
  reel = SpeedReel { setting: each(:warehouse, :alley, :harbor), seed: 1, true_pace: each(-24, 24) }
  var projector = thread_speed_reel(reel)
  lead = copy projector.film.takes[0]
  :fall(fall) = lead.stunt else panic("these settings lead with a fall")
  _ = projector.run(fall.start)
  projector.pedal(reel.true_pace)
  _ = projector.run(0.5)
  pose = lead.track.pose_at(projector.playhead) else panic("it's always there")
  expect (8.0 * (fall.from.y - pose.center.y)).is_near(9.81, 0.001)
}

test "the true speed plays alongside a guess, and the two keep starting together" {
  var cinema = Cinema(2)
  go_on(edit cinema)
  rate = pace.speedup(F64(speed_reel(cinema).true_pace))
  guess(edit cinema, speed_reel(cinema).true_pace + 12)
  cinema.pedal(0)  // It's too late.
  cinema.run(2.0)
  expect alongside(cinema).playhead == 2.0 * rate
  expect (cinema.projector.playhead / rate).is_near(2.828, 0.001)

  // The true speed is now one of the film's seconds into its second time round.
  cinema.run(10.0 / rate - 2.0)
  expect alongside(cinema).playhead.is_near(1.0, 1e-9)
  expect cinema.projector.playhead.is_near(2.0.sqrt(), 1e-9)
}

test "a trick reel plays at the studio's speed, and then at the set's alongside" {
  var cinema = Cinema(3)
  for _ in 0..6 {
    go_on(edit cinema)
    guess(edit cinema, 7)
  }

  go_on(edit cinema)
  for reel in copy cinema.show.program.trick_reels() {
    go_on(edit cinema)
    cinema.pedal(20)  // The pedals are locked.
    cinema.run(1.0)
    cinema.call(:model)
    cinema.run(0.5)
    (haste, slowdown) = (F64(reel.build.haste()), F64(reel.build.slowdown()))
    expect cinema.projector.playhead == 0.5 and speed_on_screen(cinema) == haste / slowdown
    expect alongside(cinema).playhead == 0.5 * slowdown
    expect cinema.projector.film.spray.any(drop => drop.radius > 0.006) == (haste > 1.0)
  }
}

test "a second press within half a second does nothing" {
  var cinema = Cinema(4)
  cinema.go_on()
  cinema.run(0.4)
  cinema.guess()
  expect cinema.show.stage is :pedaling(_)
  cinema.run(0.2)
  cinema.guess()
  cinema.go_on()
  expect cinema.show.stage is :comparing(_)
}

// A tab that's hidden draws no frames, so the next one may come after a long gap.
test "the two screens start together again after a gap between frames" {
  var cinema = Cinema(2)
  go_on(edit cinema)
  guess(edit cinema, speed_reel(cinema).true_pace)
  cinema.run(23.0 / alongside(cinema).rate())
  expect alongside(cinema).playhead == 5.0 and cinema.projector.playhead.is_near(5.0, 1e-9)
}

// How many sixteenths of a second pass before the film starts over.
fn time_the_loop(take cinema: Cinema) -> Int {
  var ticks = 0
  loop {
    before = copy cinema.projector.playhead
    cinema.run(1.0 / 16.0)
    ticks += 1
    if cinema.projector.playhead < before { return ticks }
  }
}

// Show 7 has reels that start too fast and too slow, and every kind of trick reel.
test "timing the loop with a stopwatch doesn't tell one reel's answer from another's" {
  loops = openings(7).map(opening => time_the_loop(opening))
  expect loops == List.filled(12, loops[0])
}

// What a stopwatch can time without judging any motion: the ticks at which each prop is let go, and
// last the one at which the film starts over.
fn timetable(take projector: Projector, pedaled: Pace) -> List<Int> {
  projector.pedal(pedaled)
  var let_go = Map<Int, Int>(), tick = 0
  while not projector.run(1.0 / 16.0) {
    tick += 1
    for at, each in projector.film.takes {
      :fall(fall) = each.stunt else continue
      pose = each.track.pose_at(projector.playhead) else panic("a prop is in every frame")
      if pose.center.y < fall.from.y - 1e-9 and not let_go.has(at) { let_go[at] = tick }
    }
  }

  expect let_go.size == projector.film.takes.count(each => each.stunt is :fall(_))
  let_go.values() + [tick]
}

test "whatever a reel's answer is, its props are let go and it loops at the same moments" (
  setting: Setting,
  seed: Int,
  true_pace: Pace,
  build: Build,
  pedaled: Pace,
) {
  honest = timetable(thread_trick_reel(TrickReel { setting, seed, build: :full_size }), pedaled)
  expect timetable(thread_trick_reel(TrickReel { setting, seed, build }), pedaled) == honest
  expect timetable(thread_speed_reel(SpeedReel { setting, seed, true_pace }), pedaled) == honest
}

// The game as README.md tells it, with no projectors. Stage 0 is the title, 1 to 24 are the speed
// reels' questions and answers, 25 is the intermission, 26 to 37 are the trick reels', and 38 is
// the credits. It skips the speed reels past `speed_reels`, and a drill skips the intermission and
// the act that it lacks.
data PlainGame {
  program: Program,
  speed_reels: Int,
  stage: Int = 0,
  pace: Int = 0,
  seconds: F64 = 0.5,
  film_seconds: F64 = 0.0,
  stars: Int = 0,
}

type Step = wait(eighths: u8) | pedal(Pace) | guess | call(Verdict) | go_on

fn PlainGame.speed_reel(self) -> SpeedReel? {
  if 1 <= @stage <= 24 { @program.speed_reels()[(@stage - 1) / 2] } else { none }
}

fn PlainGame.trick_reel(self) -> TrickReel? {
  if 26 <= @stage <= 37 { @program.trick_reels()[(@stage - 26) / 2] } else { none }
}

fn PlainGame.wants_guess(self) -> Bool { @speed_reel() is not none and @stage % 2 == 1 }

fn PlainGame.wants_call(self) -> Bool { @trick_reel() is not none and @stage % 2 == 0 }

// How many times faster a film goes by than at 60 rpm.
fn rate_at(notches: Int) -> F64 { (F64(notches) / 24.0).exp2() }

fn PlainGame.speed(self) -> F64 {
  if @trick_reel()?.build is some(:model(model)) { return F64(model.haste) / F64(model.slowdown) }
  rate_at(@pace - (@speed_reel()?.true_pace else 0))
}

fn PlainGame.advance(edit self, stars: Int) {
  self = PlainGame { ..self, stage: @stage + 1, seconds: 0.0, film_seconds: 0.0 }
  @stars += stars
  if @stage == 2 * @speed_reels + 1 { @stage = 25 }
  if @program is :speed_drill(_) and @stage == 25 { @stage = 38 }
  if @program is :model_drill(_) and @stage == 25 { @stage = 26 }
}

fn PlainGame.follow(edit self, step: Step) {
  match step {
    :wait(eighths) => {
      @seconds += F64(eighths) / 8.0
      @film_seconds += F64(eighths) / 8.0 * rate_at(@pace)

      // Beside the true speed, a guess starts over whenever that does.
      if @speed_reel() is some(reel) and not @wants_guess() {
        @film_seconds = @seconds.floor_mod(9.0 / rate_at(reel.true_pace)) * rate_at(@pace)
      }
    }
    :pedal(to) => if @stage == 0 or @wants_guess() { @pace = to }
    _ if @seconds < 0.5 => return
    :guess => if @wants_guess() {
      @advance([1.07, 1.16, 1.27].count(limit => 1.0 / limit < @speed() < limit))
    }
    :call(verdict) => if @wants_call() {
      is_right = (verdict == :full_size) == (@trick_reel()?.build == some(:full_size))
      @advance(if is_right { 2 } else { 0 })
    }
    :go_on => if not @wants_guess() and not @wants_call() and @stage < 38 {
      @advance(0)
      @pace = 0
    }
  }
}

fn take_step(edit cinema: Cinema, edit plain: PlainGame, step: Step) {
  plain.follow(step)
  match step {
    :wait(eighths) => cinema.run(F64(eighths) / 8.0)
    :pedal(to) => cinema.pedal(to)
    :guess => cinema.guess()
    :call(verdict) => cinema.call(verdict)
    :go_on => cinema.go_on()
  }

  expect cinema.show.stars() == plain.stars and cinema.projector.pace == plain.pace
  expect (cinema.show.stage is :pedaling(_)) == plain.wants_guess()
  expect (cinema.show.stage is :judging(_)) == plain.wants_call()
  expect (cinema.show.stage == :credits) == (plain.stage == 38 and plain.program is :show(_))
  expect (cinema.show.stage == :drill_end) == (plain.stage == 38 and plain.program is not :show(_))
  if plain.stage < 38 {
    // The film is a loop, so a playhead that's just short of its end is next to one at its start.
    lead = (cinema.projector.playhead - plain.film_seconds + 4.5).floor_mod(9.0) - 4.5
    expect lead.abs() < 1e-6 and speed_on_screen(cinema).is_near(plain.speed(), 1e-12)
  }
}

type Steps = List<Step> where it.size <= 8

// The same steps are tried over and over, so that they meet each kind of stage.
fn play_both(seed: Int, drill: DrillPlan?, steps: Steps) {
  speed_reels = match drill {
    none => 6
    some(:falls(asked)) | some(:swings(asked)) => asked
    some(:models) => 0
  }

  var cinema = Cinema(seed, drill: drill)
  var plain = PlainGame { program: Program(seed, drill), speed_reels }
  while plain.stage < 38 {
    for step in steps + [:wait(4), :guess, :call(:model), :go_on] {
      take_step(edit cinema, edit plain, step)
    }
  }
}

test "a whole show agrees with a plain version of the game" (seed: Int, steps: Steps) {
  set_time_limit(120s)
  play_both(seed, none, steps)
}

test "so does a whole drill" (seed: Int, drill: DrillPlan, steps: Steps) {
  set_time_limit(120s)
  play_both(seed, drill, steps)
}
