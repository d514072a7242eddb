import ./rules/gravity

fn go_on(edit cinema: Cinema) {
  cinema.run(1.0)
  cinema.go_on()
}

fn guess(edit cinema: Cinema, at: Pace) {
  cinema.run(1.0)
  cinema.pedal(at)
  cinema.guess()
}

fn speed_reel(cinema: Cinema) -> SpeedReel {
  :pedaling(reel) = cinema.show.stage else panic("no speed reel is playing")
  reel
}

fn alongside(cinema: Cinema) -> Projector { cinema.alongside else panic("there's one screen") }

test "each speed reel opens as the playbill says, and is natural at its true pace" {
  var cinema = Cinema(5), opening_speeds = List<F64>()
  for _ in 0..6 {
    go_on(edit cinema)
    (reel, speed) = (speed_reel(cinema), cinema.projector.speed())
    expect cinema.projector.pace == pace.opening and cinema.projector.playhead == 0.0
    expect if reel.opening_tempo() == :too_fast { speed > 1.29 } else { speed < 0.78 }
    opening_speeds.push(speed)
    guess(edit cinema, reel.true_pace)
    expect cinema.projector.speed().is_near(1.0, 1e-12)
  }

  expect opening_speeds.count(speed => speed > 1.0) == 3
}

test "the film moves on by the time that passes, times its speed, and loops" {
  var cinema = Cinema(1)
  cinema.run(1.0)
  cinema.pedal(24)
  expect cinema.projector.playhead == 1.0
  cinema.run(1.5)
  expect cinema.projector.playhead == 4.0
  cinema.run(2.5)
  expect cinema.projector.playhead == 1.0
}

// The height of the first prop, as the audience sees it now.
fn height_on_screen(cinema: Cinema) -> F64 {
  track = cinema.projector.film.takes[0].track
  (track.pose_at(cinema.projector.playhead) else panic("it's always there")).center.y
}

test "the gravity that's reported is the gravity on the screen" {
  var cinema = Cinema(1)
  cinema.run(0.9)  // The practice film's first ball is about to drop.
  cinema.pedal(-24)
  top = height_on_screen(cinema)
  cinema.run(1.0)
  expect (2.0 * (top - height_on_screen(cinema))).is_near(gravity.at_speed(0.5), 0.001)
}

test "the true speed plays alongside a guess, and the two keep starting together" {
  var cinema = Cinema(2)
  go_on(edit cinema)
  guess(edit cinema, speed_reel(cinema).true_pace + 12)
  cinema.pedal(0)  // It's too late.
  cinema.run(2.0)
  expect alongside(cinema).playhead == 2.0 and cinema.projector.playhead.is_near(2.828, 0.001)
  cinema.run(6.0)
  expect alongside(cinema).playhead == 0.0 and cinema.projector.playhead == 0.0
}

test "a trick reel plays at the studio's speed, and then at the set's alongside" {
  var cinema = Cinema(3)
  for _ in 0..6 {
    go_on(edit cinema)
    guess(edit cinema, 7)
  }

  go_on(edit cinema)
  for reel in copy cinema.show.playbill.second_act.reels {
    go_on(edit cinema)
    cinema.pedal(20)  // The pedals are locked.
    cinema.run(1.0)
    cinema.call(:model)
    cinema.run(0.5)
    (haste, slowdown) = (F64(reel.build.haste()), F64(reel.build.slowdown()))
    expect cinema.projector.playhead.is_near(0.5 * haste / slowdown, 1e-9)
    expect alongside(cinema).playhead == 0.5 * haste
    expect cinema.projector.film.spray.any(drop => drop.radius > 0.006) == (haste > 1.0)
  }
}

test "a second press within half a second does nothing" {
  var cinema = Cinema(4)
  cinema.go_on()
  cinema.run(0.4)
  cinema.guess()
  expect cinema.show.stage is :pedaling(_)
  cinema.run(0.2)
  cinema.guess()
  cinema.go_on()
  expect cinema.show.stage is :comparing(_)
}
