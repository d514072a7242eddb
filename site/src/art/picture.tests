import ../rules/reels { Setting }
import ../sets/studio { make_film }
import ./reading { dots_in, placements_of, words_in }

test "every picture has its yardstick, drawn and labeled at its stated height" {
  for setting in Setting.all {
    made = make_film(setting, 11)
    (yardstick, drawn) = (made.scene.blocking.yardstick, still(made, 1.0))
    centimeters = yardstick.centimeters
    expect words_in(drawn).has("{centimeters / 100}.{(centimeters % 100).zero_pad(2)} m")
    expect placements_of(figures.figure(yardstick.subject), drawn).any(placed => {
      placed.at == yardstick.foot and placed.scale == F64(centimeters) / 100.0
    })
  }
}

test "a swinging sign starts to one side, and is on the other half a period later" {
  made = make_film(:inn, 11)
  :swing(swing) = made.scene.blocking.lead else panic("the inn's lead is its sign")
  for (time, side) in [(0.0, 1.0), (swing.period() / 2.0, -1.0)] {
    sign = placements_of(props.prop(:sign), still(made, time))[0]
    expect sign.at.x.is_near(swing.pivot.x + side * swing.reach, 0.002)
    expect sign.turn.sin().is_near(side * swing.reach / swing.length, 0.002)
  }
}

test "a tiny model's drops are all drawn fatter than any real one" {
  real = dots_in(still(make_film(:viaduct, 11), 2.3)).map(dot => dot.radius)
  tiny = make_film(:viaduct, 11, scale: 25)
  fake = dots_in(still(tiny, 2.3)).map(dot => dot.radius)
  expect real.size > 300 and real.all(radius => radius < 0.03)
  expect 0 < fake.size < 30 and fake.all(radius => radius >= 0.05)
}
