import ./point { point }

// This shows from -6 m to 6 m across, and up to 7.875 m.
const shot = Shot { height: 9.0 }
const door = Yardstick { subject: :door, foot: point(1.0, 0.0), centimeters: 205 }

const drop = Fall {
  prop: :crate,
  radius: 0.4,
  from: point(0.0, 6.0),
  to: point(1.0, 0.4),
  start: 1.0,
}

const sway = Swing { prop: :sign, radius: 0.4, pivot: point(0.0, 6.0), length: 3.0, reach: 1.0 }

expect door.label() == "2.05 m"

test "a scene isn't fair if its yardstick is tiny or out of the picture" {
  expect is_fair(shot, door, :fall(drop))
  expect not is_fair(shot, Yardstick { ..door, centimeters: 50 }, :fall(drop))
  expect not is_fair(shot, Yardstick { ..door, foot: point(-5.9, 0.0) }, :fall(drop))
  expect not is_fair(shot, Yardstick { ..door, foot: point(0.0, 6.0) }, :fall(drop))
}

test "a scene isn't fair if its fall is short, late or out of the picture" {
  expect not is_fair(shot, door, :fall(Fall { ..drop, from: point(0.0, 2.0) }))
  expect not is_fair(shot, door, :fall(Fall { ..drop, start: 7.5 }))
  expect not is_fair(shot, door, :fall(Fall { ..drop, from: point(0.0, 7.6) }))
  expect not is_fair(shot, door, :fall(Fall { ..drop, to: point(5.8, 0.4) }))
}

test "a scene isn't fair if its swing is slight, underground or out of the picture" {
  expect is_fair(shot, door, :swing(sway))
  expect not is_fair(shot, door, :swing(Swing { ..sway, reach: 0.1 }))
  expect not is_fair(shot, door, :swing(Swing { ..sway, length: 5.8 }))
  expect not is_fair(shot, door, :swing(Swing { ..sway, pivot: point(-5.0, 6.0) }))
}
