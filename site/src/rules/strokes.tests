fn paces(times: [F64]) -> List<Pace?> {
  var strokes = Strokes()
  times.map(time => strokes.tap(time))
}

test "two taps a second is 60 rpm, and four is 120" {
  expect paces([0.0, 500.0, 1000.0]) == [none, 0, 0]
  expect paces([0.0, 250.0]) == [none, 24]
}

test "only the last four gaps count" {
  expect paces([0.0, 1000.0, 1250.0, 1500.0, 1750.0, 2000.0]).last() == some(24)
}

test "a rest starts the rhythm over, and so do two taps at once" {
  expect paces([0.0, 250.0, 5000.0, 6000.0]) == [none, 24, none, -24]
  expect paces([0.0, 0.0]) == [none, none]
}

test "the rider has limits" {
  expect paces([0.0, 1.0]) == [none, 30] and paces([0.0, 1500.0]) == [none, -30]
}
