test "falls and swings take an even number from 4 to 12, and no other number" {
  number = each(-20..=40)
  is_playable = [4, 6, 8, 10, 12].has(number)
  drill = each(Drill.falls, Drill.swings)
  planned = plan(drill, "{number}")
  expect planned?.length() == if is_playable { some(number) } else { none }
  expect planned?.kind() == if is_playable { some(drill) } else { none }
}

test "what isn't a whole number is no length, though spaces may surround one" {
  typed = each("", " ", "6.5", "6,0", "1e1", "1 2", "8 reels", "six", "18446744073709551622")
  expect plan(:falls, typed) is none and plan(:swings, typed) is none
  expect plan(:falls, " 8 ") == some(:falls(8)) and plan(:swings, "08") == some(:swings(8))
}

test "a drill of models ignores what's typed" (typed: Text) {
  expect plan(:models, typed) == some(:models)
}
