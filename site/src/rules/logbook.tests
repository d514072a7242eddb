import ./pace { Pace }
import ./reels { SpeedReel }
import ./sitting { Sitting }

fn first_reel_of(number: Int) -> ReelName { ReelName { drill: none, number, place: 0 } }

fn guessed(pace: Pace) -> Answer {
  :guess(Guess { reel: SpeedReel { setting: :inn, seed: 0, true_pace: 9 }, pace })
}

fn entry(number: Int, ms: Int, sitting: Str, pace: Pace) -> Entry {
  stamp = Stamp { time: Moment.from_ms(ms), sitting }
  Entry { reel: first_reel_of(number), stamp, answer: guessed(pace) }
}

fn paces(saved: [Entry]) -> List<Pace> { Logbook(saved).guesses().map(guess => guess.pace) }

test "the logbook has each reel's first answer, oldest first, however they were read" {
  saved = [entry(7, 30, "c", 1), entry(8, 20, "b", 2), entry(7, 10, "a", 3), entry(9, 5, "d", 4)]
  expect paces(saved) == [4, 3, 2] and paces(saved.reversed()) == [4, 3, 2]
  expect paces([]) == []
}

test "of two answers at the very same moment, every tab keeps the same one" {
  saved = [entry(7, 10, "b", 1), entry(7, 10, "a", 2)]
  expect paces(saved) == [2] and paces(saved.reversed()) == [2]
}

test "another place, or a drill with a show's number, is another reel" {
  first = entry(7, 10, "a", 1)
  next = Entry { ..first, reel: ReelName { ..first.reel, place: 1 } }
  drilled = Entry { ..first, reel: ReelName { ..first.reel, drill: :falls } }
  expect Logbook([first, next, drilled]).entries.size == 3
}

test "an entry reads back, whatever its show's number" (reel: ReelName, answer: Answer) {
  saved = Entry { ..entry(0, 1_800_000_000_000, "a", 0), reel, answer }
  expect json.try_decode<Entry>(json.encode(saved)) == saved
}

test "an answer goes after the others, even if the clock has been put back" {
  var saved: List<Entry> = [entry(7, 9000, "b", 1)], mine = Sitting("a")
  now = Moment.from_ms(10)
  saved.push(mine.answer(first_reel_of(8), guessed(2), now, saved) else panic("it's a new reel"))
  expect paces(saved) == [1, 2] and not mine.has_seen_before()
  expect mine.answer(first_reel_of(7), guessed(3), now, saved) is none
  expect mine.is_latest_seen_before()
}

test "clearing the logbook doesn't make a sitting fresh, nor a later answer stale" {
  var late = Sitting("a"), early = Sitting("b")
  _ = late.answer(first_reel_of(7), guessed(1), Moment.from_ms(20), [entry(7, 10, "c", 2)])
  late.check_against([])
  _ = early.answer(first_reel_of(7), guessed(1), Moment.from_ms(20), [])
  early.check_against([entry(7, 30, "c", 2)])
  expect late.has_seen_before() and not early.has_seen_before()
}

type Few = Int where 0 <= it <= 2

// A tab may not have heard of the latest few answers.
data Turn { number: Few, pace: Pace, unheard: Few }

test "tabs that hear of each other late still log first answers, and only those" (
  turns: List<Turn>,
) {
  var saved = List<Entry>(), sittings = List<Sitting>(), firsts = Map<Int, Pace>()
  var repeats = List<Bool>()
  for at, turn in turns {
    var mine = Sitting("{turns.size - at}")
    heard = copy saved[..max(0, saved.size - turn.unheard)]
    now = Moment.from_seconds(at)
    if mine.answer(first_reel_of(turn.number), guessed(turn.pace), now, heard) is some(new) {
      saved.push(new)
    }

    sittings.push(mine)
    repeats.push(firsts.has(turn.number))
    _ = firsts.get_or_insert(turn.number, turn.pace)
  }

  for edit mine in sittings { mine.check_against(saved) }
  expect paces(saved.reversed()) == firsts.values()
  expect sittings.map(mine => mine.has_seen_before()) == repeats
}
