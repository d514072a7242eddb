// Eight bars of ragtime for the pianist, in eighth notes. Notes are MIDI numbers.

const eighths_per_bar = 8
const rest = 0

data Bar { bass: [Int; 2], chord: [Int; 3], tune: [Int; 8] }

const bars = [
  Bar { bass: [48, 43], chord: [55, 60, 64], tune: [75, 76, 79, 84, rest, 79, 76, 79] },
  Bar { bass: [40, 47], chord: [56, 62, 64], tune: [80, 76, rest, 83, rest, 80, 76, rest] },
  Bar { bass: [45, 40], chord: [55, 61, 64], tune: [72, 73, 76, 81, rest, 79, 76, 73] },
  Bar { bass: [45, 49], chord: [55, 61, 64], tune: [76, rest, rest, 69, 73, 76, 79, rest] },
  Bar { bass: [50, 45], chord: [54, 60, 62], tune: [77, 78, 81, 84, rest, 81, 78, 74] },
  Bar { bass: [43, 47], chord: [53, 59, 62], tune: [83, 81, rest, 79, rest, 77, 74, 71] },
  Bar { bass: [48, 43], chord: [55, 60, 64], tune: [72, 76, 79, 81, rest, 79, 84, rest] },
  Bar { bass: [43, 47], chord: [53, 59, 62], tune: [rest, rest, 79, 77, rest, 74, 71, 74] },
]

pub const length = bars.size * eighths_per_bar

// The left hand strides between a bass note and a chord, under the right hand's tune.
pub fn notes_at(eighth: Int) -> List<Int> {
  (bar, at) = (bars[eighth / eighths_per_bar], eighth % eighths_per_bar)
  var notes = List<Int>()
  if at % 4 == 0 { notes.push(bar.bass[at / 4]) }
  if at % 4 == 2 { notes.extend(bar.chord) }
  if bar.tune[at] != rest { notes.push(bar.tune[at]) }
  notes
}

pub fn frequency(note: Int) -> F64 { 440.0 * (F64(note - 69) / 12.0).exp2() }

expect frequency(69) == 440.0 and frequency(57) == 220.0
expect notes_at(0) == [48, 75] and notes_at(2) == [55, 60, 64, 79] and notes_at(4) == [43]
expect notes_at(length - 1) == [74]
