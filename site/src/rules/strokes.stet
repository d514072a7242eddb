// Pedaling by tapping. Each tap is one foot going down, which is half a turn, and the rider keeps
// up whatever rhythm was tapped last.
import ./pace { Pace }

// In milliseconds. The slowest pace has a stroke every 1.2 seconds.
const longest_gap = 1500.0
const strokes_averaged = 5

pub type Strokes { times: List<F64> = [] }

pub fn Strokes.new() -> Strokes { Strokes {} }

// Returns the pace of the latest few strokes, or none for the first one after a rest.
pub fn Strokes.tap(edit self, time: F64) -> Pace? {
  if @times.last() is some(last) and not (0.0 < time - last <= longest_gap) { @times.clear() }
  @times.push(time)
  if @times.size > strokes_averaged { _ = @times.remove(0) }
  if @times.size < 2 { return none }

  turns = F64(@times.size - 1) / 2.0
  pace.nearest_to(turns * 60_000.0 / (time - @times[0]))
}
