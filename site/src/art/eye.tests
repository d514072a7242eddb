// Looks at a sketch as the audience would, and so misses whatever is cropped, covered or too faint.
// It shares no code with the painter.
import ../film/point { Point, point }
import ./sketch { Placement, Shape, Sketch }

// Letters aren't drawn here, so words are a box that's about their size.
pub data Paint { tone: F64, words: Text? = none }

// What's on top at a point.
pub fn paint_at(sketch: Sketch, at: Point) -> Paint? {
  for _, shape in reverse sketch.shapes {
    if paint_of(shape, at) is some(paint) { return paint }
  }

  none
}

pub fn tone_at(sketch: Sketch, at: Point) -> F64 {
  paint_at(sketch, at)?.tone else panic("the picture has a hole in it")
}

fn paint_of(shape: Shape, at: Point) -> Paint? {
  match shape {
    :polygon(corners, tone) if winding(corners, at) != 0 => Paint { tone: F64(tone) }
    :wash(low, high, bottom, top) if is_between(low, high, at) => {
      Paint { tone: F64(bottom) + F64(top - bottom) * (at.y - low.y) / (high.y - low.y) }
    }
    :oval(center, width, height, tone)
        if ((at.x - center.x) / width).hypot((at.y - center.y) / height) <= 0.5 => {
      Paint { tone: F64(tone) }
    }
    :line(points, width, tone) if is_near_line(points, width / 2.0, at) => Paint { tone: F64(tone) }
    :dots(dots, tone) if dots.any(dot => distance(dot.center, at) <= dot.radius) => {
      Paint { tone: F64(tone) }
    }
    :words(text, center, size, tone) => {
      corner = point(0.4 * F64(text.size), 0.5) * size
      if not is_between(center - corner, center + corner, at) { return none }
      Paint { tone: F64(tone), words: text }
    }
    :placed(placement, inner) => paint_at(inner, within(placement, at))
    :cropped(low, high, inner) if is_between(low, high, at) => paint_at(inner, at)
    else => none
  }
}

pub fn distance(from: Point, to: Point) -> F64 { (to.x - from.x).hypot(to.y - from.y) }

fn is_between(low: Point, high: Point, at: Point) -> Bool {
  low.x <= at.x <= high.x and low.y <= at.y <= high.y
}

// How many times an outline goes round a point, counterclockwise.
fn winding(corners: [Point], at: Point) -> Int {
  var turns = 0
  for index, from in corners {
    to = corners[(index + 1) % corners.size]
    if (from.y <= at.y) == (to.y <= at.y) { continue }
    if from.x + (to.x - from.x) * (at.y - from.y) / (to.y - from.y) > at.x {
      turns += if to.y > from.y { 1 } else { -1 }
    }
  }

  turns
}

fn is_near_line(points: [Point], reach: F64, at: Point) -> Bool {
  for index in 1..points.size {
    (along, toward) = (points[index] - points[index - 1], at - points[index - 1])
    share = (along.x * toward.x + along.y * toward.y) / (along.x * along.x + along.y * along.y)
    if distance(along * share.clamp(0.0, 1.0), toward) <= reach { return true }
  }

  false
}

// The same point, in the units of the sketch that's placed.
fn within(placement: Placement, at: Point) -> Point {
  moved = (at - placement.at) / placement.scale
  (sin, cos) = (placement.turn.sin(), placement.turn.cos())
  x = moved.x * cos + moved.y * sin
  point(if placement.is_mirrored { -x } else { x }, moved.y * cos - moved.x * sin)
}

// The sketch as it would be if `part` were never drawn.
pub fn without(part: Sketch, sketch: Sketch) -> Sketch {
  var rest = Sketch {}
  for shape in sketch.shapes {
    match shape {
      :placed(_, inner) if inner == part => continue
      :placed(placement, inner) => rest.shapes.push(:placed(placement, without(part, inner)))
      :cropped(low, high, inner) => rest.crop(without(part, inner), low, high)
      else => rest.shapes.push(shape)
    }
  }

  rest
}

// Those of the points at which drawing `part` changes the tone by at least `contrast`.
pub fn sightings(part: Sketch, sketch: Sketch, points: [Point], contrast: F64) -> List<Point> {
  rest = without(part, sketch)
  points.filter(at => (tone_at(sketch, at) - tone_at(rest, at)).abs() >= contrast)
}

// The middles of the cells that a box is cut into.
pub fn grid(low: Point, high: Point, columns: Size, rows: Size) -> List<Point> {
  cell = point((high.x - low.x) / F64(columns), (high.y - low.y) / F64(rows))
  List.filled_by(columns * rows, index => {
    low + point(cell.x * (F64(index % columns) + 0.5), cell.y * (F64(index / columns) + 0.5))
  })
}

test "the eye misses what's cropped, covered or faint, and follows what's mirrored and turned" {
  var flag = Sketch {}
  flag.box(0.0, 0.0, 2.0, 0.5, 90)
  var hoisted = Sketch {}
  hoisted.place(flag, point(0.5, 2.0), scale: 2.0, turn: 90.0.to_radians(), is_mirrored: true)

  // The flag now hangs down the y axis, from 2 to -2.
  var it = Sketch {}
  it.box(-5.0, -5.0, 10.0, 10.0, 10)
  it.box(-5.0, 0.0, 10.0, 1.0, 80)
  it.crop(hoisted, point(-5.0, -1.0), point(5.0, 5.0))
  it.disc(0.0, 1.5, 0.2, 50)
  column = grid(point(-0.5, -3.0), point(0.5, 3.0), 1, 6)
  expect sightings(flag, it, column, 1.0).map(at => at.y) == [-0.5, 0.5]
  expect sightings(flag, it, column, 20.0).map(at => at.y) == [-0.5]
}
