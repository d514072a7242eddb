// A drawing, as a plain list of shapes that are painted in order. Nothing here knows of a canvas.
import ../film/point { Point, point }

// From 0 for the film's darkest ink to 100 for its clearest light.
pub type Tone = Int where 0 <= it <= 100

pub type Shape =
  | polygon(corners: List<Point>, tone: Tone)
  | wash(low: Point, high: Point, bottom_tone: Tone, top_tone: Tone)
  | oval(center: Point, width: F64, height: F64, tone: Tone)
  | line(points: List<Point>, width: F64, tone: Tone)
  | words(text: Text, center: Point, size: F64, tone: Tone)
  | dots(dots: List<Dot>, tone: Tone)
  | placed(placement: Placement, sketch: Sketch)
  | cropped(low: Point, high: Point, sketch: Sketch)

pub data Dot { center: Point, radius: F64 }

// A sketch is scaled, turned, and then moved to `at`.
pub data Placement { at: Point, scale: F64 = 1.0, turn: F64 = 0.0, is_mirrored: Bool = false }

pub data Sketch { shapes: List<Shape> = [] }

// x and y are the bottom left corner.
pub fn Sketch.box(edit self, x: F64, y: F64, width: F64, height: F64, tone: Tone) {
  @polygon([(x, y), (x + width, y), (x + width, y + height), (x, y + height)], tone)
}

// A box whose tone changes smoothly from its bottom to its top.
pub fn Sketch.wash(edit self, low: Point, high: Point, bottom_tone: Tone, top_tone: Tone) {
  @shapes.push(:wash(low, high, bottom_tone, top_tone))
}

pub fn Sketch.polygon(edit self, corners: [(F64, F64)], tone: Tone) {
  @shapes.push(:polygon(corners.map(((x, y)) => point(x, y)), tone))
}

pub fn Sketch.oval(edit self, x: F64, y: F64, width: F64, height: F64, tone: Tone) {
  @shapes.push(:oval(point(x, y), width, height, tone))
}

pub fn Sketch.disc(edit self, x: F64, y: F64, radius: F64, tone: Tone) {
  @oval(x, y, 2.0 * radius, 2.0 * radius, tone)
}

pub fn Sketch.line(edit self, points: [(F64, F64)], width: F64, tone: Tone) {
  @shapes.push(:line(points.map(((x, y)) => point(x, y)), width, tone))
}

pub fn Sketch.words(edit self, text: Str, x: F64, y: F64, size: F64, tone: Tone) {
  @shapes.push(:words(text, point(x, y), size, tone))
}

pub fn Sketch.place(
  edit self,
  take sketch: Sketch,
  at: Point,
  scale: F64 = 1.0,
  turn: F64 = 0.0,
  is_mirrored: Bool = false,
) {
  @shapes.push(:placed(Placement { at, scale, turn, is_mirrored }, sketch))
}

// Adds just the part of a sketch that's between two corners.
pub fn Sketch.crop(edit self, take sketch: Sketch, low: Point, high: Point) {
  @shapes.push(:cropped(low, high, sketch))
}

// The color that a film is dyed, as silent films were.
pub table Tint | hue: Int | saturation: Int {
  amber        | 36       | 34
  sepia        | 30       | 26
  rose         | 14       | 30
  night        | 212      | 26
  sea          | 172      | 18
  silver       | 45       | 6
}
