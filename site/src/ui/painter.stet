// Puts sketches on a canvas.
import browser
import math { tau }
import ../art/sketch { Placement, Shape, Sketch, Tint, Tone }
import ../film/point { Point }

// Browsers won't set very small type, so words are set at this size and then scaled.
const font_pixels = 50.0

// A wider canvas would cost frames, and smooth motion matters more here than detail.
const most_pixels = 1600

pub data Painter { pen: CanvasRenderingContext2D, tint: Tint, is_mirrored: Bool = false }

// Clears the canvas, and puts the origin in its middle, with y up and the height as the unit.
pub fn Painter.begin(self) {
  fit_to_display(@pen.canvas)
  (width, height) = (F64(@pen.canvas.width), F64(@pen.canvas.height))
  @pen.reset_transform()
  @pen.clear_rect(0, 0, width, height)
  @pen.set_transform(height, 0, 0, -height, width / 2.0, height / 2.0)
  @pen.line_cap = :round
  @pen.line_join = :round
}

// A canvas with one pixel for each of the display's keeps thin ropes and fine spray crisp.
fn fit_to_display(canvas: HTMLCanvasElement) {
  density = window.device_pixel_ratio
  width = (F64(canvas.client_width) * density).round().to_int_clamped(1, most_pixels)
  height = max(width * canvas.client_height / max(canvas.client_width, 1), 1)
  if canvas.width != width { canvas.width = width }
  if canvas.height != height { canvas.height = height }
}

pub fn Painter.paint(self, sketch: Sketch) {
  for shape in sketch.shapes { @paint_shape(shape) }
}

pub fn Painter.color(self, tone: Tone) -> Text {
  "hsl({@tint.hue} {@tint.saturation}% {4 + tone * 90 / 100}%)"
}

fn Painter.paint_shape(self, shape: Shape) {
  pen = @pen
  match shape {
    :polygon(corners, tone) => {
      @trace(corners)
      @fill(tone)
    }
    :wash(low, high, bottom_tone, top_tone) => {
      gradient = pen.create_linear_gradient(0, low.y, 0, high.y)
      gradient.add_color_stop(0, @color(bottom_tone))
      gradient.add_color_stop(1, @color(top_tone))
      pen.fill_style = gradient
      pen.fill_rect(low.x, low.y, high.x - low.x, high.y - low.y)
    }
    :oval(center, width, height, tone) => {
      pen.begin_path()
      pen.ellipse(center.x, center.y, width / 2.0, height / 2.0, 0, 0, tau)
      @fill(tone)
    }
    :line(points, width, tone) => {
      @trace(points)
      pen.line_width = width
      pen.stroke_style = @color(tone)
      pen.stroke()
    }
    :dots(dots, tone) => {
      pen.begin_path()
      for dot in dots {
        pen.move_to(dot.center.x + dot.radius, dot.center.y)
        pen.arc(dot.center.x, dot.center.y, dot.radius, 0, tau)
      }

      @fill(tone)
    }
    :words(text, center, size, tone) => @write(text, center, size, tone)
    :placed(placement, sketch) => @paint_placed(sketch, placement)
    :cropped(low, high, sketch) => @paint_cropped(sketch, low, high)
  }
}

fn Painter.trace(self, points: [Point]) {
  @pen.begin_path()
  for at in points { @pen.line_to(at.x, at.y) }
}

fn Painter.fill(self, tone: Tone) {
  @pen.fill_style = @color(tone)
  @pen.fill()
}

// Words read the right way round even in a mirrored scene.
fn Painter.write(self, text: Str, center: Point, size: F64, tone: Tone) {
  scale = size / font_pixels
  @pen.save()
  @pen.translate(center.x, center.y)
  @pen.scale(if @is_mirrored { -scale } else { scale }, -scale)
  @pen.font = "bold {font_pixels}px Georgia, 'Times New Roman', serif"
  @pen.text_align = :center
  @pen.fill_style = @color(tone)
  @pen.fill_text(text, 0, 0.33 * font_pixels)
  @pen.restore()
}

fn Painter.paint_placed(self, sketch: Sketch, placement: Placement) {
  @pen.save()
  @pen.translate(placement.at.x, placement.at.y)
  @pen.rotate(placement.turn)
  @pen.scale(
    if placement.is_mirrored { -placement.scale } else { placement.scale },
    placement.scale,
  )
  Painter { ..self, is_mirrored: @is_mirrored != placement.is_mirrored }.paint(sketch)
  @pen.restore()
}

fn Painter.paint_cropped(self, sketch: Sketch, low: Point, high: Point) {
  @pen.save()
  @pen.begin_path()
  @pen.rect(low.x, low.y, high.x - low.x, high.y - low.y)
  @pen.clip()
  @paint(sketch)
  @pen.restore()
}
