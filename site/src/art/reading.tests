// Ways for a test to read a sketch back.
import ./sketch { Dot, Placement, Shape, Sketch }

// Every shape, including those inside others.
fn all_shapes(sketch: Sketch) -> List<Shape> {
  var found = List<Shape>()
  for shape in sketch.shapes {
    found.push(shape)
    if shape is :placed(_, inner) | :cropped(_, _, inner) { found.append(all_shapes(inner)) }
  }

  found
}

pub fn words_in(sketch: Sketch) -> List<Text> {
  all_shapes(sketch).filter_map(shape => if shape is :words(text, _, _, _) { text } else { none })
}

pub fn dots_in(sketch: Sketch) -> List<Dot> {
  all_shapes(sketch).flat_map(shape => if shape is :dots(dots, _) { dots } else { List<Dot>() })
}

// Each place where `part` is drawn.
pub fn placements_of(part: Sketch, sketch: Sketch) -> List<Placement> {
  all_shapes(sketch).filter_map(shape => {
    if shape is :placed(placement, inner) and inner == part { placement } else { none }
  })
}
