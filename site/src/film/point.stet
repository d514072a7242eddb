// A place in a scene, in meters. x runs from the middle of the picture, and y up from the ground.
pub data Point { x: F64, y: F64 }
pub Point is vector

pub fn point(x: F64, y: F64) -> Point { Point { x, y } }
