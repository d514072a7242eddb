// Doors and people, by which a scene's scale is judged. Each stands on the origin and is 1 tall,
// hat and all. Nobody walks, since a stride would give away the speed.
import ../film/blocking { Subject }
import ./sketch { Sketch, Tone }

const skin = 90

pub fn figure(subject: Subject) -> Sketch {
  match subject {
    :door => door()
    :cook => cook()
    :constable => constable()
    :docker => docker()
  }
}

pub fn door() -> Sketch {
  var it = Sketch {}
  it.box(-0.26, 0.0, 0.52, 1.04, 88)
  it.box(-0.22, 0.0, 0.44, 1.0, 12)
  for x in [-0.16, 0.025] {
    it.box(x, 0.09, 0.135, 0.3, 24)
    it.box(x, 0.52, 0.135, 0.39, 24)
  }

  it.disc(0.17, 0.46, 0.02, 90)
  it
}

// Someone with no hat yet, whose hands are on their hips or else on a rope above them.
fn body(coat: Tone, trousers: Tone, is_hanging: Bool = false) -> Sketch {
  (elbow, hand) = if is_hanging {
    ((0.15, 0.92), (0.02, 1.08))
  } else {
    ((0.19, 0.62), (0.11, 0.52))
  }

  var it = Sketch {}
  for side in [-1.0, 1.0] {
    it.line([(0.055 * side, 0.06), (0.04 * side, 0.46)], 0.075, trousers)
    it.oval(0.08 * side, 0.02, 0.13, 0.04, 4)
    it.line([(0.09 * side, 0.75), (elbow.0 * side, elbow.1), (hand.0 * side, hand.1)], 0.052, coat)
    it.disc(hand.0 * side, hand.1, 0.024, skin)
  }

  it.polygon([(-0.115, 0.4), (0.115, 0.4), (0.1, 0.77), (0.0, 0.8), (-0.1, 0.77)], coat)
  it.oval(0.0, 0.85, 0.105, 0.125, skin)
  it.disc(-0.028, 0.865, 0.007, 4)
  it.disc(0.012, 0.865, 0.007, 4)
  it
}

fn constable() -> Sketch {
  var it = body(10, 6)
  it.box(-0.11, 0.52, 0.22, 0.025, 60)
  for y in [0.59, 0.65, 0.71] { it.disc(0.0, y, 0.009, 90) }
  it.oval(-0.008, 0.832, 0.07, 0.02, 6)
  it.oval(0.0, 0.94, 0.115, 0.12, 8)
  it.oval(0.0, 0.897, 0.16, 0.028, 8)
  it.disc(-0.005, 0.945, 0.014, 90)
  it
}

pub fn docker() -> Sketch {
  var it = body(16, 8)
  for y in [0.5, 0.57, 0.64, 0.71] { it.box(-0.102, y, 0.204, 0.028, 88) }
  it.oval(-0.005, 0.808, 0.09, 0.05, 10)
  it.polygon([(-0.06, 0.89), (0.06, 0.89), (0.045, 0.96), (0.0, 0.98), (-0.045, 0.96)], 10)
  it.disc(0.0, 0.982, 0.018, 10)
  it
}

fn cook() -> Sketch {
  var it = body(22, 10)
  it.polygon(
    [(-0.135, 0.2), (0.135, 0.2), (0.095, 0.56), (0.055, 0.72), (-0.055, 0.72), (-0.095, 0.56)],
    96,
  )
  it.box(-0.05, 0.38, 0.1, 0.07, 80)
  it.oval(-0.008, 0.832, 0.08, 0.018, 6)
  it.box(-0.052, 0.89, 0.104, 0.06, 98)
  it.oval(0.0, 0.965, 0.16, 0.07, 98)
  it
}

pub fn gentleman(is_hanging: Bool = false) -> Sketch {
  var it = body(8, 22, is_hanging: is_hanging)
  it.polygon([(-0.035, 0.785), (0.035, 0.785), (0.0, 0.63)], 94)
  it.line([(-0.042, 0.826), (-0.008, 0.838), (0.026, 0.826)], 0.011, 4)
  it.box(-0.048, 0.9, 0.096, 0.1, 5)
  it.oval(0.0, 0.9, 0.16, 0.022, 5)
  it
}

pub fn lady() -> Sketch {
  var it = body(26, 8)
  it.polygon([(-0.17, 0.1), (0.17, 0.1), (0.085, 0.56), (-0.085, 0.56)], 14)
  it.oval(0.0, 0.905, 0.24, 0.035, 8)
  it.oval(0.0, 0.93, 0.12, 0.07, 8)
  it.line([(0.03, 0.94), (0.06, 0.985), (0.11, 0.99)], 0.02, 95)
  it
}

// Someone in shirtsleeves, with a camera on a tripod to their right.
pub fn operator() -> Sketch {
  var it = body(80, 50)
  it.box(-0.116, 0.398, 0.232, 0.09, 50)
  it.polygon([(-0.11, 0.48), (0.11, 0.48), (0.07, 0.78), (0.0, 0.66), (-0.07, 0.78)], 40)
  it.oval(-0.008, 0.832, 0.07, 0.016, 6)
  it.oval(0.0, 0.915, 0.135, 0.06, 50)
  it.oval(-0.055, 0.897, 0.1, 0.018, 50)
  it.line([(0.13, 0.0), (0.23, 0.7), (0.33, 0.0)], 0.016, 62)
  for x in [0.19, 0.265] { it.disc(x, 0.845, 0.037, 62) }
  it.box(0.16, 0.69, 0.135, 0.125, 4)
  it.box(0.295, 0.73, 0.04, 0.045, 62)
  it
}
