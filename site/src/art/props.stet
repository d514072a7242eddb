// The things that fall and swing. Each has its center on the origin, and a radius of 1. A dark edge
// and a light face make it stand out from any scenery.
import ../film/stunts { Prop }
import ./figures
import ./sketch { Sketch }
import ../film/point { point }

pub fn prop(kind: Prop) -> Sketch {
  match kind {
    :crate => crate()
    :ball => ball()
    :barrel => barrel()
    :boulder => boulder()
    :apple => apple()
    :brick => brick()
    :sign => sign()
    :lamp => lamp()
    :daredevil => daredevil()
    :anchor => anchor()
  }
}

fn crate() -> Sketch {
  var it = Sketch {}
  it.box(-1.0, -1.0, 2.0, 2.0, 8)
  it.box(-0.9, -0.9, 1.8, 1.8, 78)
  it.box(-0.66, -0.66, 1.32, 1.32, 46)
  it.line([(-0.66, -0.66), (0.66, 0.66)], 0.26, 78)
  it.line([(-0.66, 0.66), (0.66, -0.66)], 0.26, 78)
  it
}

fn ball() -> Sketch {
  var it = Sketch {}
  it.disc(0.0, 0.0, 1.0, 4)
  it.disc(0.0, 0.0, 0.84, 98)
  it.oval(0.0, 0.0, 1.75, 0.6, 14)
  it
}

fn barrel() -> Sketch {
  var it = Sketch {}
  it.disc(0.0, 0.0, 1.0, 5)
  it.disc(0.0, 0.0, 0.84, 84)
  for x in [-0.3, 0.3] { it.line([(x, -0.78), (x, 0.78)], 0.09, 22) }
  it.disc(0.0, 0.45, 0.13, 10)
  it
}

fn boulder() -> Sketch {
  var face = Sketch {}
  face.polygon(
    [
      (1.0, 0.15), (0.6, 0.85), (-0.2, 1.0), (-0.9, 0.55), (-0.95, -0.35), (-0.3, -1.0),
      (0.65, -0.8),
    ],
    74,
  )
  face.polygon([(0.1, 0.0), (1.0, 0.15), (0.65, -0.8), (-0.3, -1.0)], 50)

  var it = Sketch {}
  it.disc(0.0, 0.0, 1.0, 10)
  it.place(face, point(0.0, 0.0), scale: 0.95)
  it
}

fn apple() -> Sketch {
  var it = Sketch {}
  it.disc(0.0, 0.0, 1.0, 6)
  it.disc(-0.3, 0.3, 0.26, 85)
  it.line([(0.0, 0.9), (0.25, 1.35)], 0.2, 6)
  it
}

fn brick() -> Sketch {
  var it = Sketch {}
  it.box(-1.4, -1.0, 2.8, 2.0, 5)
  it.box(-1.1, -0.7, 2.2, 1.4, 90)
  it
}

fn sign() -> Sketch {
  var it = Sketch {}
  it.line([(-0.8, 0.9), (0.0, 1.5), (0.8, 0.9)], 0.07, 5)
  it.box(-1.0, -1.0, 2.0, 2.0, 8)
  it.box(-0.88, -0.88, 1.76, 1.76, 92)
  it.disc(0.0, 0.27, 0.46, 12)
  it.disc(0.2, 0.36, 0.38, 92)
  it.words("INN", 0.0, -0.55, 0.58, 8)
  it
}

fn lamp() -> Sketch {
  var it = Sketch {}
  it.disc(0.0, -0.42, 0.5, 100)
  it.polygon([(-1.25, -0.4), (1.25, -0.4), (0.3, 0.55), (0.2, 1.0), (-0.2, 1.0), (-0.3, 0.55)], 8)
  it
}

fn daredevil() -> Sketch {
  var it = Sketch {}
  it.place(figures.gentleman(is_hanging: true), point(0.0, -1.0), scale: 2.0)
  it
}

fn anchor() -> Sketch {
  var it = Sketch {}
  it.line([(0.0, 1.0), (0.0, -0.9)], 0.22, 5)
  it.line([(-0.5, 0.6), (0.5, 0.6)], 0.18, 5)
  it.line([(-0.9, -0.25), (-0.6, -0.72), (0.0, -0.92), (0.6, -0.72), (0.9, -0.25)], 0.22, 5)
  it
}
