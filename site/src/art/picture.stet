// One moment of a film, as a sketch. A picture is 1 tall and 4/3 wide, with its middle on the
// origin.
import ../film/blocking { Shot, Yardstick }
import ../film/film { Film, Take, Track }
import ../film/point { point }
import ../film/stunts { Fall, Pose }
import ./figures
import ./props
import ./sketch { Dot, Sketch }

pub const half_width = 2.0 / 3.0

// A real drop is far smaller than a pixel, but still shows as a speck. This is a share of the
// picture's height.
const finest_speck = 0.0017

pub fn still(film: Film, time: F64) -> Sketch {
  shot = film.scene.blocking.shot
  var it = Sketch {}
  it.place(
    staged(film, time),
    point(0.0, -0.5 - shot.bottom() / shot.height),
    scale: 1.0 / shot.height,
    is_mirrored: film.scene.is_mirrored,
  )
  it
}

// The scene in its own meters.
fn staged(film: Film, time: F64) -> Sketch {
  (shot, yardstick) = (film.scene.blocking.shot, film.scene.blocking.yardstick)
  var it = film.scene.scenery
  it.place(figures.figure(yardstick.subject), yardstick.foot, scale: yardstick.height())
  for each in film.takes { add_take(edit it, each, shot, time) }
  it.shapes.push(:dots(specks(film.foam, shot, time), 88))
  it.shapes.push(:dots(specks(film.spray, shot, time), 100))
  it.place(measure(yardstick, shot), yardstick.foot, scale: shot.height)
  it
}

fn add_take(edit it: Sketch, each: Take, shot: Shot, time: F64) {
  pose = each.track.pose_at(time) else return
  match each.stunt {
    :swing(swing) => {
      rope = [(swing.pivot.x, swing.pivot.y), (pose.center.x, pose.center.y)]
      it.line(rope, 0.005 * shot.height, 5)
      it.place(props.prop(swing.prop), pose.center, scale: swing.radius, turn: pose.turn)
    }
    :fall(fall) => add_fall(edit it, fall, pose, shot)
  }
}

fn add_fall(edit it: Sketch, fall: Fall, pose: Pose, shot: Shot) {
  // All that the camera takes in survives the crop, down to where the prop lands.
  claim it.shapes.last() is some(:cropped(low, high, _))
    and if fall.radius > 0.0 and shot.shows(fall.to, fall.radius) {
      low.x <= -shot.half_width()
        and shot.half_width() <= high.x
        and shot.top() <= high.y
        and (low.y <= fall.surface() or low.y <= shot.bottom())
    }

  var prop = Sketch {}
  prop.place(props.prop(fall.prop), pose.center, scale: fall.radius, turn: pose.turn)
  lowest = if fall.is_into_water { fall.surface() } else { shot.bottom() }
  it.crop(prop, point(-shot.half_width(), lowest), point(shot.half_width(), shot.top()))
}

fn specks(drops: [Track], shot: Shot, time: F64) -> List<Dot> {
  smallest = finest_speck * shot.height
  drops.filter_map(drop => {
    Dot { center: (try drop.pose_at(time)).center, radius: max(drop.radius, smallest) }
  })
}

// A dimension line beside the yardstick, and a tag above it. They're measured in picture heights,
// so that the tag reads as easily in a long shot as in a close one.
fn measure(yardstick: Yardstick, shot: Shot) -> Sketch {
  top = yardstick.height() / shot.height
  x = -(0.3 * top + 0.012).copysign(yardstick.foot.x)
  bracket = [
    (x - 0.008, 0.0),
    (x + 0.008, 0.0),
    (x, 0.0),
    (x, top),
    (x - 0.008, top),
    (x + 0.008, top),
  ]
  var it = Sketch {}
  it.line(bracket, 0.008, 5)
  it.line(bracket, 0.0035, 100)
  it.box(-0.078, top + 0.022, 0.156, 0.056, 100)
  it.box(-0.075, top + 0.025, 0.15, 0.05, 5)
  it.words(yardstick.label(), 0.0, top + 0.05, 0.038, 100)
  it
}
