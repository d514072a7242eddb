// What makes a scene fair to judge: something of a stated size, and a fall or a swing, both in full
// view. A scene can't be made without them.
import ../rules/reels { Speed }
import ./point { Point }
import ./stunts { Fall, Stunt, Swing }

// What the camera takes in. The picture is 4:3, and the ground is an eighth of the way up it.
pub data Shot { height: F64 }

pub fn Shot.bottom(self) -> F64 { -0.125 * @height }
pub fn Shot.top(self) -> F64 { 0.875 * @height }
pub fn Shot.half_width(self) -> F64 { @height * 2.0 / 3.0 }

// Whether the picture has this point in it, and `margin` more on every side.
pub fn Shot.shows(self, at: Point, margin: F64) -> Bool {
  margin - @half_width() <= at.x <= @half_width() - margin
    and @bottom() + margin <= at.y <= @top() - margin
}

pub table Subject | title: Str {
  door            | "door"
  cook            | "cook"
  constable       | "constable"
  docker          | "docker"
}

// The object whose height is stated. `foot` is the middle of its base.
pub data Yardstick { subject: Subject, foot: Point, centimeters: Int }

pub fn Yardstick.height(self) -> F64 { F64(@centimeters) / 100.0 }

pub fn Yardstick.label(self) -> Text { "{@height().to_fixed(2)} m" }

// `lead` is the stunt that the scene can always be judged by. It may have others.
pub type Blocking {
  pub readonly shot: Shot,
  pub readonly yardstick: Yardstick,
  pub readonly lead: Stunt,
}
  claim is_fair(@shot, @yardstick, @lead)

pub fn Blocking.new(shot: Shot, yardstick: Yardstick, lead: Stunt) -> Blocking {
  proved require is_fair(shot, yardstick, lead)

  Blocking { shot, yardstick, lead }
}

// The picture is at most 20 m tall, so that any fall in it is over well before the film ends.
pub fn is_fair(shot: Shot, yardstick: Yardstick, lead: Stunt) -> Bool {
  is_visible = match lead {
    :fall(fall) => is_visible_fall(shot, fall)
    :swing(swing) => is_visible_swing(shot, swing)
  }

  2.0 <= shot.height <= 20.0 and is_measurable(shot, yardstick) and is_visible
}

// The lead's fall is in the part of the film that the iris leaves alone.
pub proof fn falls_in_good_time(blocking: Blocking, speed: Speed) {
  claim if blocking.lead is :fall(fall) { 0.5 <= fall.start and fall.landing_time(speed) <= 8.5 }
}

// It's at least a tenth as tall as the picture, and all of it shows.
fn is_measurable(shot: Shot, yardstick: Yardstick) -> Bool {
  yardstick.height() >= 0.1 * shot.height
    and shot.shows(yardstick.foot, 0.1 * shot.height)
    and yardstick.foot.y + yardstick.height() <= shot.top()
}

// It begins early in the film, stays in the picture, and covers at least a quarter of its height.
fn is_visible_fall(shot: Shot, fall: Fall) -> Bool {
  0.5 <= fall.start <= 2.0
    and fall.radius >= 0.015 * shot.height
    and shot.shows(fall.from, fall.radius)
    and shot.shows(fall.to, fall.radius)
    and fall.from.y - fall.to.y >= 0.25 * shot.height
}

// It stays in the picture and off the ground, and travels at least a tenth of the picture's height.
fn is_visible_swing(shot: Shot, swing: Swing) -> Bool {
  swing.radius >= 0.015 * shot.height
    and 0.05 * shot.height <= swing.reach < swing.length
    and shot.shows(swing.pivot, 0.0)
    and swing.pivot.x.abs() + swing.reach + swing.radius <= shot.half_width()
    and swing.pivot.y - swing.length - swing.radius >= 0.0
}
