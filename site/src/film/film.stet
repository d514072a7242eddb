// A film is every frame of a scene, computed once. Playing it only looks frames up.
//
// The film's seconds are those that pass while it plays at the opening pace. Every film has as many
// frames as any other, so its length tells nothing. One that looks too fast was shot with the
// camera cranked too slowly, and has more of life between one frame and the next.
import random
import ../rules/reels { Speed }
import ./queue
import ./scene { Scene }
import ./splash { Drop, Fleck }
import ./stunts { Fall, Pose, Stunt }

// In the film's seconds.
pub const length = 9.0

const frames_per_second = 60.0

// There's a frame at each end of the film, so that every moment has one on either side.
const frame_count = 541

expect F64(frame_count) == length * frames_per_second + 1.0

// Where one thing is in each frame, from `first_frame` until it's gone.
pub data Track { radius: F64, first_frame: Int = 0, poses: List<Pose> }

pub spec fn Track.is_whole(self) -> Bool { @first_frame == 0 and @poses.size == frame_count }

// Between frames, the pose is blended, so that a slow film still moves smoothly.
pub fn Track.pose_at(self, time: F64) -> Pose? {
  claim if @is_whole() and 0.0 <= time <= length - 0.001 { result is not none }

  position = time * frames_per_second - F64(@first_frame)
  frame = try position.floor().to_int()
  (before, after) = (try @poses.get(frame), try @poses.get(frame + 1))
  share = position - F64(frame)
  Pose {
    center: before.center + (after.center - before.center) * share,
    turn: before.turn + (after.turn - before.turn) * share,
  }
}

pub data Take { stunt: Stunt, track: Track }

pub type Film {
  pub readonly scene: Scene,
  pub readonly takes: List<Take>,
  pub readonly spray: List<Track>,
  pub readonly foam: List<Track>,
}
  // The stunt that makes the scene fair is filmed, and every stunt is in every frame.
  claim @takes.size > 0 and identical(@takes[0].stunt, @scene.blocking.lead)
  claim every each in @takes { each.track.is_whole() }

// `scale` is how many times smaller than life the set is. A model goes through just the same
// motions as the real thing, only sooner, so the scale changes nothing here but the water.
pub fn shoot(take scene: Scene, speed: Speed, scale: Int, seed: Int) -> Film {
  claim identical(result.scene, scene)

  var rng = random.new(seed), spray = List<Track>(), foam = List<Track>()
  for stunt in scene.stunts() {
    if stunt is :fall(fall) and fall.is_into_water {
      spray.append(splash.drops(fall, scale, edit rng).map(drop => follow_drop(drop, fall, speed)))
      foam.append(splash.foam(fall, scale, edit rng).map(fleck => follow_fleck(fleck, fall, speed)))
    }
  }

  takes = scene.stunts().map(stunt => Take { stunt, track: follow(stunt, scene, speed) })
  Film { scene, takes, spray, foam }
}

// Until half a second before its cue, a prop is in the same place in each frame, and turned the
// same way, at whatever speed and scale its scene is shot.
pub proof fn waiting_props_tell_nothing(scene: Scene, speed: Speed, scale: Int, seed: Int) {
  claim if shoot(scene, 1.0, 1, seed) returns real
      and shoot(scene, speed, scale, seed) returns other {
    other.takes.size == real.takes.size
      and every at, each in real.takes { waits_alike(each, other.takes[at]) }
  }

  prove every stunt in scene.stunts() {
    waits_alike(
      Take { stunt, track: follow(stunt, scene, 1.0) },
      Take { stunt, track: follow(stunt, scene, speed) },
    )
  }
}

spec fn waits_alike(one: Take, other: Take) -> Bool {
  identical(one.stunt, other.stunt)
    and if one.stunt is :fall(fall) {
      every frame, pose in one.track.poses {
        if F64(frame) / 60.0 <= fall.start - 0.5 { identical(other.track.poses[frame], pose) }
      }
    }
}

fn follow(stunt: Stunt, scene: Scene, speed: Speed) -> Track {
  match stunt {
    :fall(fall) => {
      cues = queue.cues_up_to(fall, scene.stunts())
      poses = List.filled_by(frame_count, frame => queue.pose_at(fall, cues, speed, time_of(frame)))
      Track { radius: fall.radius, poses }
    }
    :swing(swing) => Track {
      radius: swing.radius,
      poses: swing.poses(frame_count, speed * time_of(1)),
    }
  }
}

// A drop is followed from the splash until it's back down.
fn follow_drop(drop: Drop, fall: Fall, speed: Speed) -> Track {
  splash_time = fall.landing_time(speed)
  first_frame = frame_after(splash_time)
  var poses = List<Pose>()
  for frame in first_frame..frame_count {
    center = drop.center_at(speed * (time_of(frame) - splash_time))
    if center.y < fall.surface() { break }
    poses.push(Pose { center })
  }

  Track { radius: drop.radius, first_frame, poses }
}

fn follow_fleck(fleck: Fleck, fall: Fall, speed: Speed) -> Track {
  splash_time = fall.landing_time(speed)
  first_frame = frame_after(splash_time)
  poses = List.filled_by(frame_after(fleck.life / speed), frame => {
    Pose { center: fleck.center_at(speed * (time_of(first_frame + frame) - splash_time)) }
  })

  Track { radius: fleck.radius, first_frame, poses }
}

fn frame_after(time: F64) -> Size {
  (time * frames_per_second).ceil().to_int_clamped(0, frame_count)
}

fn time_of(frame: Int) -> F64 { F64(frame) / frames_per_second }
