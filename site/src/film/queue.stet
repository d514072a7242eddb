// How props wait their turn on a ledge. They stand in line, and when one goes, the rest move up.
//
// The line keeps the film's time and not life's, so it looks the same whatever a reel's answer is.
// Each prop comes to rest at the front before it sets off, so there's no earlier pace for its fall
// to be quicker or slower than.
import ../rules/reels { Speed }
import ./stunts { Fall, Pose, Stunt }

// This many of the film's seconds before a cue belong to the fall.
const lead_in = 0.5

// From one prop's middle to the next one's, in radii. That leaves room for a brick, which is long.
const spacing = 3.2

// The cues of the props that leave the same ledge, in order, up to this one's own.
pub fn cues_up_to(fall: Fall, all: [Stunt]) -> List<F64> {
  falls = all.filter_map(stunt => if stunt is :fall(other) { other } else { none })
  in_line = falls.filter(other => other.from == fall.from and other.start <= fall.start)
  in_line.map(other => other.start).sorted()
}

// `time` is in the film's seconds.
pub fn pose_at(fall: Fall, cues: [F64], speed: Speed, time: F64) -> Pose {
  if time > fall.start - lead_in { return fall.pose_at(speed * (time - fall.start)) }
  fall.pose_at(-stunts.run_up_time, behind: spacing * fall.radius * places_back(cues, time))
}

// The line moves up smoothly, from one prop's cue until the next one's lead-in.
fn places_back(cues: [F64], time: F64) -> F64 {
  var places = 0.0
  for next in 1..cues.size {
    to_go =
      ((cues[next] - lead_in - time) / (cues[next] - lead_in - cues[next - 1])).clamp(0.0, 1.0)
    places += to_go * to_go * (3.0 - 2.0 * to_go)
  }

  places
}
