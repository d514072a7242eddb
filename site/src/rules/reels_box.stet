// Reads what's typed in the logbook's "Reels" box.
import ./playbill { ActLength, Drill, DrillPlan }

// The drill to play when the player has typed this for its length, if there is one.
pub fn plan(drill: Drill, typed: Str) -> DrillPlan? {
  spec asked = typed.trim().to_int()
  claim (result is not none) == (drill == :models or asked is some(4 | 6 | 8 | 10 | 12))
  claim match (drill, result) {
    (_, none) => true
    (:falls, some(:falls(length))) | (:swings, some(:swings(length))) => asked == some(Int(length))
    (:models, some(:models)) => true
    else => false
  }

  if drill == :models { return :models }
  length = try act_length(typed)
  if drill == :falls { :falls(length) } else { :swings(length) }
}

pub fn act_length(typed: Str) -> ActLength? { ActLength.of(try typed.trim().to_int()) }
