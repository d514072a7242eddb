// The logbook, which has the player's first answer to each reel.
//
// Tabs can't lock the browser's storage, so two may each save an answer to the same reel. Neither
// replaces the other. Which one counts is settled here, in the same way for every tab.
import json { Json }
import ./marks { Answer, Call, Guess }
import ./playbill { Drill }

// Which reel of which show or drill. Places are counted from 0, through both acts.
pub data ReelName { drill: Drill?, number: Int, place: Int }
pub ReelName is Json

// When an answer was given. A sitting is one go at one show, and its name breaks a tie.
pub data Stamp { time: Moment, sitting: Text }
pub Stamp is Json
pub Stamp is Ordered

pub data Entry { reel: ReelName, stamp: Stamp, answer: Answer }
pub Entry is Json

// The oldest is first.
pub type Logbook { pub readonly entries: List<Entry> }

pub fn Logbook.new(saved: [Entry]) -> Logbook {
  // It has only answers that were given, and each reel's first, just once.
  claim every kept in result.entries { saved.has(kept) }
  claim every given in saved {
    any kept in result.entries { kept.reel == given.reel and kept.stamp <= given.stamp }
  }

  claim every later in 0..result.entries.size {
    every earlier in 0..later {
      result.entries[earlier].reel != result.entries[later].reel
        and result.entries[earlier].stamp <= result.entries[later].stamp
    }
  }

  in_order = saved.sorted_by(it => it.stamp)
  var entries = List<Entry>(), answered = Set<ReelName>()
  for at, entry in in_order {
    invariant every kept in entries { in_order[..at].has(kept) and answered.has(kept.reel) }
    invariant every reel in answered {
      any kept in entries { kept.reel == reel }
    }

    invariant every kept in entries {
      every rest in in_order[at..] { kept.stamp <= rest.stamp }
    }

    invariant every given in in_order[..at] {
      any kept in entries { kept.reel == given.reel and kept.stamp <= given.stamp }
    }

    invariant every later in 0..entries.size {
      every earlier in 0..later {
        entries[earlier].reel != entries[later].reel
          and entries[earlier].stamp <= entries[later].stamp
      }
    }

    if answered.has(entry.reel) { continue }
    answered.add(entry.reel)
    entries.push(entry)
  }

  Logbook { entries }
}

pub fn Logbook.guesses(self) -> List<Guess> {
  @entries.filter_map(entry => if entry.answer is :guess(guess) { guess } else { none })
}

pub fn Logbook.calls(self) -> List<Call> {
  @entries.filter_map(entry => if entry.answer is :call(call) { call } else { none })
}
