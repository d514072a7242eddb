// One go at a show or a drill, and which of its answers the logbook had already.
import ./logbook { Entry, ReelName, Stamp }
import ./marks { Answer }
import ./show { Show }

pub data Given { entry: Entry, is_seen_before: Bool }

pub type Sitting { name: Text, pub readonly given: List<Given> = [] }

// No two sittings may have the same name.
pub fn Sitting.new(name: Str) -> Sitting { Sitting { name } }

// Returns the entry to save, or none if the reel has been answered before.
pub fn Sitting.answer(
  edit self,
  reel: ReelName,
  answer: Answer,
  now: Moment,
  saved: [Entry],
) -> Entry? {
  claim (result is none) == (any other in saved { other.reel == reel })
  claim if result is some(entry) { entry.reel == reel and entry.answer == answer }
  claim @given.size == old @given.size + 1 and @given[..@given.size - 1] == old @given
  claim @given[@given.size - 1].is_seen_before == (result is none)

  // It goes after all that's saved, even if the device's clock has been put back.
  var time = now
  for other in saved { time = max(time, other.stamp.time + 1ms) }

  entry = Entry { reel, stamp: Stamp { time, sitting: @name }, answer }
  is_seen_before = saved.any(other => other.reel == reel)
  @given.push(Given { entry, is_seen_before })
  if is_seen_before { none } else { entry }
}

// An earlier answer may come to light late, from another tab or as the logbook is first read. One
// that was seen before stays so, even if the logbook is then cleared.
pub fn Sitting.check_against(edit self, saved: [Entry]) {
  claim @given.size == old @given.size
  claim every at, was in old @given {
    @given[at].entry == was.entry
      and @given[at].is_seen_before
        == (was.is_seen_before or any other in saved {
          other.reel == was.entry.reel and other.stamp < was.entry.stamp
        })
  }

  for edit mine in @given {
    if saved.any(other => other.reel == mine.entry.reel and other.stamp < mine.entry.stamp) {
      mine.is_seen_before = true
    }
  }
}

pub fn Sitting.is_latest_seen_before(self) -> Bool { @given.last()?.is_seen_before == true }

pub fn Sitting.has_seen_before(self) -> Bool { @given.any(mine => mine.is_seen_before) }

// The stars that may set the best score. Only a whole show of fresh reels has any.
pub fn Sitting.stars_for_best(self, played: Show) -> Int? {
  claim (result is not none)
    == (played.stage == :credits and every mine in @given { not mine.is_seen_before })
  claim if result is some(stars) { stars == played.stars() and played.drill is none }

  if played.stage == :credits and not @has_seen_before() { played.stars() } else { none }
}
