// Takes over the best that earlier versions kept in localStorage. It's copied to today's store, and
// left where it was until the logbook is cleared.
//
// A crash can undo a removal from localStorage, but not a change to a record. So the removals are
// counted in both, and if localStorage has fewer, its best is one that was cleared.
import storage
import ../../rules/marks { Score }
import ../archive
import ./best
import ./health { Health }

const best_key = "most-stars"

// This names the count in localStorage, and also the store that has the other count.
const removals_key = "most-stars-removals"

// That store's only record.
const count_key = "count"

live slot = storage.slot<Score?>(best_key, none)
live store = storage.records<Size>(removals_key, shows_notice: false)

pub live stars = @slot.value
live count_health = health.of(@store)

pub live store_health = Health {
  ..@count_health,
  is_damaged: @count_health.is_damaged or @slot.is_unreadable,
}

task take_over {
  run while not archive.is_loading and not archive.is_unavailable
  restart on @stars

  if local_removals() < recorded_removals() {
    remove_locally(recorded_removals())
  } else if @stars is some(score) {
    best.offer(score)
  }
}

pub fn retry_failed_saves() {
  if @store.has_failed { @store.set(count_key, recorded_removals()) }
}

pub fn clear() {
  for key in copy @store.unreadable { @store.remove(key) }

  if Storage.get(:local, best_key) is not none {
    removals = max(local_removals(), recorded_removals()) + 1
    @store.set(count_key, removals)
    remove_locally(removals)
  }
}

fn local_removals() -> Size {
  Size.of(Storage.get(:local, removals_key)?.to_int() else 0) else 0
}

fn recorded_removals() -> Size { @store.all.get(count_key) else 0 }

fn remove_locally(removals: Int) {
  _ = Storage.set(:local, best_key, none)
  _ = Storage.set(:local, removals_key, "{removals}")
}
