// The logbook's answers. Each has a record of its own, so that no tab can overwrite another's.
import storage
import ../../rules/logbook { Entry }
import ./health

live store = storage.records<Entry>("logbook", shows_notice: false)

pub live entries = @store.all.values()
pub live store_health = health.of(@store)

// The store also tries again with any earlier answers that it couldn't save.
pub fn save(entry: Entry) {
  @store.set("{entry.stamp.sitting}-{entry.reel.place}", entry)
}

pub fn clear() {
  for key in @store.all.keys() + @store.unreadable { @store.remove(key) }
}
