// The best score. Each score that has been the best has a record of its own, so that no tab can
// overwrite a higher one.
import page
import storage
import ../../rules/marks { Score }
import ./health

live store = storage.records<Score>("bests", shows_notice: false)

pub live stars = @store.all.values().max()
pub live store_health = health.of(@store)

pub fn offer(score: Score) {
  if @store.all.all((_, kept) => kept < score) { @store.set(page.uuid(), score) }
}

pub fn retry_failed_saves() {
  if not @store.has_failed { return }
  for key, score in copy @store.all { @store.set(key, score) }
}

pub fn clear() {
  for key in @store.all.keys() + @store.unreadable { @store.remove(key) }
}
