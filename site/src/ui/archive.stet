// All that this browser keeps, taken together. Each kind of thing is saved by its own file in
// archive/, in records, which outlast a crash.
import ./archive/answers
import ./archive/best
import ./archive/old_best

// An old best counts even while it can't be copied.
pub live best_stars = [best.stars, old_best.stars].filter_map(it => it).max()

live healths = [answers.store_health, best.store_health, old_best.store_health]

pub live is_loading = @healths.any(it => it.is_loading)
pub live is_unavailable = @healths.any(it => it.is_unavailable)
live is_damaged = @healths.any(it => it.is_damaged)
live has_failed = @healths.any(it => it.has_failed)

// A store tries a failed save again with its next one, but a new best may never come.
pub fn retry_failed_bests() {
  best.retry_failed_saves()
  old_best.retry_failed_saves()
}

pub fn clear() {
  answers.clear()
  best.clear()
  old_best.clear()
}

// It stays for as long as the trouble does.
pub view Trouble() {
  if @is_unavailable {
    <p class="trouble" role="alert">"The logbook couldn't be read."</p>
  } else if @is_damaged and not @is_loading {
    <p class="trouble" role="alert">"Some of the logbook couldn't be read."</p>
  }

  if @has_failed {
    <p class="trouble" role="alert">"This browser couldn't save the logbook."</p>
  }
}
