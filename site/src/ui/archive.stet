// What this browser keeps: the logbook's answers, and the best score.
import storage
import ../rules/logbook { Entry }

// Each answer has a record of its own, so that no tab can overwrite another's.
live records = storage.records<Entry>("logbook", shows_notice: false)
pub live entries = @records.all.values()
pub live is_loading = @records.is_loading

const best_key = "most-stars"
live best = storage.slot<Int?>(best_key, none)
pub live best_stars = @best.value

pub fn save(entry: Entry) {
  @records.set("{entry.stamp.sitting}-{entry.reel.place}", entry)
}

pub fn offer_as_best(stars: Int) { @best.change(most => most = max(most else 0, stars)) }

pub fn clear() {
  for key in @records.all.keys() + @records.unreadable { @records.remove(key) }

  // The slot may hold a best that it couldn't save, and a full browser may let only a removal by.
  @best.set(none)
  _ = Storage.set(:local, best_key, none)
}

// It stays for as long as the trouble does.
pub view Trouble() {
  if @records.is_unavailable {
    <p class="trouble" role="alert">"The logbook couldn't be read."</p>
  } else if not @records.unreadable.is_empty() {
    <p class="trouble" role="alert">"Some of the logbook couldn't be read."</p>
  }

  if @records.has_failed {
    <p class="trouble" role="alert">"This browser couldn't save the logbook."</p>
  }
}
