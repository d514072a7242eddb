// What this browser keeps: the logbook's answers, and the best score.
import storage
import ../rules/logbook { Entry }

// Each answer has a record of its own, so that no tab can overwrite another's.
live records = storage.records<Entry>("logbook", shows_notice: false)
pub live entries = @records.all.values()
pub live is_loading = @records.is_loading

live best = storage.slot("most-stars", 0)
pub live best_stars = @best.found

pub fn save(entry: Entry) { @records.set("{entry.stamp.sitting}-{entry.reel.place}", entry) }

pub fn offer_as_best(stars: Int) { @best.change(most => most = max(most, stars)) }

// It stays for as long as the trouble does.
pub view Trouble() {
  if @records.is_unavailable {
    <p class="trouble" role="alert">"The logbook couldn't be read."</p>
  } else if not @records.unreadable.is_empty() {
    <p class="trouble" role="alert">
      "Some of the logbook couldn't be read. It's kept until you clear it."
    </p>
  }

  if @records.has_failed {
    <p class="trouble" role="alert">"This browser couldn't save the logbook."</p>
  }
}
