// What this browser keeps: the logbook's answers, and the best score.
import page
import storage
import ../rules/logbook { Entry }
import ../rules/marks { Score }

// Records outlast a crash. Each answer has one of its own, and so does each score that has been the
// best, so that no tab can overwrite another's.
live records = storage.records<Entry>("logbook", shows_notice: false)
live bests = storage.records<Score>("bests", shows_notice: false)

// Earlier versions kept the best in localStorage, where a crash can undo its removal. So its
// removals are counted both there and in a record, and if localStorage has fewer, it's out of date.
const old_best_key = "most-stars"
const removals_key = "most-stars-removals"
live old_best = storage.slot<Score?>(old_best_key, none)
live removals = storage.records<Size>(removals_key, shows_notice: false)

pub live entries = @records.all.values()
pub live best_stars = (@bests.all.values() + [@old_best.value].filter_map(it => it)).max()
pub live is_loading = @records.is_loading or @bests.is_loading or @removals.is_loading
live is_unavailable = @records.is_unavailable or @bests.is_unavailable or @removals.is_unavailable
live has_failed = @records.has_failed or @bests.has_failed or @removals.has_failed

live is_damaged = @old_best.is_unreadable
  or not (@records.unreadable + @bests.unreadable + @removals.unreadable).is_empty()

pub fn save(entry: Entry) {
  @records.set("{entry.stamp.sitting}-{entry.reel.place}", entry)

  // What couldn't be saved is tried again with each answer.
  if @bests.has_failed {
    for key, stars in copy @bests.all { @bests.set(key, stars) }
  }

  if @removals.has_failed { @removals.set("count", recorded_removals()) }
}

pub fn offer_as_best(stars: Score) {
  if @bests.all.all((_, kept) => kept < stars) { @bests.set(page.uuid(), stars) }
}

task take_over_old_best {
  run while not @is_loading and not @is_unavailable
  restart on @old_best.value

  if local_removals() < recorded_removals() {
    remove_old_best(recorded_removals())
  } else if @old_best.value is some(stars) {
    offer_as_best(stars)
  }
}

pub fn clear() {
  for key in @records.all.keys() + @records.unreadable { @records.remove(key) }
  for key in @bests.all.keys() + @bests.unreadable { @bests.remove(key) }
  for key in copy @removals.unreadable { @removals.remove(key) }

  if Storage.get(:local, old_best_key) is not none {
    count = max(local_removals(), recorded_removals()) + 1
    @removals.set("count", count)
    remove_old_best(count)
  }
}

fn local_removals() -> Size {
  Size.of(Storage.get(:local, removals_key)?.to_int() else 0) else 0
}

fn recorded_removals() -> Size { @removals.all.get("count") else 0 }

fn remove_old_best(count: Int) {
  _ = Storage.set(:local, old_best_key, none)
  _ = Storage.set(:local, removals_key, "{count}")
}

// It stays for as long as the trouble does.
pub view Trouble() {
  if @is_unavailable {
    <p class="trouble" role="alert">"The logbook couldn't be read."</p>
  } else if @is_damaged and not @is_loading {
    <p class="trouble" role="alert">"Some of the logbook couldn't be read."</p>
  }

  if @has_failed {
    <p class="trouble" role="alert">"This browser couldn't save the logbook."</p>
  }
}
