// Rules that take several calls to state. Each function makes the real calls, and is proved to
// return true.

import ./journal { Journal, holds }

// Once a sync has succeeded, the disk gives back the whole log after any crash.
pub fn synced_log_survives(take written: Journal, seed: u64) -> Bool {
  claim if written.is_sound() { succeeds and result }

  written.sync() catch _ { return true }
  reopened = Journal.open(written.disk.after_power_cut(seed))
  reopened.verify()
  reopened.synced() == written.synced() and reopened.settings() == written.settings()
}

// If the power fails during a sync, the disk gives back the log from before it or the one after.
pub fn sync_is_all_or_nothing(take written: Journal, seed: u64) -> Bool {
  claim if written.is_sound() and written.is_on_disk() { succeeds and result }

  before = copy written.synced()
  var after = copy before
  after.extend(written.unsynced.bytes())
  written.sync() catch _ {}
  spec settings = written.settings()
  spec outcomes = written.disk.outcomes() else []
  found = written.disk.after_power_cut(seed)
  prove every entries in [before, after] {
    every file in outcomes {
      if file.is_prefix_of(found.bytes) and holds(file, settings, entries) {
        holds(found.bytes, settings, entries)
      }
    }
  }

  reopened = Journal.open(found)
  reopened.verify()
  reopened.synced() == before or reopened.synced() == after
}
