// Rules that take several calls to state. Each function makes the real calls, and is proved to
// return true.

import ./journal { Journal }

// Once a sync has succeeded, the disk gives back the whole log after any crash.
pub fn synced_log_survives(take written: Journal, seed: u64) -> Bool {
  claim if written.is_sound() { succeeds and result }

  written.sync() catch _ { return true }
  reopened = Journal.open(written.disk.after_power_cut(seed))
  reopened.verify()
  reopened.synced() == written.synced() and reopened.settings() == written.settings()
}
