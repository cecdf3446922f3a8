// Rules that take several calls to state. Each function makes the real calls, and is proved to
// return true.

import ./chainlog { SimulatedDisk, Store, ThreadCount, settings_on }
import ./headers { Checkpoint }
import ./journal { Contents, Journal, holds }

// Once a sync has succeeded, the disk gives back the whole log and the latest settings after any
// crash.
pub fn synced_log_survives(take written: Journal, seed: u64) -> Bool {
  claim if written.has_its_entries() { succeeds and result }

  written.sync() catch _ { return true }
  reopened = Journal.open(written.disk.after_power_cut(seed))
  reopened.verify()
  reopened.entries_on_disk() == written.entries_on_disk()
    and reopened.settings() == written.settings()
}

// If the power fails during a sync, the disk gives back the settings and the log from before it, or
// else those after.
pub fn sync_is_all_or_nothing(take written: Journal, seed: u64) -> Bool {
  claim if written.is_intact() { succeeds and result }

  before = (settings_on(written.disk), copy written.entries_on_disk())
  var after = (written.settings(), copy written.entries_on_disk())
  after.1.extend(written.unsynced.bytes())
  written.sync() catch _ {}
  reopened = Journal.open(written.disk.after_power_cut(seed))
  reopened.verify()
  found = (reopened.settings(), copy reopened.entries_on_disk())
  found == before or found == after
}

// If the power fails during a checkpoint, the disk gives back what was saved before it or else the
// checkpoint. Once one has succeeded, it's the checkpoint.
pub fn checkpoint_is_all_or_nothing(
  take written: Journal,
  entry: [u8],
  transactions: Size,
  seed: u64,
) -> Bool {
  require entry.size > 0
  claim if written.is_intact() { succeeds and result }

  before = (settings_on(written.disk), written.checkpoint(), copy written.entries_on_disk())
  after = (written.settings(), Checkpoint { transactions, size: entry.size }, copy entry)
  var is_confirmed = true
  written.save_checkpoint(entry, transactions) catch _ { is_confirmed = false }

  reopened = Journal.open(written.disk.after_power_cut(seed))
  reopened.verify()
  found = (reopened.settings(), reopened.checkpoint(), copy reopened.entries_on_disk())
  found == after or (found == before and not is_confirmed)
}

// Whichever byte of an intact disk is damaged, and however, nobody is told that it holds no log.
pub fn damaged_byte_leaves_a_log(
  intact: SimulatedDisk,
  at: Size,
  byte: u8,
  threads: ThreadCount,
) -> Bool {
  require at < intact.bytes.size
  claim every contents: Contents {
    if holds(intact.bytes, contents) { result }
  }

  var bytes = copy intact.bytes
  bytes[at] = byte
  damaged = SimulatedDisk(bytes)
  _ = settings_on(damaged) catch damage {
    if damage == :not_a_log { return false }
  }

  _ = Store.recover(damaged, threads) catch damage { return damage != :not_a_log }
  true
}
