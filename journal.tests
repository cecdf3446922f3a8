import random

import ./chainlog { settings_on }
import ./headers { header_size }

pub const settings = Settings { record_count: 10, chain_limit: 20, steps_per_byte: 30 }

fn Journal.save(edit self, entries: [u8]) {
  @unsynced.extend(entries)
  @sync()
}

pub fn sample_file() -> List<u8> {
  var journal = Journal(settings)
  journal.save("123456789")
  journal.disk.bytes
}

test "the file, worked by hand" {
  file = sample_file()
  expect file.starts_with("chainlg1") and file[header_size..] == "123456789".bytes
  expect [8, 16, 24, 32].map(at => file.load_le64(at)) == [10, 20, 30, 9]
  expect file.load_le32(40) == 0xe306_9283
  expect settings_on(SimulatedDisk(file)) == settings
}

test "a power cut at any point keeps all of a sync or none, and the log goes on" (seed: u64) {
  batch = List.filled(2000, u8(7))
  for operations in 0..=4 {
    var journal = Journal(settings), is_confirmed = true
    journal.save("first")
    journal.disk.cut_power_after(operations)
    journal.save(batch) catch PowerLost(_) { is_confirmed = false }
    expect is_confirmed == (operations == 4)

    var reopened = Journal.open(journal.disk.after_power_cut(seed))
    reopened.verify()
    kept = copy reopened.entries_on_disk()
    expect kept == concat(["first", batch]) or (not is_confirmed and kept == "first".bytes)

    reopened.save("last")
    reopened = Journal.open(reopened.disk.after_power_cut(seed))
    reopened.verify()
    expect reopened.entries_on_disk() == concat([kept, "last"])
  }
}

test "every flipped bit is noticed" {
  for bit in 0..8 * sample_file().size {
    var file = sample_file()
    at = bit / 8
    file[at] ^= u8(1) << (bit % 8)
    damage: Damage = if at < 48 { :bad_header } else { :bad_checksum }
    expect damage_in(file) == damage
  }
}

test "a file that's cut short anywhere is noticed" {
  file = sample_file()
  for size in 0..8 { expect damage_in(file[..size]) == :not_a_log }
  for size in 8..file.size { expect damage_in(file[..size]) == :truncated }
}

pub fn damage_in(take file: List<u8>) -> Damage? {
  (Journal.open(SimulatedDisk(file)).verify()) catch damage { return damage }
  none
}

test "a file with a checkpoint, worked by hand" {
  var journal = Journal(settings)
  journal.save("the old log")
  journal.unsynced.extend("and its end")
  journal.save_checkpoint("12345", transactions: 7)
  expect journal.is_compact()
  journal.save("6789")
  expect journal.log_size() == 4

  file = journal.disk.bytes
  expect file.starts_with("chainlg2") and file[long_header_size..] == "123456789".bytes
  expect [8, 16, 24, 32, 44, 52, 60].map(at => file.load_le64(at)) == [10, 20, 30, 9, 80, 7, 5]
  expect file.load_le64(68) == u64.max_value()
  expect file.load_le32(40) == 0xe306_9283
  expect settings_on(SimulatedDisk(file)) == settings
}

fn Journal.after_crash(take self, seed: u64) -> Journal {
  reopened = Journal.open((take @disk).after_power_cut(seed))
  reopened.verify()
  reopened
}

// Returns whether the checkpoint succeeded.
fn Journal.try_checkpoint(edit self, entry: [u8], transactions: Size, operations: Size) -> Bool {
  @disk.cut_power_after(operations)
  @save_checkpoint(entry, transactions) catch PowerLost(_) { return false }
  true
}

test "a power cut at any point of a checkpoint leaves the old entries or the new" (seed: u64) {
  var rng = random.new(seed)
  (log, entry) = (rng.bytes(rng.below(2000)), rng.bytes(2 + rng.below(2000)))
  needed = 9 + (long_header_size + entry.size).ceil_div(sector_size)
  for operations in 0..=needed {
    var journal = Journal(settings)
    journal.save(log)
    journal.unsynced.extend("unsynced")
    room = max(journal.disk.bytes.size, long_header_size + entry.size) + entry.size
    is_confirmed = journal.try_checkpoint(entry, 7, operations)
    expect journal.disk.bytes.size <= room
    expect is_confirmed == (operations == needed)
    expect journal.log_size() == if is_confirmed { 0 } else { log.size + 8 }

    reopened = journal.after_crash(rng.next())
    found = (reopened.checkpoint(), copy reopened.entries_on_disk())
    expect found == (Checkpoint { transactions: 7, size: entry.size }, entry)
      or (not is_confirmed and found == (Checkpoint {}, log))
  }
}

test "checkpoints that keep losing their power don't keep growing the disk" (seed: u64) {
  var rng = random.new(seed), journal = Journal(settings)
  for transactions in 1..40 {
    journal.save("more")
    before = copy journal.entries_on_disk()
    entry = rng.bytes(1000 + 10 * transactions)

    // This is always too few to move the checkpoint to the front.
    expect not journal.try_checkpoint(entry, transactions, rng.below(5))
    journal = journal.after_crash(rng.next())
    expect journal.entries_on_disk() == entry or journal.entries_on_disk() == before
    expect journal.disk.bytes.size <= long_header_size + 3 * entry.size + 4 * transactions
  }
}

test "a limit on the log is saved from the start, and kept by a checkpoint" {
  limited = Settings { ..settings, log_limit: each(0, 1, Int.max_value()) }
  var journal = Journal(limited)
  expect journal.is_compact() and settings_on(journal.disk) == limited
  journal.save_checkpoint("12345", transactions: 7)
  expect settings_on(journal.disk) == limited
}

test "a new chain limit is saved with the entries, or neither is" (seed: u64) {
  for (limit, entries) in [(5, ""), (5, "more"), (50, ""), (50, "more")] {
    for operations in 0..=4 {
      var journal = Journal(settings), is_confirmed = true
      journal.save("first")
      journal.set_chain_limit(limit)
      expect journal.settings() == Settings { ..settings, chain_limit: limit }
      expect settings_on(journal.disk) == settings

      journal.disk.cut_power_after(operations)
      journal.save(entries) catch PowerLost(_) { is_confirmed = false }
      expect is_confirmed == (operations == 4)

      reopened = journal.after_crash(seed)
      found = (
        Int(reopened.settings().chain_limit),
        reopened.was_lowered(),
        copy reopened.entries_on_disk(),
      )
      expect found == (limit, limit == 5, concat(["first", entries]))
        or (not is_confirmed and found == (20, false, copy "first".bytes))
    }
  }
}

test "the header says that the limit was lowered, for as long as older entries are in the log" {
  var journal = Journal(settings), magics = List<Text>()
  for is_after_checkpoint in [false, true] {
    if is_after_checkpoint { journal.save_checkpoint("12345", transactions: 7) }
    for limit in [10, 30, 15, 40] {
      journal.set_chain_limit(limit)
      journal.save("entry")
      journal = journal.after_crash(seed: 0)
      magics.push(journal.disk.bytes[..8].utf8_lossy())
    }
  }

  expect magics[..4] == ["chainlg1", "chainlg1", "lowered1", "lowered1"]
  expect magics[4..] == ["chainlg2", "chainlg2", "lowered2", "lowered2"]
}
