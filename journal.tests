const settings = Settings { record_count: 10, chain_limit: 20, steps_per_byte: 30 }

fn Journal.save(edit self, entries: [u8]) {
  @unsynced.extend(entries)
  @sync()
}

fn sample_file() -> List<u8> {
  var journal = Journal(settings)
  journal.save("123456789")
  journal.disk.bytes
}

test "the file, worked by hand" {
  file = sample_file()
  expect file.starts_with("chainlg1") and file[header_size..] == "123456789".bytes
  expect [8, 16, 24, 32].map(at => file.load_le64(at)) == [10, 20, 30, 9]
  expect file.load_le32(40) == 0xe306_9283
  expect settings_on(SimulatedDisk(file)) == settings
}

test "a power cut at any point keeps all of a sync or none, and the log goes on" (seed: u64) {
  batch = List.filled(2000, u8(7))
  for operations in 0..=4 {
    var journal = Journal(settings), is_confirmed = true
    journal.save("first")
    journal.disk.cut_power_after(operations)
    journal.save(batch) catch PowerLost(_) { is_confirmed = false }
    expect is_confirmed == (operations == 4)

    var reopened = Journal.open(journal.disk.after_power_cut(seed))
    reopened.verify()
    kept = copy reopened.synced()
    expect kept == concat(["first", batch]) or (not is_confirmed and kept == "first".bytes)

    reopened.save("last")
    reopened = Journal.open(reopened.disk.after_power_cut(seed))
    reopened.verify()
    expect reopened.synced() == concat([kept, "last"])
  }
}

test "every flipped bit is noticed" {
  for bit in 0..8 * sample_file().size {
    var file = sample_file()
    at = bit / 8
    file[at] ^= u8(1) << (bit % 8)
    damage: Damage = if at < 8 { :not_a_log } else if at < 48 { :bad_header } else { :bad_checksum }
    expect damage_in(file) == damage
  }
}

test "a file that's cut short anywhere is noticed" {
  file = sample_file()
  for size in 0..8 { expect damage_in(file[..size]) == :not_a_log }
  for size in 8..file.size { expect damage_in(file[..size]) == :truncated }
}

test "a number that's out of range is refused, even with a good checksum" {
  var file = sample_file()
  file.store_le64(each(8, 16, 24, 32), u64.max_value())
  file.store_le32(44, crc32c(0, file[..44]))
  expect damage_in(file) == :bad_header
}

fn damage_in(take file: List<u8>) -> Damage? {
  (Journal.open(SimulatedDisk(file)).verify()) catch damage { return damage }
  none
}
