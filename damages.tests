// Worked examples of damaged disks. forgeries.tests has damage with a good checksum.

import ./chainlog { LogLimit, PowerLost, Settings, SimulatedDisk, Span, Store }
import ./headers
import ./recovery
import ./samples { add_to_all, everything, new_store, save, transfer_five }

fn is_damaged(take bytes: List<u8>) -> Bool {
  _ = Store.recover(SimulatedDisk(bytes), threads: 1) catch _ { return true }
  false
}

fn flipped(take file: List<u8>, bit: Size) -> List<u8> {
  file[bit / 8] ^= u8(1) << (bit % 8)
  file
}

fn expect_any_damage_is_reported(file: [u8]) {
  expect not is_damaged(file)
  for size in 0..file.size { expect is_damaged(file[..size]) }
  for bit in 0..8 * file.size { expect is_damaged(flipped(file, bit)) }
}

test "any flipped bit or missing end is reported, in a checkpoint or in the log after it" {
  var store = new_store(chain_limit: 2500)
  for _ in 0..2 { add_to_all(edit store, 5) }
  store.checkpoint()
  add_to_all(edit store, 5)
  store.sync()
  if each(false, true) { store.checkpoint() }
  expect_any_damage_is_reported(store.crash(seed: 0).bytes)
}

test "any flipped bit or missing end is reported, after the chain limit was lowered" {
  var store = Store(Settings { record_count: 4, chain_limit: 10, log_limit: each(none, some(99)) })
  _ = store.execute(:add(Span(0, 4), 5), prefer: :command)
  store.set_chain_limit(4)
  store.sync()
  expect_any_damage_is_reported(store.crash(seed: 0).bytes)
}

// Adds 5 to every record and syncs, twice, and returns a copy of the disk after each sync.
fn copies_after_two_syncs(edit store: Store) -> List<List<u8>> {
  var copies = List<List<u8>>()
  for _ in 0..2 {
    add_to_all(edit store, 5)
    store.sync()
    copies.push(copy store.disk().bytes)
  }

  copies
}

test "each kind of damage says what's wrong, and only a bad header hides the settings" {
  var store = new_store()
  file = copies_after_two_syncs(edit store)[1]
  expect file.size == 58

  disks = [copy file[..57], flipped(file, 8 * 57), flipped(file, 8 * 8)].map(SimulatedDisk.new)
  var messages = List<Text>()
  for disk in disks {
    _ = Store.recover(disk, threads: 1) catch damage { messages.push("{damage}") }
  }

  expect messages == [
    "the end of the log is missing",
    "the log's entries don't match their checksum",
    "the log's header is damaged",
  ]
  for disk in disks[..2] { expect chainlog.settings_on(disk) == store.settings() }
  expect chainlog.settings_on(disks[2]) fails :bad_header
}

test "after a checkpoint loses its power, damage is reported everywhere but in unused space" {
  var store = new_store()
  transfer_five(edit store, times: 10)
  store.sync()
  expect store.disk().bytes.size == 88
  store.cut_power_after(4)
  expect store.checkpoint() fails PowerLost {}
  file = store.crash(seed: 1).bytes
  expect file.size == 94

  for at in 0..94 {
    disk = SimulatedDisk(flipped(file, 8 * at))
    match at {
      0..=79 => expect Store.recover(disk, threads: 1) fails :bad_header
      80..=87 => {
        recovered = Store.recover(disk, threads: 1)
        expect recovered.transactions == 10 and recovered.checkpointed_transactions() == 10
        expect recovered.records[..2] == [-50, 50]
      }
      else => expect Store.recover(disk, threads: 1) fails :bad_checksum
    }
  }
}

test "damage to a log that several threads read is reported as a bad checksum" {
  var store = new_store()
  while store.log_size() < recovery.least_shared_size {
    _ = store.execute(:fill(everything, Int.min_value() + store.transactions), prefer: :results)
  }

  store.sync()
  threads = each(2, 3)
  expect Store.recover(store.disk(), threads).records == store.records

  // One of these is a tag, which a survey notices too, and the other is a value.
  var bytes = copy store.disk().bytes
  bytes[headers.header_size + each(0, 100)] ^= 0x40
  expect Store.recover(SimulatedDisk(bytes), threads) fails :bad_checksum
}

test "a disk whose first 8 bytes are damaged has a bad header, and doesn't look blank" {
  var store = new_store(log_limit: each(none, some(LogLimit(100_000))))
  add_to_all(edit store, 5)
  store.set_chain_limit(each(1_000_000, 500))
  save(edit store, wants_checkpoint: each(false, true))

  for bit in 0..=64 {
    var bytes = copy store.disk().bytes
    if bit < 64 { bytes[bit / 8] ^= u8(1) << (bit % 8) } else { bytes.store_le64(0, 0) }
    disk = SimulatedDisk(bytes)
    expect chainlog.settings_on(disk) fails :bad_header
    expect Store.recover(disk, threads: 1) fails :bad_header
  }
}

test "a blank disk or a page of English doesn't hold a log" {
  english = "It was a bright morning, and the accounts had been balanced at last. ".repeat(40)
  disk = SimulatedDisk(each(List<u8>(), List.filled(512, u8(0)), copy english.bytes))
  expect chainlog.settings_on(disk) fails :not_a_log
  expect Store.recover(disk, threads: 1) fails :not_a_log
}

test "a copy that's taken at once has every synced transaction, but an older header hides some" {
  var store = new_store()
  copies = copies_after_two_syncs(edit store)
  whole = Store.recover(SimulatedDisk(copies[1]), threads: 1)
  expect whole.transactions == 2 and whole.records == List.filled(1000, 10)

  // A power cut during the second sync can leave these same bytes.
  mixed = Store.recover(SimulatedDisk(concat([copies[0][..48], copies[1][48..]])), threads: 1)
  expect mixed.transactions == 1 and mixed.records == List.filled(1000, 5)
}

test "an older header is reported if a checkpoint came in between" {
  var store = new_store()
  header = copy copies_after_two_syncs(edit store)[1][..48]
  store.checkpoint()
  expect store.disk().bytes.size == 1094
  mixed = SimulatedDisk(concat([header, store.disk().bytes[48..]]))
  expect Store.recover(mixed, threads: 1) fails :bad_checksum
}

test "a disk with a later copy after it recovers as the first, and drops the rest" {
  var store = new_store()
  store = Store.recover(SimulatedDisk(copies_after_two_syncs(edit store).flatten()), threads: 1)
  expect store.transactions == 1 and store.records == List.filled(1000, 5)
  expect store.disk().bytes.size == 53
}
