// Worked examples of checkpoints. rules.tests has them in random histories.

import random

import ./chainlog { Command, Form, PowerLost, Settings, Span, Store }
import ./samples {
  Counts, add_to_all, after_crash, checkpointed_disk_bound, counts_of, everything, new_store,
}

test "a checkpoint empties the log and ends its chains, and recovery carries on from it" {
  var store = new_store(chain_limit: 2500)
  for _ in 0..2 { add_to_all(edit store, 5) }
  expect counts_of(store) == Counts { transactions: 2, covered: 0, log_size: 10, chains: [2002] }
  store.checkpoint()
  expect counts_of(store) == Counts { transactions: 2, covered: 2, log_size: 0, chains: [] }
  receipt = store.execute(:add(everything, 5))
  expect receipt.form == :command and not receipt.hit_limit
  store.sync()

  store = after_crash(store, threads: each(1, 4))
  expect store.records == List.filled(1000, 15)
  expect counts_of(store) == Counts { transactions: 3, covered: 2, log_size: 5, chains: [1001] }
}

// Returns whether the checkpoint succeeded.
fn check_power_cut(prefer: Form?, operations: Size, seed: u64) -> Bool {
  var store = new_store(), is_confirmed = true
  _ = store.execute(:fill(everything, 7))
  store.checkpoint()
  add_to_all(edit store, 1, prefer)
  store.sync()
  add_to_all(edit store, 1, prefer)
  _ = store.execute(:transfer(0, 1, 3))
  var latest = List.filled(1000, 9)
  latest[..2].copy_from([6, 12])

  before = counts_of(store)
  store.cut_power_after(operations)
  store.checkpoint() catch PowerLost(_) { is_confirmed = false }
  expect store.records == latest and (is_confirmed or counts_of(store) == before)

  store = after_crash(store, threads: 2, seed)
  found = (store.transactions, store.records)
  expect found == (4, latest) or (not is_confirmed and found == (2, List.filled(1000, 8)))

  store.checkpoint()
  expect store.disk().bytes.size <= checkpointed_disk_bound(store.records)
  store = after_crash(store, threads: 1, seed)
  expect (store.transactions, store.records) == found
  is_confirmed
}

test "a checkpoint that loses its power leaves the store as last saved, or saves it all" {
  prefer = each(none, some(Form.results))

  // It takes 9 operations, and one for each of the three sectors that the disk ends with.
  for operations in 0..=12 {
    for seed in 0..20 {
      expect check_power_cut(prefer, operations, u64(seed)) == (operations == 12)
    }
  }
}

test "a checkpoint with nothing to save uses no disk operation" {
  var store = new_store()
  if each(false, true) {
    add_to_all(edit store, 1)
    store.checkpoint()
  }

  if each(false, true) { store = after_crash(store) }
  before = (counts_of(store), store.disk().bytes)
  store.cut_power_after(0)
  store.checkpoint()
  expect (counts_of(store), store.disk().bytes) == before
}

test "after a checkpoint of synced transactions fails, they're safe and no more can be saved" {
  var store = new_store()
  add_to_all(edit store, 1)
  store.sync()
  store.cut_power_after(each(0..12))
  expect store.checkpoint() fails PowerLost {}
  store.cut_power_after(100)
  expect store.checkpoint() fails PowerLost {}
  store.sync()
  add_to_all(edit store, 1)
  expect store.sync() fails PowerLost {}
  expect counts_of(store) == Counts { transactions: 2, covered: 0, log_size: 10, chains: [2002] }

  store = after_crash(store, seed: u64(each(0..4)))
  expect store.records == List.filled(1000, 1) and store.transactions == 1
}

test "records that are 0 take no space" {
  var store = Store(Settings { record_count: 1_000_000, chain_limit: 1_000_000 })
  for _ in 0..100_000 { _ = store.execute(:transfer(0, 999_999, 1)) }
  store.sync()
  store.checkpoint()
  expect store.disk().bytes.size <= checkpointed_disk_bound(store.records)

  store = after_crash(store, threads: 4)
  expect store.transactions == 100_000 and store.records.count(value => value != 0) == 2
  expect store.records[0] == -100_000 and store.records[999_999] == 100_000
}

test "a checkpoint may have no records in it" {
  var store = Store(Settings { record_count: each(0, 5), chain_limit: 10 })
  for _ in 0..3 { _ = store.execute(:sort(Span(0, 0))) }
  store.checkpoint()
  store = after_crash(store, threads: 2)
  expect counts_of(store) == Counts { transactions: 3, covered: 3, log_size: 0, chains: [] }
}

test "a sync that would pass the limit on the log takes a checkpoint, before a crash and after" {
  var store = new_store(log_limit: 10)
  for expected in [[(5, 0), (10, 0), (0, 3)], [(5, 3), (10, 3), (0, 6)]] {
    for (log_size, covered) in expected {
      add_to_all(edit store, 1)
      store.sync()
      expect store.log_size() == log_size and store.checkpointed_transactions() == covered
    }

    disk = store.crash(seed: 0)
    expect chainlog.settings_on(disk).log_limit == 10
    store = Store.recover(disk, threads: 1)
  }

  expect store.records == List.filled(1000, 6)
}

test "with a limit of 0 and no power, only a sync or a checkpoint with nothing to save succeeds" {
  var store = new_store(log_limit: 0)
  store.cut_power_after(0)
  store.checkpoint()
  expect store.execute(:transfer(0, 1000, 1)) fails :no_such_record
  store.sync()
  add_to_all(edit store, 1)
  expect store.sync() fails PowerLost {}
  expect store.checkpoint() fails PowerLost {}
  expect store.records == List.filled(1000, 1)
  expect counts_of(store) == Counts { transactions: 1, covered: 0, log_size: 5, chains: [1001] }

  store = after_crash(store)
  expect store.records == List.filled(1000, 0) and store.transactions == 0
}

test "with a limit on the log, the disk stays small through a million transfers" {
  var limited = new_store(log_limit: 10_000), unlimited = new_store(), rng = random.new(1)
  largest_disk = checkpointed_disk_bound(List.filled(1000, 1)) + 10_000
  for _ in 0..10_000 {
    for _ in 0..100 {
      transfer = Command.transfer(rng.below(1000), rng.below(1000), 1 + rng.below(100))
      _ = limited.execute(transfer)
      _ = unlimited.execute(transfer)
    }

    limited.sync()
    expect limited.log_size() <= 10_000 and limited.disk().bytes.size <= largest_disk
  }

  recovered = after_crash(limited, threads: 4)
  expect recovered.records == unlimited.records and recovered.transactions == 1_000_000
}
