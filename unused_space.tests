// Worked examples of the space that a checkpoint leaves on the disk if it loses its power.

import ./chainlog { LogLimit, PowerLost, Settings, Span, Store }
import ./samples {
  add_to_all, after_crash, checkpointed_disk_bound, new_store, state_of, transfer_five,
}

test "a checkpoint gives back the space that an unfinished one left, with no more transactions" {
  var store = new_store()
  while store.log_size() < 20_000 { add_to_all(edit store, 1, prefer: :results) }
  store.sync()
  store.cut_power_after(4)
  expect store.checkpoint() fails PowerLost {}
  store = after_crash(store)
  expect store.log_size() == 0 and store.disk().bytes.size > 20_000
  store.checkpoint()
  bound = checkpointed_disk_bound(store.records)
  expect store.crash(seed: 0).bytes.size <= bound
}

// A million records, recovered from a checkpoint that lost its power before it gave its space back.
fn store_with_unused_space(log_limit: LogLimit?) -> Store {
  var store = Store(Settings { record_count: 1_000_000, chain_limit: 10, log_limit })
  _ = store.execute(:fill(Span(0, 1_000_000), 1 << 60))
  store.checkpoint()
  expect store.disk().bytes.size == 8_011_803
  transfer_five(edit store)
  store.cut_power_after(4)
  expect store.checkpoint() fails PowerLost {}
  store = after_crash(store)
  expect store.transactions == 2 and store.disk().bytes.size == 16_023_526

  store.sync()
  expect store.disk().bytes.size == 16_023_526
  store
}

test "with a limit on the log, the first sync with anything to save gives unused space back" {
  var store = store_with_unused_space(log_limit: 16_000_000)
  transfer_five(edit store, from: 2, to: 3)
  store.sync()
  expect store.checkpointed_transactions() == 3 and store.log_size() == 0
  expect store.disk().bytes.size == 8_011_803
  transfer_five(edit store)
  store.sync()
  expect store.checkpointed_transactions() == 3
}

test "a sync gives unused space back to save a new chain limit, but not with nothing to save" {
  var store = store_with_unused_space(log_limit: 16_000_000)
  var unpowered = Store.recover(store.disk(), threads: 1)
  unpowered.cut_power_after(0)
  unpowered.sync()

  store.set_chain_limit(20)
  store.sync()
  expect store.disk().bytes.size == 8_011_803
  expect after_crash(store).settings().chain_limit == 20
}

test "a sync that loses its power while it gives space back keeps all of a transaction or none" {
  var store = store_with_unused_space(log_limit: 16_000_000)
  before = state_of(store)
  transfer_five(edit store, from: 2, to: 3)
  after = state_of(store)

  // It writes 15,649 sectors, and then takes five operations to switch to them and shrink the disk.
  store.cut_power_after(each(0, 4, 8000, 15_649, 15_650, 15_651, 15_652, 15_653))
  expect store.sync() fails PowerLost {}
  found = state_of(after_crash(store))
  expect found == before or found == after
}

test "with no limit on the log, unused space stays until a checkpoint is asked for" {
  var store = store_with_unused_space(log_limit: none)
  transfer_five(edit store, from: 2, to: 3)
  store.sync()
  expect store.checkpointed_transactions() == 2 and store.disk().bytes.size > 16_000_000
  store.checkpoint()
  expect store.checkpointed_transactions() == 3 and store.disk().bytes.size == 8_011_803
}
