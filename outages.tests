// One power cut after another, with a caller who carries on after each failure.

import ./chainlog { LogLimit, PowerLost, Settings, Store }

fn new_store(log_limit: LogLimit? = none) -> Store {
  Store(Settings { record_count: 1000, chain_limit: 1_000_000, log_limit })
}

fn Store.transfer(edit self, times: Int = 1, from: Size = 0, to: Size = 1) {
  for _ in 0..times { _ = @execute(:transfer(from, to, 5)) }
}

fn Store.recovered(take self, seed: u64 = 1) -> Store { Store.recover(@crash(seed), threads: 1) }

test "a checkpoint after two that lost their power fails for lack of it" {
  var store = new_store()
  store.transfer(times: 10)
  store.sync()
  store.cut_power_after(4)
  expect store.checkpoint() fails PowerLost {}
  store = store.recovered()
  expect store.transactions == 10

  store.cut_power_after(5)
  expect store.checkpoint() fails PowerLost {}
  store.transfer(from: 2, to: 3)
  expect store.checkpoint() fails PowerLost {}
  expect store.sync() fails PowerLost {}
  expect store.transactions == 11 and store.records[3] == 5

  store = store.recovered()
  expect store.transactions == 10 and store.records[..4] == [-50, 50, 0, 0]
}

test "so does a sync that takes a checkpoint" {
  var store = new_store(log_limit: 40)
  store.transfer(times: 10)
  store.sync()
  store.transfer()
  store.cut_power_after(4)
  expect store.sync() fails PowerLost {}
  store = store.recovered()
  expect store.transactions == 11

  store.transfer(times: 11)
  store.cut_power_after(5)
  expect store.sync() fails PowerLost {}
  store.transfer(from: 2, to: 3)
  expect store.sync() fails PowerLost {}

  store = store.recovered()
  expect store.transactions == 22 and store.records[..4] == [-110, 110, 0, 0]
}
