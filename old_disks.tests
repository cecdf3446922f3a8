// Disks that earlier versions of the package wrote. test/compatible.stet has longer histories.

import codec

import ./chainlog { SimulatedDisk, Store }
import ./samples { Counts, after_crash, counts_of, new_store }

// The first version left this disk, after adding 5 to every record twice.
fn from_first_version() -> Store {
  hex = "636861696e6c6731e80300000000000040420f00000000002000000000000000"
    + "0a00000000000000fe493243df59e4e20200e8070a0200e8070a"
  Store.recover(SimulatedDisk(codec.from_hex(hex) else panic("it's hex")), threads: 1)
}

test "a disk from before there were checkpoints opens, and can take one" {
  var store = from_first_version()
  expect store.settings() == new_store().settings()
  expect counts_of(store) == Counts { transactions: 2, covered: 0, log_size: 10, chains: [2002] }

  store.checkpoint()
  store = after_crash(store)
  expect store.records == List.filled(1000, 10)
  expect counts_of(store) == Counts { transactions: 2, covered: 2, log_size: 0, chains: [] }
}

test "a disk from before the chain limit could be changed can have it changed" {
  var store = from_first_version()
  limit = each(0, 2001, 2002, Int.max_value())
  store.set_chain_limit(limit)
  store.sync()
  store = after_crash(store)
  expect store.settings().chain_limit == limit and store.transactions == 2
  expect store.records == List.filled(1000, 10)
  expect store.chain_costs() == if limit < 2002 { [] } else { [2002] }
}
