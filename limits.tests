// Worked examples of changing the chain limit. rules.tests has it in random histories.

import ./chainlog { PowerLost, Receipt, Settings, Span, Store }
import ./samples { Counts, add_five, after_crash, counts_of, new_store, save }

// The ways in which `add_five` can be logged, while every record fits in a byte.
const as_command = Receipt { form: :command, size: 5, hit_limit: false }
const as_results = Receipt { form: :results, size: 1014, hit_limit: false }
const at_limit = Receipt { ..as_results, hit_limit: true }

fn Store.add_commands(edit self, count: Int) {
  for _ in 0..count { expect @execute(add_five) == as_command }
}

// The chain limit, the count of transactions, and the value that every record has.
fn Store.summary(self) -> (Int, Int, Int) {
  expect @records.all(value => value == @records[0])
  (@settings().chain_limit, @transactions, @records[0])
}

fn Store.limit_on_disk(self) -> Int { chainlog.settings_on(@disk()).chain_limit }

test "a higher limit lets a chain grow from the next transaction" {
  var store = new_store(chain_limit: 2500)
  store.add_commands(2)
  store.set_chain_limit(5000)
  expect store.settings() == Settings { record_count: 1000, chain_limit: 5000 }
  expect store.summary() == (5000, 2, 10)
  store.add_commands(2)
  expect store.chain_costs() == [4004]
  expect store.execute(add_five) == at_limit
}

test "a higher limit is recovered, with the chain that it allowed" {
  var store = new_store(chain_limit: 2500)
  store.add_commands(2)
  store.set_chain_limit(5000)
  store.add_commands(2)
  store.sync()
  disk = store.crash(seed: 0)
  expect chainlog.settings_on(disk).chain_limit == 5000
  store = Store.recover(disk, threads: each(1, 4))
  expect store.summary() == (5000, 4, 20) and store.chain_costs() == [4004]
}

test "a chain that's within a lower limit carries on up to it" {
  var store = new_store(chain_limit: 10_000)
  store.add_commands(1)
  store.set_chain_limit(2500)
  store.add_commands(1)
  expect store.chain_costs() == [2002]
  expect store.execute(add_five) == at_limit
  store.sync()
  store = after_crash(store)
  expect store.summary() == (2500, 3, 15) and store.chain_costs() == []
}

test "a limit is saved only by a sync or a checkpoint, even one with nothing else to save" {
  var store = new_store(chain_limit: 2500)
  store.add_commands(1)
  store.sync()
  store.set_chain_limit(5000)
  expect store.limit_on_disk() == 2500
  store = after_crash(store)
  expect store.summary() == (2500, 1, 5)

  store.set_chain_limit(5000)
  store.sync()
  store = after_crash(store)
  expect store.summary() == (5000, 1, 5)

  store.checkpoint()
  store.set_chain_limit(7000)
  store.checkpoint()
  store = after_crash(store)
  expect store.summary() == (7000, 1, 5)
}

test "a power cut keeps both the new limit and the transactions, or neither" {
  // The chain is over the lower of these.
  limit = each(5000, 1000)
  wants_checkpoint = each(false, true)
  needed = if wants_checkpoint { 12 } else { 4 }
  for operations in 0..=needed {
    for seed in 0..20 {
      var store = new_store(chain_limit: 2500), is_confirmed = true
      store.add_commands(1)
      store.sync()
      store.set_chain_limit(limit)
      _ = store.execute(add_five)
      store.cut_power_after(operations)
      save(edit store, wants_checkpoint) catch PowerLost(_) { is_confirmed = false }
      expect is_confirmed == (operations == needed)

      found = after_crash(store, seed: u64(seed)).summary()
      expect found == (limit, 2, 10) or (not is_confirmed and found == (2500, 1, 5))
    }
  }
}

test "a limit of 0 allows no command, until it's raised" {
  var store = new_store(chain_limit: 2500)
  store.set_chain_limit(0)
  expect store.execute(add_five, prefer: :command) == at_limit
  store.set_chain_limit(2500)
  store.add_commands(1)
  expect store.chain_costs() == [1001]
}

test "setting the same limit leaves nothing to save, but a new one needs power" {
  var store = new_store(chain_limit: 2500)
  wants_checkpoint = each(false, true)
  store.cut_power_after(0)
  store.set_chain_limit(2500)
  save(edit store, wants_checkpoint)
  store.set_chain_limit(5000)
  expect save(edit store, wants_checkpoint) fails PowerLost {}
  expect store.summary() == (5000, 0, 0)
  expect after_crash(store).summary() == (2500, 0, 0)
}

test "going back to the saved limit can't be confirmed, once a sync may have saved another" {
  var store = new_store(chain_limit: 2500)
  store.set_chain_limit(5000)
  store.cut_power_after(3)
  expect store.sync() fails PowerLost {}
  expect store.limit_on_disk() == 5000
  store.set_chain_limit(2500)
  expect save(edit store, wants_checkpoint: each(false, true)) fails PowerLost {}
}

test "a lower limit cuts just the chains that cost more, with no transaction or checkpoint" {
  var store = new_store(chain_limit: 10_000)
  for _ in 0..3 { _ = store.execute(:add(Span(0, 500), 5)) }
  for _ in 0..2 { _ = store.execute(:add(Span(500, 1000), 5)) }
  if each(false, true) { store.sync() }
  if each(false, true) {
    store.sync()
    store = after_crash(store)
  }

  records = copy store.records
  before = store.log_size()
  store.set_chain_limit(1503)
  expect store.chain_costs() == [1503, 1002] and store.log_size() == before

  // The cut has two runs, each with a head of three bytes.
  store.set_chain_limit(1502)
  expect store.chain_costs() == [1002] and store.log_size() == before + 3 + 2 * 3 + 500
  expect store.records == records and store.transactions == 5

  store.cut_power_after(4)
  store.sync()
  store = after_crash(store, threads: each(1, 4))
  expect store.settings().chain_limit == 1502 and store.chain_costs() == [1002]
  expect store.records == records and store.transactions == 5
  expect store.checkpointed_transactions() == 0
}

test "raising the limit again undoes no cut, and the header says so until a checkpoint" {
  var store = new_store(chain_limit: 10_000)
  store.add_commands(1)
  store.sync()
  store.set_chain_limit(1000)
  store.set_chain_limit(10_000)
  expect counts_of(store) == Counts { transactions: 1, covered: 0, log_size: 1020, chains: [] }

  store.sync()
  expect store.disk().bytes.size == 1068 and store.disk().bytes.starts_with("lowered1")
  store = after_crash(store)
  expect store.summary() == (10_000, 1, 5) and store.chain_costs() == []

  store.checkpoint()
  expect store.disk().bytes.size == 1094 and store.disk().bytes.starts_with("chainlg2")
}

test "a log still opens if a chain that has ended was over the new limit" {
  // The higher limit either was saved, or came and went between two syncs.
  var store = new_store(chain_limit: each(10_000, 2500))
  store.set_chain_limit(10_000)
  store.add_commands(4)
  expect store.execute(add_five, prefer: :results) == as_results
  store.set_chain_limit(2500)
  store.add_commands(2)
  store.sync()
  store = after_crash(store, threads: each(1, 4))
  expect store.summary() == (2500, 7, 35) and store.chain_costs() == [2002]
  expect store.execute(add_five) == at_limit
}

test "the records of a cut count toward the limit on the log" {
  var store = new_store(chain_limit: 2500, log_limit: 100)
  store.add_commands(2)
  store.set_chain_limit(2000)
  store.sync()
  expect store.log_size() == 0 and store.checkpointed_transactions() == 2
  expect after_crash(store).summary() == (2000, 2, 10)
}
