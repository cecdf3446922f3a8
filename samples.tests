// The store that the worked examples use, and the steps that they share.

import ./chainlog { Command, Form, LogLimit, Settings, Span, Steps, Store, ThreadCount }

pub const everything = Span(0, 1000)

// It costs 1,001 steps.
pub const add_five = Command.add(everything, 5)

pub fn new_store(chain_limit: Steps = 1_000_000, log_limit: LogLimit? = none) -> Store {
  Store(Settings { record_count: everything.end, chain_limit, log_limit })
}

pub fn add_to_all(edit store: Store, amount: Int, prefer: Form? = none) {
  _ = store.execute(:add(everything, amount), prefer)
}

pub fn transfer_five(edit store: Store, times: Int = 1, from: Size = 0, to: Size = 1) {
  for _ in 0..times { _ = store.execute(:transfer(from, to, 5)) }
}

pub fn save(edit store: Store, wants_checkpoint: Bool) {
  if wants_checkpoint { store.checkpoint() } else { store.sync() }
}

pub fn after_crash(take store: Store, threads: ThreadCount = 1, seed: u64 = 1) -> Store {
  Store.recover(store.crash(seed), threads)
}

// What a store holds, however it was logged.
pub data State { settings: Settings, transactions: Int, records: List<Int> }

pub fn state_of(store: Store) -> State {
  State { settings: store.settings(), transactions: store.transactions, records: store.records }
}

// How a store's transactions stand in its checkpoint, its log and its chains.
pub data Counts { transactions: Int, covered: Int, log_size: Int, chains: List<Int> }

pub fn counts_of(store: Store) -> Counts {
  Counts {
    transactions: store.transactions,
    covered: store.checkpointed_transactions(),
    log_size: store.log_size(),
    chains: store.chain_costs().map(cost => Int(cost)),
  }
}

// The largest disk that README.md allows just after a checkpoint of these records.
pub fn checkpointed_disk_bound(records: [Int]) -> Int {
  80 + 3 + min(9 * records.size, 20 * records.count(value => value != 0))
}
