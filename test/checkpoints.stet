// Takes checkpoints of a million records, cuts the power in each of their stages, and recovers on
// real threads. A second store runs the same commands, and never takes one.

import random { Rng }

import chainlog { Command, PowerLost, Settings, Span, Store }

import ./checks { check }

const record_count = 1_000_000
const log_limit = 200_000

fn random_command(edit rng: Rng) -> Command {
  start = rng.below(record_count - 1000)
  span = Span(start, start + rng.below(1000))
  match rng.below(10) {
    0 => :add(span, rng.below(1000))
    1 => :fill(span, if rng.chance(0.5) { 0 } else { 1 << 60 })
    else => :transfer(start, rng.below(record_count), rng.below(1000))
  }
}

fn execute_in_both(edit store: Store, edit plain: Store, command: Command) {
  _ = store.execute(command)
  _ = plain.execute(command)
}

fn main() {
  settings = Settings { record_count, chain_limit: 20_000 }
  var store = Store(Settings { ..settings, log_limit }), plain = Store(settings)
  var rng = random.new(1)

  // Every record takes all of its eight bytes.
  execute_in_both(edit store, edit plain, :fill(Span(0, record_count), 1 << 60))
  for operations in [0, 1, 2, 3, 4, 5000, 10_000, 15_000, 20_000] {
    for done in 1..=30_000 {
      execute_in_both(edit store, edit plain, random_command(edit rng))
      if done % 100 == 0 {
        store.sync()
        check(store.log_size() <= log_limit, "the log stays within its limit")
      }
    }

    for threads in [1, 2, 4, 7] {
      recovered = Store.recover(store.disk(), threads)
      check(recovered.records == plain.records, "the same records come back")
      check(recovered.chain_costs() == store.chain_costs(), "the same chains come back")
    }

    store.cut_power_after(operations)
    store.checkpoint() catch PowerLost(_) {}
    store = Store.recover(store.crash(rng.next()), threads: 4)
    check(store.records == plain.records, "a power cut loses nothing that was saved")
    check(store.transactions == plain.transactions, "the same count of transactions comes back")
  }

  check(store.checkpointed_transactions() == plain.transactions, "the last checkpoint finished")
  check(store.disk().bytes.size <= 80 + 3 + 9 * record_count, "the space is given back")
}
