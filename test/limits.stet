// Raises and lowers the chain limit of a million records, and recovers on real threads. A second
// store runs the same commands, and keeps its limit.

import random { Rng }

import chainlog { Command, Settings, Span, Store }

import ./checks { check }

const branches = 100
const branch_size = 10_000
const record_count = branches * branch_size

fn random_command(edit rng: Rng) -> Command {
  start = rng.below(branches) * branch_size
  to = if rng.below(2000) == 0 { rng.below(record_count) } else { start + rng.below(branch_size) }
  if rng.below(200) == 0 {
    return :add(Span(start, start + branch_size), rng.below(1000))
  }

  :transfer(start + rng.below(branch_size), to, rng.below(1000))
}

fn main() {
  settings = Settings { record_count, chain_limit: 100_000 }
  var store = Store(settings), plain = Store(settings), rng = random.new(1), cuts = 0
  for limit in [Int.max_value(), 200_000, 30_000, 2, 5_000_000, 60_000, 0, 100_000] {
    for done in 1..=100_000 {
      command = random_command(edit rng)
      _ = store.execute(command)
      _ = plain.execute(command)
      if done % 100 == 0 { store.sync() }
    }

    before = store.chain_costs()
    store.set_chain_limit(limit)
    kept = before.filter(cost => cost <= limit)
    check(store.chain_costs() == kept, "just the chains over the limit are cut")
    cuts += Int(kept.size < before.size)

    store.sync()
    disk = store.crash(seed: 1)
    for threads in [1, 2, 7] {
      recovered = Store.recover(copy disk, threads)
      check(recovered.records == plain.records, "the same records come back")
      check(recovered.transactions == plain.transactions, "the same count comes back")
      check(recovered.settings().chain_limit == limit, "the latest limit comes back")
      check(recovered.chain_costs() == kept, "the same chains come back")
    }

    store = Store.recover(disk, threads: 4)
  }

  check(cuts == 5, "each lower limit had a chain to cut")
  check(store.checkpointed_transactions() == 0, "no checkpoint is taken unasked")
}
