// Recovers a large store on real threads, since in the other tests they take turns.

import random { Rng }

import chainlog { Command, Settings, Span, Store }

import ./checks { check }

const record_count = 1_000_000
const transactions = 30_000

fn random_command(edit rng: Rng) -> Command {
  size = 1 + rng.below(if rng.below(10) == 0 { 5000 } else { 20 })
  start = rng.below(record_count - size + 1)
  span = Span(start, start + size)
  elsewhere = rng.below(record_count - size + 1)
  match rng.below(8) {
    0 => :fill(span, rng.below(1000))
    1 => :add(span, rng.below(1000) - 500)
    2 => :scale(span, 2, 3)
    3 => :duplicate(span, elsewhere)
    4 => :sort(span)
    5 => :transfer(start, elsewhere, rng.below(1000))
    6 => :sum(span, elsewhere)
    else => :digest(span, rng.below(5000), elsewhere)
  }
}

fn main() {
  var first_records: List<Int>? = none
  for chain_limit in [0, 20_000, 1_000_000] {
    var store = Store(Settings { record_count, chain_limit }), rng = random.new(1)
    for _ in 0..transactions {
      _ = store.execute(random_command(edit rng)) catch :overflow { continue }
    }

    store.sync()
    expected = first_records else store.records
    check(chain_limit == 0 or store.chain_costs().size > 100, "every thread has chains to rerun")
    for threads in [1, 2, 4, 7, 32] {
      recovered = Store.recover(store.disk(), threads)
      check(recovered.records == expected, "the same records come back")
      check(recovered.chain_costs() == store.chain_costs(), "the same chains come back")
      check(recovered.chain_costs().all(cost => cost <= chain_limit), "no chain passes the limit")
    }

    if first_records is none { first_records = store.records }
  }
}
