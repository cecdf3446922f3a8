// Runs a long history that's mostly transfers, with recoveries on real threads, and checks that it
// leaves the same disk, records and chains as the package's first version did.

import crc { crc32c }
import random { Rng }

import chainlog { Command, Settings, Span, Steps, Store }

const branches = 20
const branch_size = 5000
const accounts = branches * branch_size

fn random_command(edit rng: Rng, leaving_odds: F64) -> Command {
  start = rng.below(branches) * branch_size
  branch = Span(start, start + branch_size)
  to = if rng.chance(leaving_odds) { rng.below(accounts) } else { start + rng.below(branch_size) }
  match rng.below(2000) {
    0..=9 => :scale(branch, 10_001, 10_000)
    10..=14 => :sum(branch, accounts + rng.below(branch_size))
    15..=16 => :add(branch, 100_000)
    17 => :digest(branch, 100, accounts + branch_size)
    18 => :duplicate(branch, accounts)
    19 => :sort(Span(accounts, accounts + branch_size))
    else => :transfer(start + rng.below(branch_size), to, rng.below(10_000))
  }
}

fn fingerprint(chain_limit: Steps, leaving_odds: F64) -> Int {
  var store = Store(Settings { record_count: accounts + branch_size + 1, chain_limit })
  var rng = random.new(1), hash = 0
  for threads in [4, 1, 2, 3, 7] {
    for done in 1..=200_000 {
      _ = store.execute(random_command(edit rng, leaving_odds))
      if done % 100 == 0 { store.sync() }
    }

    for cost in store.chain_costs() { hash = hash *% 31 +% cost }
    store = Store.recover(store.crash(seed: 1), threads)
    for cost in store.chain_costs() { hash = hash *% 31 +% cost }
    for value in store.records { hash = hash *% 31 +% value }
  }

  hash ^ crc32c(0, store.disk().bytes)
}

data Changed { fingerprints: List<Int> }

fn main() {
  fingerprints: List<Int> = [
    fingerprint(400_000, 0.0),
    fingerprint(300_000, 0.05),
    fingerprint(50, 1.0),
  ]
  if fingerprints
      != [-7_234_092_769_833_974_231, -4_367_270_600_310_096_116, 1_388_088_386_582_446_574] {
    fail Changed { fingerprints }
  }
}
