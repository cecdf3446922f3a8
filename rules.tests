// Runs random histories through the store and the plain model, and checks the rules in NOTES.md.

import random { Rng }

import ./chainlog { Command, Form, PowerLost, Settings, Store }
import ./journal { Journal }
import ./model { PlainChains }
import ./plans { Plan }
import ./replay
import ./workloads { random_command }

// What a store should hold.
data Expected {
  records: List<Int>,
  transactions: Int = 0,
  chains: PlainChains = PlainChains {},
  // The values that each logged command read, by its offset in the log.
  reads: Map<Int, Map<Int, Int>> = Map(),
}

fn Expected.new(settings: Settings) -> Expected {
  Expected { records: List.filled(settings.record_count, 0) }
}

fn random_settings(edit rng: Rng) -> Settings {
  Settings {
    record_count: [1, 4, 30, 130, 1100][rng.below(5)],
    chain_limit: [0, 8, 60, 2000, 1_000_000][rng.below(5)],
    steps_per_byte: [1, 32, 10_000][rng.below(3)],
  }
}

const preferences: [Form?; 3] = [none, :command, :results]

// Runs a command in both the store and the model.
fn execute(edit store: Store, edit expected: Expected, command: Command, prefer: Form?) {
  effect = model.effect_of(command, expected.records)
  offset = store.log_size()
  after = effect.applied_to(expected.records) else {
    expect store.execute(command, prefer) fails :overflow
    expect store.log_size() == offset
    return
  }

  receipt = store.execute(command, prefer)
  expect store.log_size() == offset + receipt.size
  is_over_limit = expected.chains.cost_with(command, effect) > store.settings().chain_limit
  match receipt.form {
    :command => {
      expect prefer != :results and not is_over_limit and not receipt.hit_limit
      expected.chains.add(command, effect)
      expected.reads[offset] = effect.reads
    }
    :results => {
      expect if receipt.hit_limit { is_over_limit } else { prefer != :command }
      for record, _ in effect.writes {
        if receipt.hit_limit or after[record] != expected.records[record] {
          expected.chains.cut(record)
        }
      }
    }
  }

  expected.records = after
  expected.transactions += 1
}

fn execute_some(edit store: Store, edit expected: Expected, edit rng: Rng, count: Int) {
  for _ in 0..count {
    command = random_command(edit rng, store.records.size)
    execute(edit store, edit expected, command, preferences[rng.below(3)])
  }
}

fn expect_same(store: Store, expected: Expected) {
  expect store.records == expected.records
  expect store.transactions == expected.transactions
  expect store.chain_costs().map(cost => Int(cost)).sorted() == expected.chains.needed_costs()
}

test "the same records come back, whatever the forms and the number of threads" (seed: u64) {
  var rng = random.new(seed)
  settings = random_settings(edit rng)
  commands = List.filled_by(30, _ => random_command(edit rng, settings.record_count))

  // The store chooses, or it's all commands, all results or a mixture.
  for choices in [preferences[0..1], preferences[1..2], preferences[2..3], preferences[..]] {
    var store = Store(settings), expected = Expected(settings)
    for command in commands {
      execute(edit store, edit expected, command, choices[rng.below(choices.size)])
    }

    expect_same(store, expected)
    store.sync()
    for threads in [1, 2, 3, 64] { expect_same(Store.recover(store.disk(), threads), expected) }
  }
}

test "just the needed chains are rerun, and each command sees what it first read" (seed: u64) {
  var rng = random.new(seed)
  settings = random_settings(edit rng)
  var store = Store(settings), expected = Expected(settings)
  execute_some(edit store, edit expected, edit rng, 60)
  store.sync()

  log = store.disk().bytes[journal.header_size..]
  offsets = expected.reads.keys()
  for threads in [1, 2, 3, 64] {
    plan = Plan(log, settings, threads)
    var steps_by_thread = List.filled(plan.shares.size, 0)
    for index, edit steps in steps_by_thread {
      _ = replay.replay_share(log, plan, index, (offset, records) => {
        reads = expected.reads.get(offset) else panic("no command was logged here")
        expect reads.all((record, value) => records[record] == value)
        steps += expected.chains.costs[offsets.find(offset) else panic("it was just found")]
      })
    }

    expect steps_by_thread.sum() == expected.chains.needed_costs().sum()
    if threads == 64 {
      // With threads to spare, each chain has one of its own.
      expect steps_by_thread.filter(steps => steps > 0).sorted() == expected.chains.needed_costs()
      expect steps_by_thread.all(steps => steps <= settings.chain_limit)
    }
  }
}

test "crash after crash, a sync is kept if it succeeded, and otherwise whole or not at all" (
  seed: u64,
) {
  var rng = random.new(seed)
  settings = random_settings(edit rng)
  var store = Store(settings), saved = Expected(settings)
  for _ in 0..8 {
    var latest = saved, is_confirmed = true
    execute_some(edit store, edit latest, edit rng, rng.below(12))
    store.cut_power_after(rng.below(6))
    store.sync() catch PowerLost(_) { is_confirmed = false }

    // A caller who carries on regardless mustn't harm the log.
    store.cut_power_after(0)
    _ = store.execute(:transfer(0, 0, 0))
    expect store.sync() fails PowerLost {}

    store = Store.recover(store.crash(rng.next()), threads: 1 + rng.below(4))
    if is_confirmed or store.transactions != saved.transactions { saved = latest }
    expect_same(store, saved)
  }
}

// A checksum stops accidents, but anyone can give bad entries a good one.
fn forged(entries: [u8], threads: chainlog.ThreadCount) -> Store {
  var forgery = Journal(Settings { record_count: 30, chain_limit: 1000 })
  forgery.unsynced.extend(entries)
  forgery.sync() catch _ { panic("the power is on") }
  Store.recover(forgery.disk, threads)
}

test "a forged command that overflows is reported" {
  // This doubles a record that holds the largest Int.
  entries = concat([[0, 15, 0], u64(Int.max_value()).le_bytes(), [0], [3, 0, 1, 4, 1]])
  expect forged(entries, each(1, 2)) fails :bad_entry(60)
}

test "a forged log is refused, or else recovers the same on any number of threads" (seed: u64) {
  var rng = random.new(seed), store = forged([], 1)
  var expected = Expected(store.settings())
  _ = store.execute(:transfer(0, 0, 0))
  execute_some(edit store, edit expected, edit rng, 10)
  store.sync()
  for _ in 0..20 {
    var entries = copy store.disk().bytes[journal.header_size..]
    at = rng.below(entries.size)
    entries[at] ^= u8(1) << rng.below(8)
    alone = some(forged(entries, 1).records) catch :bad_entry(_) { none }
    together = some(forged(entries, 4).records) catch :bad_entry(_) { none }
    expect alone == together
  }
}
