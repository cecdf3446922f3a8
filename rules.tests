// Runs random histories through the store and the plain model, and checks the rules in NOTES.md.

import random { Rng }

import ./chainlog { Command, Form, LogLimit, PowerLost, Receipt, Settings, Span, Steps, Store }
import ./headers
import ./model { PlainChains }
import ./plans { Plan }
import ./replay
import ./samples { after_crash, checkpointed_disk_bound, save }
import ./surveys { Survey }
import ./workloads { random_command }

// What a store should hold.
data Expected {
  settings: Settings,
  records: List<Int>,
  transactions: Int = 0,
  covered: Int = 0,
  checkpoint_entry: List<u8> = [],
  log: List<u8> = [],
  has_anything_to_save: Bool = false,
  chains: PlainChains = PlainChains {},
  // The values that each logged command read, by its offset in the log.
  reads: Map<Int, Map<Int, Int>> = Map(),
}

fn Expected.new(settings: Settings) -> Expected {
  Expected { settings, records: List.filled(settings.record_count, 0) }
}

fn Expected.checkpoint(edit self) {
  self = Expected {
    settings: @settings,
    records: @records,
    transactions: @transactions,
    covered: @transactions,
    checkpoint_entry: if @transactions == 0 { [] } else { model.checkpoint_entry(@records) },
  }
}

fn random_settings(edit rng: Rng) -> Settings {
  Settings {
    record_count: [1, 4, 30, 130, 1100][rng.below(5)],
    chain_limit: [0, 8, 60, 2000, 1_000_000][rng.below(5)],
    steps_per_byte: [1, 32, 10_000][rng.below(3)],
  }
}

const preferences: [Form?; 3] = [none, :command, :results]

// Runs a command in both the store and the model.
fn execute(edit store: Store, edit expected: Expected, command: Command, prefer: Form?) {
  effect = model.effect_of(command, expected.records)
  offset = store.log_size()
  after = effect.applied_to(expected.records) else {
    expect store.execute(command, prefer) fails :overflow
    expect store.log_size() == offset
    return
  }

  settings = expected.settings
  var entry = model.command_entry(command)
  changes =
    model.results_entry(command, effect, record => after[record] != expected.records[record])
  saved = changes.size - entry.size
  is_worth_it = saved * settings.steps_per_byte >= model.cost_of(command, effect)
  wants_command = if prefer is some(form) { form == :command } else { is_worth_it }
  hit_limit = wants_command and expected.chains.cost_with(command, effect) > settings.chain_limit
  form: Form = if wants_command and not hit_limit { :command } else { :results }
  match form {
    :command => {
      expected.chains.add(command, effect)
      expected.reads[offset] = effect.reads
    }
    :results => {
      logged = Set.of(effect.writes.keys().filter(record => {
        is_changed = after[record] != expected.records[record]
        is_changed or (hit_limit and expected.chains.writers.has(record))
      }))

      entry = model.results_entry(command, effect, record => logged.has(record))
      for record in logged { expected.chains.cut(record) }
    }
  }

  expect store.execute(command, prefer) == Receipt { form, size: entry.size, hit_limit }
  expect store.log_size() == offset + entry.size
  expected.log.extend(entry)
  expected.records = after
  expected.transactions += 1
  expected.has_anything_to_save = true
}

fn execute_some(edit store: Store, edit expected: Expected, edit rng: Rng, count: Int) {
  for _ in 0..count {
    command = random_command(edit rng, store.records.size)
    execute(edit store, edit expected, command, preferences[rng.below(3)])
  }
}

fn expect_same_in_memory(store: Store, expected: Expected) {
  expect store.settings() == expected.settings
  expect store.records == expected.records
  expect store.transactions == expected.transactions
  expect store.chain_costs().map(cost => Int(cost)).sorted() == expected.chains.needed_costs()
  expect store.log_size() == expected.log.size
  expect store.checkpointed_transactions() == expected.covered
}

fn expect_same(store: Store, expected: Expected) {
  expect_same_in_memory(store, expected)
  if expected.covered == 0 and store.settings().log_limit is none {
    expect expected.log.starts_with(store.disk().bytes[headers.header_size..])
  }
}

test "the same records come back, whatever the forms and the number of threads" (seed: u64) {
  var rng = random.new(seed)
  settings = random_settings(edit rng)
  commands = List.filled_by(30, _ => random_command(edit rng, settings.record_count))

  // The store chooses, or it's all commands, all results or a mixture.
  for choices in [preferences[0..1], preferences[1..2], preferences[2..3], preferences[..]] {
    var store = Store(settings), expected = Expected(settings)
    for command in commands {
      execute(edit store, edit expected, command, choices[rng.below(choices.size)])
    }

    expect_same(store, expected)
    store.sync()
    for threads in [1, 2, 3, 64] { expect_same(Store.recover(store.disk(), threads), expected) }
  }
}

test "a small bank's business is logged and recovered as the model says" (seed: u64) {
  var rng = random.new(seed)
  branches = [Span(0, 150), Span(150, 300)]
  settings = Settings { record_count: 452, chain_limit: 200 + rng.below(2000) }
  var store = Store(settings), expected = Expected(settings)
  for branch in branches {
    execute(edit store, edit expected, :fill(branch, 1_000_000), none)
  }

  for day in 0..4 {
    var commands = List<Command>()
    for _ in 0..25 {
      start = branches[rng.below(2)].start
      to = if rng.below(20) == 0 { rng.below(300) } else { start + rng.below(150) }
      commands.push(:transfer(start + rng.below(150), to, rng.below(10_000)))
    }

    for branch in branches {
      commands.extend([:scale(branch, 10_001, 10_000), :sum(branch, 450)])
    }

    audited = branches[day % 2]
    commands.extend([:add(audited, -25), :digest(audited, 200, 451)])
    commands.extend([:duplicate(audited, 300), :sort(Span(300, 450))])
    for command in commands { execute(edit store, edit expected, command, none) }
    store.sync()
    store = after_crash(store, threads: 1 + rng.below(4), seed)
    expect_same(store, expected)
  }
}

test "just the needed chains are rerun, and each command sees what it first read" (seed: u64) {
  var rng = random.new(seed)
  settings = random_settings(edit rng)
  var store = Store(settings), expected = Expected(settings)
  execute_some(edit store, edit expected, edit rng, 60)
  store.sync()

  log = store.disk().bytes[headers.header_size..]
  offsets = expected.reads.keys()
  for threads in [1, 2, 3, 64] {
    survey = Survey(log, settings, uses_two_threads: threads > 2, section_size: 1 + rng.below(30))
    plan = Plan(log, survey.chains, survey.history, threads)
    expect replay.recover_records(log, plan) == expected.records
    var steps_by_thread = List.filled(plan.shares.size, 0)
    for index, edit steps in steps_by_thread {
      _ = replay.replay_share(log, plan, index, (offset, workspace) => {
        reads = expected.reads.get(offset) else panic("no command was logged here")
        expect reads.all((record, value) => workspace.records(Span.single(record)) == [value])
        steps += expected.chains.costs[offsets.find(offset) else panic("it was just found")]
      })
    }

    expect steps_by_thread.sum() == expected.chains.needed_costs().sum()
    if threads == 64 {
      // With threads to spare, each chain has one of its own.
      expect steps_by_thread.filter(steps => steps > 0).sorted() == expected.chains.needed_costs()
      expect steps_by_thread.all(steps => steps <= settings.chain_limit)
    }
  }
}

// Whether there's more than a long header and the entries that it counts.
fn has_unused_space(file: [u8]) -> Bool {
  file.size > headers.long_header_size + Int(file.load_le64(32))
}

// Asks for a sync or a checkpoint, and returns whether it succeeded. Either way, `expected` becomes
// what the store was saving.
fn try_save(edit store: Store, edit expected: Expected, wants_checkpoint: Bool) -> Bool {
  before = copy expected
  is_over_limit = store.settings().log_limit is some(limit) and expected.log.size > limit
  must_be_tight = store.settings().log_limit is not none and expected.has_anything_to_save
  takes_checkpoint =
    wants_checkpoint or is_over_limit or (must_be_tight and has_unused_space(store.disk().bytes))
  if takes_checkpoint { expected.checkpoint() }
  expected.has_anything_to_save = false

  save(edit store, wants_checkpoint) catch PowerLost(_) {
    expect_same_in_memory(store, before)
    return false
  }

  expect_same(store, expected)
  expect store.disk().bytes.ends_with(expected.log)
  if store.settings().log_limit is some(limit) { expect store.log_size() <= limit }
  if must_be_tight {
    expect store.disk().bytes[headers.long_header_size..]
      == expected.checkpoint_entry + expected.log
  }

  if takes_checkpoint {
    expect store.disk().bytes.size <= checkpointed_disk_bound(expected.records)
  }

  true
}

// What may happen between one crash and the next.
data Odds {
  most_saves: Size,
  // The chance that a save is a checkpoint, and not a sync.
  checkpoint: F64,
  // The chance that the power fails, after fewer than `power_cut_within` disk operations.
  power_cut: F64,
  power_cut_within: Size,
}

// Crashes a store again and again, and checks that it comes back as last saved, or else with all
// that a failed save was saving. `work` changes the store and the model before each save.
fn check_crashes(
  edit rng: Rng,
  settings: Settings,
  odds: Odds,
  work: fn(edit Store, edit Expected, edit Rng),
) {
  var store = Store(settings), saved = Expected(settings)
  for _ in 0..8 {
    var latest = saved
    if rng.chance(odds.power_cut) { store.cut_power_after(rng.below(odds.power_cut_within)) }
    for _ in 0..1 + rng.below(odds.most_saves) {
      work(edit store, edit latest, edit rng)
      if not try_save(edit store, edit latest, rng.chance(odds.checkpoint)) { break }
      saved = latest
    }

    // A caller who carries on regardless mustn't harm the disk, and none of this may be recovered.
    store.set_chain_limit(rng.below(100))
    store.cut_power_after(0)
    _ = store.execute(:transfer(0, 0, 0))
    expect store.checkpoint() fails PowerLost {}
    expect store.sync() fails PowerLost {}

    store = after_crash(store, threads: [1, 2, 3, 4, 64][rng.below(5)], seed: rng.next())
    if (store.settings(), store.transactions, store.checkpointed_transactions(), store.log_size())
        != (saved.settings, saved.transactions, saved.covered, saved.log.size) {
      saved = latest
    }

    expect_same(store, saved)
    expect store.chain_costs().all(cost => cost <= saved.settings.chain_limit)
  }
}

test "crash after crash, a sync is kept if it succeeded, and otherwise whole or not at all" (
  seed: u64,
) {
  var rng = random.new(seed)
  settings = random_settings(edit rng)
  odds = Odds { most_saves: 1, checkpoint: 0.0, power_cut: 1.0, power_cut_within: 6 }
  check_crashes(edit rng, settings, odds, (edit store, edit expected, edit dice) => {
    execute_some(edit store, edit expected, edit dice, dice.below(12))
  })
}

test "whenever checkpoints are taken or cut short, the store comes back as saved" (seed: u64) {
  var rng = random.new(seed)
  log_limit: LogLimit? = [none, none, some(0), some(30), some(3000)][rng.below(5)]
  settings = Settings { ..random_settings(edit rng), log_limit }
  odds = Odds { most_saves: 3, checkpoint: 0.5, power_cut: 0.75, power_cut_within: 30 }
  check_crashes(edit rng, settings, odds, (edit store, edit expected, edit dice) => {
    execute_some(edit store, edit expected, edit dice, dice.below(6))
  })
}

// Sets the limit in both the store and the model, often to just about what a chain costs.
fn set_random_limit(edit store: Store, edit expected: Expected, edit rng: Rng) {
  limit: Steps = if rng.choice(expected.chains.needed_costs()) is some(cost) and rng.chance(0.5) {
    cost - rng.below(2)
  } else {
    [0, 8, 60, 2000, 1_000_000, Int.max_value()][rng.below(6)]
  }

  over = expected.chains.records_over(limit)
  if not over.is_empty() {
    expected.log.extend(model.bare_cut_entry(over, expected.records))
  }

  for record in over { expected.chains.cut(record) }
  if limit != expected.settings.chain_limit { expected.has_anything_to_save = true }
  expected.settings.chain_limit = limit

  store.set_chain_limit(limit)
  expect_same_in_memory(store, expected)
}

test "however the chain limit changes, the store comes back as saved, and within it" (seed: u64) {
  var rng = random.new(seed)
  log_limit: LogLimit? = [none, none, none, some(0), some(300)][rng.below(5)]
  settings = Settings { ..random_settings(edit rng), log_limit }
  odds = Odds { most_saves: 3, checkpoint: 0.2, power_cut: 0.5, power_cut_within: 16 }
  check_crashes(edit rng, settings, odds, (edit store, edit expected, edit dice) => {
    for _ in 0..dice.below(4) {
      execute_some(edit store, edit expected, edit dice, dice.below(3) * dice.below(5))
      set_random_limit(edit store, edit expected, edit dice)
    }
  })
}
