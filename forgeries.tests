// Recovers logs that no store wrote. Each has to be refused, or else give what running its entries
// one by one gives.

import crc { crc32c }
import leb128 { zigzag }
import random { Rng }

import ./chainlog { Command, Form, Settings, SimulatedDisk, Span, Store, ThreadCount }
import ./headers { header_size, long_header_size }
import ./journal { Journal }
import ./model
import ./recovery { Tuning }
import ./workloads { random_command, random_span }

// A checksum stops accidents, but anyone can give bad entries a good one.
fn forged_journal(entries: [u8], settings: Settings, was_lowered: Bool) -> Journal {
  var forgery =
    Journal(if was_lowered { Settings { ..settings, chain_limit: 1 << 60 } } else { settings })
  forgery.unsynced.extend(entries)
  forgery.set_chain_limit(settings.chain_limit)
  forgery.sync() catch _ { panic("the power is on") }
  forgery
}

fn forged(
  entries: [u8],
  threads: ThreadCount,
  settings: Settings = Settings { record_count: 30, chain_limit: 1000 },
  was_lowered: Bool = false,
) -> Store {
  Store.recover(forged_journal(entries, settings, was_lowered).disk, threads)
}

fn disk_that_claims(record_count: Size) -> SimulatedDisk {
  var file = copy forged([], 1).disk().bytes
  file.store_le64(8, u64(record_count))
  file.store_le32(44, crc32c(0, file[..44]))
  SimulatedDisk(file)
}

test "a header with more records than any store could have is reported" {
  disk = disk_that_claims(each((1 << 48) + 1, 1 << 56))
  expect Store.recover(disk, each(1, 4)) fails :bad_header
  expect chainlog.settings_on(disk) fails :bad_header
}

test "a forged command that overflows is reported" {
  // This doubles a record that holds the largest Int.
  entries = concat([[0, 15, 0], u64(Int.max_value()).le_bytes(), [0], [3, 0, 1, 4, 1]])
  expect forged(entries, each(1, 2)) fails :bad_entry(60)
}

test "of two chains that overflow, the earlier is reported on any number of threads" {
  // Two records hold the largest Int, and a chain of its own adds 1 to each.
  most = u64(Int.max_value()).le_bytes()
  entries = concat([[0, 23, 0], most, most, [0], [2, 1, 2, 2], [2, 0, 1, 2]])
  expect forged(entries, each(1, 2, 3)) fails :bad_entry(68)
}

test "a forged log is refused, or else recovers the same on any number of threads" (seed: u64) {
  var rng = random.new(seed), store = forged([], 1)
  _ = store.execute(:transfer(0, 0, 0))
  for _ in 0..10 {
    prefer = [none, some(Form.command), some(Form.results)][rng.below(3)]
    _ = store.execute(random_command(edit rng, 30), prefer) catch :overflow { continue }
  }

  store.sync()
  for _ in 0..20 {
    var entries = copy store.disk().bytes[headers.header_size..]
    at = rng.below(entries.size)
    entries[at] ^= u8(1) << rng.below(8)
    alone = some(forged(entries, 1).records) catch :bad_entry(_) { none }
    together = some(forged(entries, 4).records) catch :bad_entry(_) { none }
    expect alone == together
  }
}

fn forged_with_checkpoint(
  checkpoint: [u8],
  covered: Size,
  log: [u8],
  threads: ThreadCount,
  settings: Settings = Settings { record_count: 30, chain_limit: 1000 },
) -> Store {
  var forgery = Journal(settings)
  forgery.save_checkpoint(checkpoint, covered) catch _ { panic("the power is on") }
  forgery.unsynced.extend(log)
  forgery.sync() catch _ { panic("the power is on") }
  Store.recover(forgery.disk, threads)
}

test "a checkpoint that isn't just one entry of results is reported" {
  // These are a command, two entries, an entry that runs into the log, and a record out of range.
  cases: List<(List<u8>, List<u8>)> = [
    ([5, 0, 1], []),
    ([0, 0, 0, 0], []),
    ([0, 8, 0], [7, 0]),
    ([0, 8, 60, 7, 0], []),
  ]
  for (checkpoint, log) in cases {
    expect forged_with_checkpoint(checkpoint, 1, log, each(1, 4)) fails :bad_entry(long_header_size)
  }
}

test "a count of transactions that no store could reach is reported" {
  expect forged_with_checkpoint([0, 0], 1 << 56, [0, 0], 1) fails :bad_header
}

test "a forged log that's over its limit is gone after the next sync" {
  settings = Settings { record_count: 30, chain_limit: 1000, log_limit: 1 }
  var store = forged([0, 0], 1, settings)
  store.sync()
  expect store.log_size() == 0 and store.checkpointed_transactions() == 1
}

const lowered = Settings { record_count: 30, chain_limit: 10 }

test "a chain may be over a lowered limit only if it's never rerun" {
  // This would take years, and it writes the first record.
  digest = model.command_entry(:digest(Span(0, 0), 1 << 56, 0))
  threads = each(1, 4)
  expect forged(digest, threads, lowered, was_lowered: true) fails :bad_header

  store = forged(concat([digest, [9, 0, 8, 0, 7, 0]]), threads, lowered, was_lowered: true)
  expect store.records[0] == 7 and store.transactions == 1 and store.chain_costs() == []
}

test "a bare cut is reported, unless it has results and is in a log whose limit was lowered" {
  expect forged([9, 0, 0], 1, lowered, was_lowered: true).transactions == 0
  expect forged([9, 0, 0], 1, lowered) fails :bad_entry(header_size)
  malformed: List<List<u8>> = [[9], [9, 0], [9, 9, 0, 0], [9, 5, 0, 1]]
  for entry in malformed {
    expect forged(entry, 1, lowered, was_lowered: true) fails :bad_entry(header_size)
  }

  var forgery = Journal(lowered)
  forgery.save_checkpoint([9, 0, 0], transactions: 1)
  forgery.unsynced.extend([0, 0])
  forgery.set_chain_limit(5)
  forgery.sync()
  expect Store.recover(forgery.disk, 1) fails :bad_entry(long_header_size)
}

// Writes well-formed entries, with every liberty that the format allows.
data Forger {
  rng: Rng,
  record_count: Size,
  may_overflow: Bool,
  has_bare_cuts: Bool = false,
  log: List<u8> = [],
}

// Now and then a varint is padded, which takes it off the shortcuts.
fn Forger.put(edit self, number: u64) {
  start = @log.size
  leb128.put(edit @log, number)
  size = if @rng.below(100) == 0 { 1 + @rng.below(leb128.max_size) } else { 1 }
  while @log.size - start < size {
    @log[@log.size - 1] |= 0x80
    @log.push(0)
  }
}

fn Forger.put_command(edit self, command: Command) {
  entry = model.command_entry(command)
  @log.push(entry[0])
  var at = 1
  while leb128.read(entry, edit at) is some(number) { @put(number) }
}

// The spans may overlap or go backward, and their values may be wider than they need.
fn Forger.put_results(edit self, spans: [Span]) {
  if @has_bare_cuts and @rng.chance(0.3) { @log.push(9) }
  @log.push(0)
  var previous_end = 0
  for span in spans {
    for start in span.start..span.end by 256 {
      (size, width) = (min(256, span.end - start), 1 + @rng.below(8))
      @put(u64(8 * size + width - 1))
      @put(zigzag(start - previous_end))
      for _ in 0..size {
        @log.extend(u64.wrap(@rng.below(2000) - 1000).le_bytes()[..width])
      }

      previous_end = start + size
    }
  }

  @put(0)
}

// Like entries come in bursts, so that there are batches to decode and sections to skip.
fn Forger.put_burst(edit self) {
  start = @rng.below(@record_count)
  size = min([2, 10, 200][@rng.below(3)], @record_count - start)
  kind = @rng.below(6)
  for _ in 0..1 + @rng.below(if kind <= 2 { 40 } else { 4 }) {
    (from, to) = (start + @rng.below(size), start + @rng.below(size))
    match kind {
      0 | 1 => @put_command(:transfer(from, to, Int.wrap(@rng.next()) >> (30 + @rng.below(34))))
      2 => @put_results([Span.single(from), Span.single(to)])
      3 if @rng.below(10) == 0 => @put_results([Span(0, @record_count)])
      3 => @put_results(List.filled_by(@rng.below(4), _ => random_span(edit @rng, @record_count)))
      else => {
        command = random_command(edit @rng, @record_count)
        if @may_overflow or is_tame(command) { @put_command(command) }
      }
    }
  }
}

fn is_tame(command: Command) -> Bool {
  match command {
    :fill(_, number) | :add(_, number) | :scale(_, number, _) | :transfer(_, _, number) =>
      -5 < number < 5
    :duplicate(_, _) | :sort(_) | :sum(_, _) => true
    :digest(_, _, _) => false
  }
}

fn long_forgery(edit rng: Rng, has_bare_cuts: Bool = false) -> (List<u8>, Settings) {
  settings = Settings {
    record_count: [1, 30, 64, 130, 512, 1100][rng.below(6)],
    chain_limit: if rng.below(8) == 0 { rng.below(2000) } else { 100_000 },
  }

  var forger = Forger {
    rng: random.new(rng.next()),
    record_count: settings.record_count,
    may_overflow: rng.below(4) == 0,
    has_bare_cuts,
  }

  for _ in 0..40 { forger.put_burst() }

  var log = take forger.log
  at = rng.below(log.size)
  match rng.below(8) {
    0 | 1 => log[at] ^= u8(1) << rng.below(8)
    2 => log.remove_range(at, at + rng.below(min(20, log.size - at)))
    3 => log.truncate(at)
    else => {}
  }

  (log, settings)
}

type Outcome = recovered(records: List<Int>, transactions: Int, costs: List<Int>) | refused(Int)

fn recovered_whole(
  log: [u8],
  settings: Settings,
  threads: ThreadCount,
  was_lowered: Bool,
) -> Outcome {
  store = forged(log, threads, settings, was_lowered) catch :bad_entry(at) {
    return :refused(at - header_size)
  }

  :recovered(store.records, store.transactions, store.chain_costs().map(cost => Int(cost)).sorted())
}

// Short sections give this log as many eras as one of millions of entries would have.
fn recovered_in_sections(
  log: [u8],
  settings: Settings,
  threads: ThreadCount,
  section_size: Size,
  was_lowered: Bool,
) -> Outcome {
  forgery = forged_journal(log, settings, was_lowered)
  tuning = Tuning { section_size, shares_any_size: true }
  found = recovery.recover(forgery, threads, tuning) catch :bad_entry(at) {
    return :refused(at - header_size)
  }

  :recovered(
    found.records,
    found.transactions,
    found.chains.needed().map(chain => Int(chain.cost)).sorted(),
  )
}

// Returns how many transactions the forgery has, unless it's refused.
fn expect_plain_outcome(
  log: [u8],
  settings: Settings,
  edit rng: Rng,
  was_lowered: Bool = false,
) -> Int? {
  plain = model.replayed(log, settings.record_count, settings.chain_limit, was_lowered)
  if plain.is_over_limit {
    for threads in [1, 2, 5] {
      expect forged(log, threads, settings, was_lowered) fails :bad_header
      expect recovered_in_sections(
        log,
        settings,
        threads,
        1 + rng.below(40),
        was_lowered,
      ) fails :bad_header
    }

    return none
  }

  for threads in [1, 2, 5] {
    for outcome in [
      recovered_whole(log, settings, threads, was_lowered),
      recovered_in_sections(log, settings, threads, 1 + rng.below(40), was_lowered),
    ] {
      if plain.bad_offset is some(offset) {
        expect outcome == :refused(offset)
      } else {
        expect outcome == :recovered(plain.records, plain.transactions, plain.chains.needed_costs())
      }
    }
  }

  if plain.bad_offset is none { plain.transactions } else { none }
}

fn check_long_forgery(seed: u64) -> Int? {
  var rng = random.new(seed)
  (log, settings) = long_forgery(edit rng)
  expect_plain_outcome(log, settings, edit rng)
}

test "a long forgery is refused or recovered just as a plain replay says" (seed: u64) {
  _ = check_long_forgery(seed)
}

test "a long forgery with a lowered limit is treated as a plain replay says" (seed: u64) {
  var rng = random.new(seed)
  (log, settings) = long_forgery(edit rng, has_bare_cuts: true)

  // The limit is just what the costliest needed chain takes, or else a step too low.
  costs = model.replayed(log, settings.record_count, 5000, was_lowered: true).chains.needed_costs()
  chain_limit = max((costs.max() else 0) - Int(rng.chance(0.2)), 0)
  _ = expect_plain_outcome(log, Settings { ..settings, chain_limit }, edit rng, was_lowered: true)
}

test "a long forgery after a checkpoint is treated as a plain replay says" (seed: u64) {
  var rng = random.new(seed)
  (log, settings) = long_forgery(edit rng)
  var forger = Forger { rng, record_count: settings.record_count, may_overflow: false }
  forger.put_results([Span(0, settings.record_count)])
  checkpoint = take forger.log

  plain = model.replayed(concat([checkpoint, log]), settings.record_count, settings.chain_limit)
  for threads in [1, 5] {
    store = forged_with_checkpoint(checkpoint, 1000, log, threads, settings) catch :bad_entry(at) {
      expect plain.bad_offset == at - long_header_size
      continue
    }

    expect plain.bad_offset is none and store.records == plain.records
    expect store.transactions == 1000 + plain.transactions - 1 and store.log_size() == log.size
    expect store.chain_costs().map(cost => Int(cost)).sorted() == plain.chains.needed_costs()
  }
}

test "some long forgeries are refused, and many are recovered with hundreds of entries" {
  outcomes = List.filled_by(12, seed => check_long_forgery(u64(seed)))
  expect outcomes.count(outcome => outcome is none) >= 2
  expect outcomes.count(outcome => (outcome else 0) >= 300) >= 4
}

// Those forgeries seldom have more than one chain that overflows.
test "however many chains overflow, the first needed one is reported" (seed: u64) {
  var rng = random.new(seed)
  settings = Settings { record_count: 1100, chain_limit: 100_000 }
  var log = List<u8>()
  for _ in 0..30 {
    start = rng.below(settings.record_count - 20)
    span = Span(start, start + 1 + rng.below(20))
    log.extend(model.command_entry(:fill(span, Int.max_value() - rng.below(4))))
    log.extend(model.command_entry(:add(span, 1)))
  }

  _ = expect_plain_outcome(log, settings, edit rng)
}
