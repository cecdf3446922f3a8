// Slow and plain versions for the tests to compare with. They share the package's types, and call
// none of its functions.

import leb128 { zigzag }
import splitmix

import ./commands { Command }
import ./spans { Span }

pub fn records_in(footprint: [Span]) -> List<Int> {
  footprint.flat_map(span => List.filled_by(span.end - span.start, at => span.start + at))
}

// What a command did: the records that it looked at, and the values that it set.
pub data Effect { reads: Map<Int, Int> = Map(), writes: Map<Int, i128> = Map() }

fn Effect.look(edit self, records: [Int], record: Int) -> i128 {
  @reads[record] = records[record]
  records[record]
}

pub fn effect_of(command: Command, records: [Int]) -> Effect {
  var effect = Effect {}
  match command {
    :fill(span, value) => for at in span.start..span.end { effect.writes[at] = value }
    :add(span, amount) => for at in span.start..span.end {
      effect.writes[at] = effect.look(records, at) + amount
    }
    :scale(span, numerator, denominator) => for at in span.start..span.end {
      effect.writes[at] = nearest(effect.look(records, at) * numerator, denominator)
    }
    :duplicate(span, to) => for at in span.start..span.end {
      effect.writes[to + at - span.start] = effect.look(records, at)
    }
    :sort(span) => {
      var values = List<i128>()
      for at in span.start..span.end { values.push(effect.look(records, at)) }
      for rank, value in values.sorted() { effect.writes[span.start + rank] = value }
    }
    :transfer(from, to, amount) => {
      effect.writes[from] = effect.look(records, from)
      effect.writes[to] = effect.look(records, to)
      effect.writes.get_or_insert(from, 0) -= amount
      effect.writes.get_or_insert(to, 0) += amount
    }
    :sum(span, to) => {
      var sum = i128(0)
      for at in span.start..span.end { sum += effect.look(records, at) }
      effect.writes[to] = sum
    }
    :digest(span, rounds, to) => {
      var hash = u64(0)
      for at in span.start..span.end + rounds {
        value = if at < span.end { u64.wrap(effect.look(records, at)) } else { 0 }
        hash = splitmix.mix((hash +% splitmix.increment) ^ value)
      }

      effect.writes[to] = Int.wrap(hash)
    }
  }

  effect
}

fn nearest(numerator: i128, denominator: i128) -> i128 {
  if numerator < 0 { return -nearest(-numerator, denominator) }
  whole = numerator / denominator
  twice_rest = 2 * (numerator % denominator)
  if twice_rest > denominator or (twice_rest == denominator and whole % 2 == 1) {
    whole + 1
  } else {
    whole
  }
}

// The records after the effect, or none if a value doesn't fit.
pub fn Effect.applied_to(self, records: [Int]) -> List<Int>? {
  var after = copy records
  for record, value in @writes { after[record] = try Int.of(value) }
  after
}

pub fn cost_of(command: Command, effect: Effect) -> Int {
  1 + match command {
    :fill(_, _) => effect.writes.size
    :transfer(_, _, _) => 2
    :digest(_, rounds, _) => effect.reads.size + rounds
    :sort(_) => effect.reads.size * effect.reads.size.to_radix(2).size
    else => effect.reads.size
  }
}

pub fn command_entry(command: Command) -> List<u8> {
  numbers: List<u64> = match command {
    :fill(span, value) => with_span(1, span, [zigzag(value)])
    :add(span, amount) => with_span(2, span, [zigzag(amount)])
    :scale(span, numerator, denominator) =>
      with_span(3, span, [zigzag(numerator), u64(denominator)])
    :duplicate(span, to) => with_span(4, span, [u64(to)])
    :sort(span) => with_span(5, span, [])
    :transfer(from, to, amount) => [6, u64(from), u64(to), zigzag(amount)]
    :sum(span, to) => with_span(7, span, [u64(to)])
    :digest(span, rounds, to) => with_span(8, span, [u64(rounds), u64(to)])
  }

  var entry = List<u8>()
  for number in numbers { leb128.put(edit entry, number) }
  entry
}

fn with_span(tag: u64, span: Span, rest: List<u64>) -> List<u64> {
  first: List<u64> = [tag, u64(span.start), u64(span.end - span.start)]
  first + rest
}

// The entry that has the new value of each record that the command wrote, if it `is_logged`.
pub fn results_entry(command: Command, effect: Effect, is_logged: fn(Int) -> Bool) -> List<u8> {
  // Each end of a transfer has a run of its own, even if they're neighbors or the same record.
  var written = effect.writes.keys(), longest = 256
  if command is :transfer(from, to, _) {
    written = [from, to]
    longest = 1
  }

  logged = written.filter(is_logged)
  var entry: List<u8> = [0], at = 0, previous_end = 0
  while at < logged.size {
    start = logged[at]
    var size = 1, width = 1
    while size < longest and logged.get(at + size) == start + size { size += 1 }
    values = logged[at..at + size].filter_map(record => Int(try effect.writes.get(record)))
    while values.any(value => not -1 <= (value >> (8 * width - 1)) <= 0) { width += 1 }

    leb128.put(edit entry, u64(8 * size + width - 1))
    leb128.put_zigzag(edit entry, start - previous_end)
    for value in values { entry.extend(u64.wrap(value).le_bytes()[..width]) }
    at += size
    previous_end = start + size
  }

  entry.push(0)
  entry
}

fn values_entry(logged: [Int], records: [Int]) -> List<u8> {
  effect = Effect { writes: Map.of(logged, record => (record, i128(records[record]))) }
  results_entry(:fill(Span { start: 0, end: 0 }, 0), effect, _ => true)
}

// The entry that has these records' values, and isn't a transaction.
pub fn bare_cut_entry(logged: [Int], records: [Int]) -> List<u8> {
  concat([[9], values_entry(logged, records)])
}

pub fn checkpoint_entry(records: [Int]) -> List<u8> {
  all = List.filled_by(records.size, record => record)
  values_entry(all.filter(record => records[record] != 0), records)
}

// Every logged command has a label, which it shares with the rest of its chain.
pub data PlainChains {
  labels: List<Int> = [],
  costs: List<Int> = [],
  // The command that last wrote each record, unless the record's value has been logged since.
  writers: Map<Int, Int> = Map(),
}

fn PlainChains.labels_of(self, records: [Int]) -> Set<Int> {
  Set.of(records.filter_map(record => @labels[try @writers.get(record)]))
}

fn PlainChains.chain_cost(self, label: Int) -> Int {
  var total = 0
  for command, cost in @costs {
    if @labels[command] == label { total += cost }
  }

  total
}

// What the command's chain would cost, if it were added.
pub fn PlainChains.cost_with(self, command: Command, effect: Effect) -> Int {
  cost_of(command, effect) + @labels_of(effect.reads.keys()).keys().sum(label => @chain_cost(label))
}

pub fn PlainChains.add(edit self, command: Command, effect: Effect) {
  added = @labels.size
  joined = @labels_of(effect.reads.keys())
  for edit label in @labels {
    if joined.has(label) { label = added }
  }

  @labels.push(added)
  @costs.push(cost_of(command, effect))
  for record, _ in effect.writes { @writers[record] = added }
}

pub fn PlainChains.cut(edit self, record: Int) { _ = @writers.swap_remove(record) }

// The records whose values depend on a chain that costs more than this, in ascending order.
pub fn PlainChains.records_over(self, limit: Int) -> List<Int> {
  over = @labels_of(@writers.keys()).keys().filter(label => @chain_cost(label) > limit)
  @writers.keys().filter(record => over.any(label => @labels_of([record]).has(label))).sorted()
}

// The costs of the chains that some record's value depends on, in ascending order.
pub fn PlainChains.needed_costs(self) -> List<Int> {
  @labels_of(@writers.keys()).keys().map(label => @chain_cost(label)).sorted()
}

pub data Unreadable {}

data Reader { log: [u8], record_count: Size, at: Int = 0 }

fn Reader.number(edit self) -> u64 { leb128.read(@log, edit @at) else fail Unreadable {} }

fn Reader.signed(edit self) -> Int { leb128.from_zigzag(@number()) }

fn Reader.within(edit self, least: Int, most: Int) -> Int {
  number = @number()
  if least <= number <= most { Int(number) } else { fail Unreadable {} }
}

fn Reader.record(edit self) -> Int { @within(0, @record_count - 1) }

fn Reader.command(edit self, tag: u8) -> Command {
  if tag == 6 { return :transfer(@record(), @record(), @signed()) }
  start = @within(0, @record_count)
  size = @within(0, @record_count - start)
  span = Span { start, end: start + size }
  match tag {
    1 => :fill(span, @signed())
    2 => :add(span, @signed())
    3 => :scale(span, @signed(), @within(1, Int.max_value()))
    4 => :duplicate(span, @within(0, @record_count - size))
    5 => :sort(span)
    7 => :sum(span, @record())
    8 => :digest(span, @within(0, 1 << 56), @record())
    else => fail Unreadable {}
  }
}

// Each record of an entry of results, with its value.
fn Reader.results(edit self) -> List<(Int, Int)> {
  var found = List<(Int, Int)>(), record = i128(0)
  loop {
    shape = @within(0, 8 * 256 + 7)
    if shape == 0 { return found }
    if shape < 8 { fail Unreadable {} }
    record += @signed()
    for _ in 0..shape / 8 {
      if not 0 <= record < @record_count { fail Unreadable {} }
      bytes = @log.slice(@at, @at + shape % 8 + 1) else fail Unreadable {}
      var value = if bytes[bytes.size - 1] >= 0x80 { -1 } else { 0 }
      for byte in reverse bytes { value = 256 * value + byte }
      found.push((Int(record), value))
      @at += bytes.size
      record += 1
    }
  }
}

// What comes of running every entry of a log in turn.
pub data Replayed {
  records: List<Int>,
  transactions: Int = 0,
  chains: PlainChains = PlainChains {},
  // The offset of an entry that can't be read or is over the limit. If there's none, the offset of
  // the first command that overflows in a chain that's needed.
  bad_offset: Int? = none,
  // Whether a chain that's needed costs more than a lowered limit. That comes before an overflow.
  is_over_limit: Bool = false,
}

// If the limit `was_lowered`, the log may have bare cuts, and chains of any cost.
pub fn replayed(
  log: [u8],
  record_count: Size,
  chain_limit: Int,
  was_lowered: Bool = false,
) -> Replayed {
  var reader = Reader { log, record_count }, overflows = List<(Int, Int)>()
  var state = Replayed { records: List.filled(record_count, 0) }
  while log.get(reader.at) is some(tag) {
    offset = reader.at
    reader.at += 1
    is_bare_cut = was_lowered and tag == 9 and log.get(reader.at) == 0
    if is_bare_cut { reader.at += 1 }
    fits = state.run_entry(
      edit reader,
      if is_bare_cut { 0 } else { tag },
      chain_limit,
      was_lowered,
    ) catch Unreadable(_) {
      return Replayed { ..state, bad_offset: offset }
    }

    if not fits { overflows.push((state.chains.labels.size - 1, offset)) }
    if not is_bare_cut { state.transactions += 1 }
  }

  if state.chains.needed_costs().any(cost => cost > chain_limit) {
    return Replayed { ..state, is_over_limit: true }
  }

  needed = state.chains.labels_of(state.chains.writers.keys())
  for (command, offset) in overflows {
    if needed.has(state.chains.labels[command]) { return Replayed { ..state, bad_offset: offset } }
  }

  state
}

// Returns false if the entry is a command that overflows.
fn Replayed.run_entry(
  edit self,
  edit reader: Reader,
  tag: u8,
  chain_limit: Int,
  was_lowered: Bool,
) -> Bool {
  if tag == 0 {
    for (record, value) in reader.results() {
      @records[record] = value
      @chains.cut(record)
    }

    return true
  }

  // A digest that's over the limit is never rerun, so it only has to stay over it.
  var command = reader.command(tag)
  if command is :digest(span, rounds, to) and rounds > chain_limit {
    command = :digest(span, chain_limit, to)
  }

  effect = effect_of(command, @records)
  if not was_lowered and @chains.cost_with(command, effect) > chain_limit { fail Unreadable {} }
  @chains.add(command, effect)
  for record, value in effect.writes { @records[record] = Int.wrap(value) }
  effect.writes.all((record, value) => @records[record] == value)
}
