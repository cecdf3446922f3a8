// The operations that a transaction can run. Which records a command reads and writes, and what it
// costs, follow from the command alone. So recovery can find the chains without running anything.

import sorted/numbers { sort_ints, sorted_copy }

import ./arithmetic { Denominator, digest, fits_int, total, try_add, try_scale }
import ./spans { Span }

pub type Command =
  // Sets each record to the value, without reading it.
  | fill(span: Span, value: Int)
  | add(span: Span, amount: Int)
  // Multiplies each record by a fraction, and rounds to the nearest integer, or the even one at a
  // tie.
  | scale(span: Span, numerator: Int, denominator: Denominator)
  // Copies the records so that they start at `to`. The two places may overlap.
  | duplicate(span: Span, to: Size)
  // Puts the records in ascending order.
  | sort(span: Span)
  // Takes the amount from one record and adds it to another. A record may go below zero.
  | transfer(from: Size, to: Size, amount: Int)
  // Sets the record `to` to the records' total.
  | sum(span: Span, to: Size)
  // Sets the record `to` to a hash of the records, which is mixed `rounds` more times. The hash is
  // SplitMix64, so it isn't for secrets.
  | digest(span: Span, rounds: Size, to: Size)

pub type Refusal = no_such_record | overflow

pub Refusal is Shown {
  fn text(self) -> Text {
    match self {
      :no_such_record => "the command names a record that the store doesn't have"
      :overflow => "a result of the command doesn't fit in 64 bits"
    }
  }
}

// Whether a store of this size has every record that the command names.
pub fn Command.fits(self, record_count: Size) -> Bool {
  match self {
    :fill(span, _) | :add(span, _) | :scale(span, _, _) | :sort(span) => span.end <= record_count
    :duplicate(span, to) => span.end <= record_count and to + span.size() <= record_count
    :transfer(from, to, _) => from < record_count and to < record_count
    :sum(span, to) | :digest(span, _, to) => span.end <= record_count and to < record_count
  }
}

// What each command means: the value that it leaves in a record, if numbers had no limit.
pub spec fn Command.value_after(self, records: [Int], record: Int) -> Int {
  require 0 <= record < records.size <= 1 << 56, @fits(records.size)

  value = records[record]
  match self {
    :fill(span, filler) if span.has(record) => filler
    :add(span, amount) if span.has(record) => value + amount
    :scale(span, numerator, denominator) if span.has(record) =>
      arithmetic.nearest(value * numerator, denominator)
    :duplicate(span, to) if to <= record < to + span.size() => records[span.start + record - to]
    :sort(span) if span.has(record) =>
      sorted_copy(records[span.start..span.end])[record - span.start]
    :transfer(from, to, amount) if record == from and from != to => value - amount
    :transfer(from, to, amount) if record == to and from != to => value + amount
    :sum(span, to) if record == to => records[span.start..span.end].sum()
    :digest(span, rounds, to) if record == to =>
      Int.wrap(arithmetic.remixed(arithmetic.hash_of(records[span.start..span.end]), rounds))
    else => value
  }
}

// Whether the command fits the first records, and turns them into the second.
pub spec fn Command.gives(self, before: [Int], after: [Int]) -> Bool {
  after.size == before.size
    and @fits(before.size)
    and every record in 0..before.size { after[record] == @value_after(before, record) }
}

// Whether the command fits the records, but would leave one with over 64 bits.
pub spec fn Command.overflows(self, records: [Int]) -> Bool {
  @fits(records.size)
    and any record in 0..records.size { not fits_int(@value_after(records, record)) }
}

// The records that the command's results depend on.
internal fn Command.reads(self) -> [Span; 2] {
  proved require @fits(1 << 56)
  claim never panics
  claim every record: Size { covers(result, record) == @reads_record(record) }
  claim every count: Size {
    if @fits(count) { result[0].end <= count and result[1].end <= count }
  }

  match self {
    :fill(_, _) => [spans.empty, spans.empty]
    :add(span, _) | :scale(span, _, _) | :duplicate(span, _) | :sort(span) => [span, spans.empty]
    :sum(span, _) | :digest(span, _, _) => [span, spans.empty]
    :transfer(from, to, _) => [Span.single(from), Span.single(to)]
  }
}

// The records that the command sets, whether or not that changes them.
internal fn Command.writes(self) -> [Span; 2] {
  proved require @fits(1 << 56)
  claim never panics
  claim every record: Size { covers(result, record) == @writes_record(record) }

  match self {
    :fill(span, _) | :add(span, _) | :scale(span, _, _) | :sort(span) => [span, spans.empty]
    :duplicate(span, to) => [Span(to, to + span.size()), spans.empty]
    :sum(_, to) | :digest(_, _, to) => [Span.single(to), spans.empty]
    :transfer(from, to, _) => [Span.single(from), Span.single(to)]
  }
}

spec fn covers(footprint: [Span; 2], record: Int) -> Bool {
  footprint[0].start <= record < footprint[0].end or footprint[1].start <= record < footprint[1].end
}

pub spec fn Command.reads_record(self, record: Int) -> Bool {
  match self {
    :fill(_, _) => false
    :add(span, _) | :scale(span, _, _) | :duplicate(span, _) | :sort(span) =>
      span.start <= record < span.end
    :sum(span, _) | :digest(span, _, _) => span.start <= record < span.end
    :transfer(from, to, _) => record == from or record == to
  }
}

pub spec fn Command.writes_record(self, record: Int) -> Bool {
  match self {
    :fill(span, _) | :add(span, _) | :scale(span, _, _) | :sort(span) =>
      span.start <= record < span.end
    :duplicate(span, to) => to <= record < to + span.end - span.start
    :sum(_, to) | :digest(_, _, to) => record == to
    :transfer(from, to, _) => record == from or record == to
  }
}

// A command fits just if the store has each record that it touches. Only an empty span can be out
// of range without touching one.
pub proof fn fits_what_it_touches(command: Command, record_count: Size) {
  spec has_all = every record: Int {
    if command.reads_record(record) or command.writes_record(record) { record < record_count }
  }

  spec span = span_of(command)
  claim if span.size() > 0 or command is :transfer(_, _, _) {
    command.fits(record_count) == has_all
  }

  prove span.size() == 0
    or command.reads_record(span.end - 1)
    or command.writes_record(span.end - 1)
  prove match command {
    :duplicate(_, to) => span.size() == 0 or command.writes_record(to + span.size() - 1)
    :transfer(from, to, _) => command.writes_record(from) and command.writes_record(to)
    :sum(_, to) | :digest(_, _, to) => command.writes_record(to)
    else => true
  }
}

spec fn span_of(command: Command) -> Span {
  match command {
    :fill(span, _) | :add(span, _) | :scale(span, _, _) | :duplicate(span, _) | :sort(span) => span
    :sum(span, _) | :digest(span, _, _) => span
    :transfer(_, _, _) => spans.empty
  }
}

// A command writes the same values, or overflows alike, on any records that agree in its `reads`.
pub proof fn depends_only_on_reads(command: Command, first: [Int], second: [Int]) {
  require first.size == second.size, command.fits(first.size)
  require every record in 0..first.size {
    if command.reads_record(record) { first[record] == second[record] }
  }

  claim every record in 0..first.size {
    if command.writes_record(record) {
      command.value_after(first, record) == command.value_after(second, record)
    }
  }

  claim command.overflows(first) == command.overflows(second)
}

internal const transfer_cost = Command.transfer(0, 0, 0).cost()

// The steps that running the command is counted as: one to start it, and one for each record that
// it visits, round that it mixes or comparison that it may make.
pub fn Command.cost(self) -> Int {
  // If a command were free, a chain of any length could stay within the limit.
  claim result >= 1

  1 + match self {
    :fill(span, _) | :add(span, _) | :scale(span, _, _) => span.size()
    :duplicate(span, _) | :sum(span, _) => span.size()
    :sort(span) => span.size() * u64(span.size()).bit_width()
    :transfer(_, _, _) => 2
    :digest(span, rounds, _) => span.size() + rounds
  }
}

// Whether it's plain, without running the command, that it writes a single span and changes each of
// the first records of it, unless it's refused.
internal fn Command.surely_changes_first(self, count: Size, records: [Int]) -> Bool {
  proved require @fits(records.size) and count <= @writes()[0].size()
  claim if result { @writes()[1] == spans.empty }
  claim if result {
    every record in @writes()[0].start..@writes()[0].start + count {
      @value_after(records, record) != records[record]
    }
  }

  match self {
    :fill(span, value) => not records[span.start..span.start + count].has(value)
    :add(_, amount) => amount != 0
    :scale(span, numerator, denominator) => {
      arithmetic.scale_surely_changes(
        records[span.start..span.start + count],
        numerator,
        denominator,
      )
    }
    else => false
  }
}

internal fn Command.run(self, edit records: [Int]) fails Refusal {
  require @fits(records.size)

  claim if succeeds {
    @gives(old records, records)
  } else {
    fails :overflow and records == old records
  }

  claim fails == @overflows(old records)

  // A change outside `writes` would be missing from the log.
  claim records.size == old records.size
  claim every record in 0..records.size {
    @writes_record(record) or records[record] == (old records)[record]
  }

  proof overflow_by_kind(self, records)
  match self {
    :fill(span, value) => records[span.start..span.end].fill(value)
    :add(span, amount) => if not try_add(edit records[span.start..span.end], amount) {
      fail :overflow
    }
    :scale(span, numerator, denominator) => {
      if not try_scale(edit records[span.start..span.end], numerator, denominator) {
        fail :overflow
      }
    }
    :duplicate(span, to) => records.copy_items(span.start, to, span.size())
    :sort(span) => sort_ints(edit records[span.start..span.end])
    :transfer(from, to, amount) => transfer(edit records, from, to, amount)
    :sum(span, to) => records[to] = total(records[span.start..span.end]) else fail :overflow
    :digest(span, rounds, to) => records[to] = digest(records[span.start..span.end], rounds)
  }
}

pub inline fn transfer(edit records: [Int], from: Size, to: Size, amount: Int) fails Refusal {
  if from == to { return }
  debited = records[from].checked_sub(amount) else fail :overflow
  credited = records[to].checked_add(amount) else fail :overflow
  records[from] = debited
  records[to] = credited
}

proof fn overflow_by_kind(command: Command, records: [Int]) {
  require command.fits(records.size)
  claim command.overflows(records) == match command {
    :add(span, amount) => any value in records[span.start..span.end] {
      not fits_int(value + amount)
    }
    :scale(span, numerator, denominator) => any value in records[span.start..span.end] {
      not fits_int(arithmetic.nearest(value * numerator, denominator))
    }
    :transfer(from, to, _) => not (fits_int(command.value_after(records, from))
      and fits_int(command.value_after(records, to)))
    :sum(_, to) => not fits_int(command.value_after(records, to))
    else => false
  }
}
