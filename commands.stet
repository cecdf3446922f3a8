// The operations that a transaction can run. Which records a command reads and writes, and what it
// costs, follow from the command alone. So recovery can find the chains without running anything.

import sorted/numbers { sort_ints }

import ./arithmetic { Denominator, digest, total, try_add, try_scale }
import ./spans { Span }

pub type Command =
  // Sets each record to the value, without reading it.
  | fill(span: Span, value: Int)
  | add(span: Span, amount: Int)
  // Multiplies each record by a fraction, and rounds to the nearest integer, or the even one at a
  // tie.
  | scale(span: Span, numerator: Int, denominator: Denominator)
  // Copies the records so that they start at `to`. The two places may overlap.
  | duplicate(span: Span, to: Size)
  // Puts the records in ascending order.
  | sort(span: Span)
  // Takes the amount from one record and adds it to another. A record may go below zero.
  | transfer(from: Size, to: Size, amount: Int)
  // Sets the record `to` to the records' total.
  | sum(span: Span, to: Size)
  // Sets the record `to` to a hash of the records, which is mixed `rounds` more times. The hash is
  // SplitMix64, so it isn't for secrets.
  | digest(span: Span, rounds: Size, to: Size)

pub type Refusal = no_such_record | overflow

pub Refusal is Shown {
  fn text(self) -> Text {
    match self {
      :no_such_record => "the command names a record that the store doesn't have"
      :overflow => "a result of the command doesn't fit in 64 bits"
    }
  }
}

// Whether a store of this size has every record that the command names.
pub fn Command.fits(self, record_count: Size) -> Bool {
  match self {
    :fill(span, _) | :add(span, _) | :scale(span, _, _) | :sort(span) => span.end <= record_count
    :duplicate(span, to) => span.end <= record_count and to + span.size() <= record_count
    :transfer(from, to, _) => from < record_count and to < record_count
    :sum(span, to) | :digest(span, _, to) => span.end <= record_count and to < record_count
  }
}

// The records that the command's results depend on.
internal fn Command.reads(self) -> [Span; 2] {
  match self {
    :fill(_, _) => [spans.empty, spans.empty]
    :add(span, _) | :scale(span, _, _) | :duplicate(span, _) | :sort(span) => [span, spans.empty]
    :sum(span, _) | :digest(span, _, _) => [span, spans.empty]
    :transfer(from, to, _) => [Span.single(from), Span.single(to)]
  }
}

// The records that the command sets, whether or not that changes them.
internal fn Command.writes(self) -> [Span; 2] {
  match self {
    :fill(span, _) | :add(span, _) | :scale(span, _, _) | :sort(span) => [span, spans.empty]
    :duplicate(span, to) => [Span(to, to + span.size()), spans.empty]
    :sum(_, to) | :digest(_, _, to) => [Span.single(to), spans.empty]
    :transfer(from, to, _) => [Span.single(from), Span.single(to)]
  }
}

internal const transfer_cost = Command.transfer(0, 0, 0).cost()

// The steps that running the command is counted as: one to start it, and one for each record that
// it visits, round that it mixes or comparison that it may make.
pub fn Command.cost(self) -> Int {
  // If a command were free, a chain of any length could stay within the limit.
  claim result >= 1

  1 + match self {
    :fill(span, _) | :add(span, _) | :scale(span, _, _) => span.size()
    :duplicate(span, _) | :sum(span, _) => span.size()
    :sort(span) => span.size() * u64(span.size()).bit_width()
    :transfer(_, _, _) => 2
    :digest(span, rounds, _) => span.size() + rounds
  }
}

// Whether it's plain, without running the command, that it writes a single span and changes each of
// the first records of it, unless it's refused.
internal fn Command.surely_changes_first(self, count: Size, records: [Int]) -> Bool {
  match self {
    :fill(span, value) => not records[span.start..span.start + count].has(value)
    :add(_, amount) => amount != 0
    :scale(span, numerator, denominator) => {
      arithmetic.scale_surely_changes(
        records[span.start..span.start + count],
        numerator,
        denominator,
      )
    }
    else => false
  }
}

internal fn Command.run(self, edit records: [Int]) fails Refusal {
  require @fits(records.size)

  tested claim if fails { records == old records }

  // A change outside `writes` would be missing from the log.
  claim records.size == old records.size
  claim every record in 0..records.size {
    @writes()[0].has(record) or @writes()[1].has(record) or records[record] == (old records)[record]
  }

  match self {
    :fill(span, value) => records[span.start..span.end].fill(value)
    :add(span, amount) => if not try_add(edit records[span.start..span.end], amount) {
      fail :overflow
    }
    :scale(span, numerator, denominator) => {
      if not try_scale(edit records[span.start..span.end], numerator, denominator) {
        fail :overflow
      }
    }
    :duplicate(span, to) => records.copy_items(span.start, to, span.size())
    :sort(span) => sort_ints(edit records[span.start..span.end])
    :transfer(from, to, amount) => transfer(edit records, from, to, amount)
    :sum(span, to) => records[to] = total(records[span.start..span.end]) else fail :overflow
    :digest(span, rounds, to) => records[to] = digest(records[span.start..span.end], rounds)
  }
}

pub inline fn transfer(edit records: [Int], from: Size, to: Size, amount: Int) fails Refusal {
  if from == to { return }
  debited = records[from].checked_sub(amount) else fail :overflow
  credited = records[to].checked_add(amount) else fail :overflow
  records[from] = debited
  records[to] = credited
}
