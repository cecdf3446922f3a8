// The log has one entry for each transaction. Its first byte is a tag, and its numbers are LEB128
// varints, in zigzag form where they may be negative.
//
// A command has a tag from 1 to 8, and then its arguments in order. A span is its start and size.
//
// Results have the tag 0, then a run for each stretch of logged records, and then a 0:
//
//   varint    8 times the number of records, plus the width in bytes of each, minus 1
//   zigzag    the first record, minus the end of the run before it
//   the rest  each record's new value, in two's complement, lowest byte first
//
// A run has whole values and never differences, so that applying it needs no earlier command.

import cursor { Cursor }
import leb128 { zigzag }

import ./arithmetic { Denominator }
import ./commands { Command }
import ./spans { Span }
import ./varints { put_low_bytes, put_pair, put_short_pair, short_limit, varint_size }

const transfer_tag: u8 = 6

// Runs are short, so that one large value widens only its neighbors.
internal const max_run_size = 256

type Width = Int where 1 <= it <= 8

pub data Run { span: Span, width: Width, values: [u8] } where values.size == span.size() * width

pub data Malformed {}

pub fn put_command(edit out: List<u8>, command: Command) {
  with_varints(command, numbers => for number in numbers { leb128.put(edit out, number) })
}

pub fn command_size(command: Command) -> Size {
  var size = 0
  with_varints(command, numbers => { size = numbers.sum(varint_size) })

  size
}

// Like `put_command`, for a transfer. It returns the entry's size.
pub inline fn put_transfer(edit out: List<u8>, from: Size, to: Size, amount: Int) -> Size {
  start = out.size
  if (u64(from) | u64(to) | zigzag(amount)) < short_limit {
    put_short_pair(edit out, u64(transfer_tag), u64(from))
    put_short_pair(edit out, u64(to), zigzag(amount))
  } else {
    put_command(edit out, :transfer(from, to, amount))
  }

  out.size - start
}

// Like `put_results`, for a transfer whose records are both logged.
pub inline fn put_transfer_results(
  edit out: List<u8>,
  from: Size,
  to: Size,
  records: [Int],
) -> Size {
  start = out.size
  out.push(0)
  put_single_run(edit out, from, records[from])
  put_single_run(edit out, to - from - 1, records[to])
  out.push(0)
  out.size - start
}

// If a transfer changes its records, its command is at least this much shorter than its results.
// They take six bytes or more besides their gaps, and the first gap is no shorter than `from`.
pub inline fn least_transfer_saving(from: Size, to: Size, amount: Int) -> Int {
  6 + varint_size(zigzag(to - from - 1)) - (1 + varint_size(u64(to)) + varint_size(zigzag(amount)))
}

inline fn put_single_run(edit out: List<u8>, gap: Int, value: Int) {
  width = width_needed([value])
  put_pair(edit out, u64(8 + width - 1), zigzag(gap))
  put_low_bytes(edit out, u64.wrap(value), width)
}

// Calls `use` once, with the numbers of the command's entry.
inline fn with_varints(command: Command, use: fn([u64])) {
  match command {
    :fill(span, value) => use([1, u64(span.start), u64(span.size()), zigzag(value)])
    :add(span, amount) => use([2, u64(span.start), u64(span.size()), zigzag(amount)])
    :scale(span, numerator, denominator) => {
      use([3, u64(span.start), u64(span.size()), zigzag(numerator), u64(denominator)])
    }
    :duplicate(span, to) => use([4, u64(span.start), u64(span.size()), u64(to)])
    :sort(span) => use([5, u64(span.start), u64(span.size())])
    :transfer(from, to, amount) => use([6, u64(from), u64(to), zigzag(amount)])
    :sum(span, to) => use([7, u64(span.start), u64(span.size()), u64(to)])
    :digest(span, rounds, to) => use([8, u64(span.start), u64(span.size()), u64(rounds), u64(to)])
  }
}

// Appends an entry with each of the `written` records that has changed. `before` has their earlier
// values, one span after another. If the entry would take more than `max_size` bytes, this stops
// early, appends nothing and returns false.
pub fn put_results(
  edit out: List<u8>,
  written: [Span],
  before: [Int],
  records: [Int],
  max_size: Int = Int.max_value(),
) -> Bool {
  entry_start = out.size
  out.push(0)
  var previous_end = 0, compared = 0
  for span in written {
    old_values = before[compared..compared + span.size()]
    new_values = records[span.start..span.end]
    compared += span.size()

    var at = 0
    while out.size - entry_start < max_size and next_run(old_values, new_values, at) is some(run) {
      put_run(edit out, span.start + run.start - previous_end, new_values[run.start..run.end])
      previous_end = span.start + run.end
      at = run.end
    }
  }

  out.push(0)
  if out.size - entry_start <= max_size { return true }
  out.truncate(entry_start)
  false
}

// Finds the first stretch of values that have changed, at `from` or later.
fn next_run(old_values: [Int], new_values: [Int], from: Size) -> Span? {
  require old_values.size == new_values.size

  var start = from
  while start < new_values.size and old_values[start] == new_values[start] { start += 1 }
  if start >= new_values.size { return none }

  limit = min(start + max_run_size, new_values.size)
  var end = start + 1
  while end < limit and old_values[end] != new_values[end] { end += 1 }
  Span(start, end)
}

fn put_run(edit out: List<u8>, gap: Int, values: [Int]) {
  width = width_needed(values)
  put_pair(edit out, u64(8 * values.size + width - 1), zigzag(gap))

  // Each value is stored as eight bytes, and the next one overwrites those that weren't needed.
  start = out.size
  out.grow_by(values.size * width + 8, 0)
  for at, value in values { out.store_le64(start + at * width, u64.wrap(value)) }
  out.truncate(start + values.size * width)
}

fn width_needed(values: [Int]) -> Width {
  var magnitudes = u64(0)
  for value in values { magnitudes |= u64.wrap(value ^ (value >> 63)) }
  magnitudes.bit_width() / 8 + 1
}

// Reads one entry of a store that has `record_count` records. If it's a command, this returns it.
// Otherwise this passes each of its runs to `visit`, without decoding their values.
pub fn read_entry(edit input: Cursor, record_count: Size, visit: fn(Run)) -> Command?
    fails Malformed {
  {
    tag = input.u8()
    if tag == 0 {
      read_runs(edit input, record_count, visit)
      return none
    }

    command = read_command(edit input, tag)
    if not command.fits(record_count) { fail Malformed {} }
    command
  } catch cursor.Error(_) {
    fail Malformed {}
  }
}

// Like `read_entry`, for bytes that are known to start with a good entry.
pub fn reread(bytes: [u8], record_count: Size, visit: fn(Run)) -> Command? {
  var input = cursor.new(bytes)
  read_entry(edit input, record_count, visit) catch _ { panic("this entry is known to be good") }
}

fn read_command(edit input: Cursor, tag: u8) -> Command {
  match tag {
    1 => :fill(read_span(edit input), input.zigzag_varint())
    2 => :add(read_span(edit input), input.zigzag_varint())
    3 => :scale(read_span(edit input), input.zigzag_varint(), read_denominator(edit input))
    4 => :duplicate(read_span(edit input), input.varint_size())
    5 => :sort(read_span(edit input))
    6 => :transfer(input.varint_size(), input.varint_size(), input.zigzag_varint())
    7 => :sum(read_span(edit input), input.varint_size())
    8 => :digest(read_span(edit input), input.varint_size(), input.varint_size())
    else => fail Malformed {}
  }
}

fn read_span(edit input: Cursor) -> Span {
  start = input.varint_size()
  Span(start, Size.of(start + input.varint_size()) else fail Malformed {})
}

fn read_denominator(edit input: Cursor) -> Denominator {
  Denominator.of(input.varint()) else fail Malformed {}
}

fn read_runs(edit input: Cursor, record_count: Size, visit: fn(Run)) {
  var previous_end: Size = 0
  loop {
    shape = input.varint_size()
    if shape == 0 { return }
    size = shape / 8
    width = shape % 8 + 1
    gap = input.zigzag_varint()
    if not 1 <= size <= max_run_size { fail Malformed {} }
    if not -previous_end <= gap <= record_count - size - previous_end { fail Malformed {} }

    start = previous_end + gap
    previous_end = start + size
    visit(Run { span: Span(start, previous_end), width, values: input.bytes(size * width) })
  }
}

pub fn Run.apply(self, edit records: [Int]) {
  unused_bits = 64 - 8 * @width
  for at, edit record in records[@span.start..@span.end] {
    offset = at * @width
    word = @values.le64(offset) else @values[offset..].load_le64_padded()
    record = Int.wrap(word <<% unused_bits) >> unused_bits
  }
}
