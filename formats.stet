// What the bytes of a log mean, for claims to use. entries.stet describes the format in words.
//
// Every reader is proved to find what these functions do, and every writer to leave bytes in which
// they find what it was given. So an entry reads back as written, by any shortcut on either side.
//
// Nothing here calls those readers and writers or uses their tags, so one slip can't change both.

import leb128 { encoding, from_zigzag, zigzag }

import ./arithmetic { Denominator }
import ./commands { Command }
import ./packing { Width }
import ./spans { Span }
import ./varints { has_varint, varint_at, varint_end }

part proofs/formats

// Runs are short, so that one large value widens only its neighbors.
pub const max_run_size = 256

spec fn number_at(log: [u8], at: Int) -> u64? {
  if has_varint(log, at) { varint_at(log, at) } else { none }
}

spec fn size_at(log: [u8], at: Int) -> Size? { Size.of(try number_at(log, at)) }

spec fn int_at(log: [u8], at: Int) -> Int? { from_zigzag(try number_at(log, at)) }

pub spec data LoggedCommand { command: Command, end: Int }

// The command whose entry starts at this offset, if there is one.
pub spec fn command_at(log: [u8], at: Int) -> LoggedCommand? {
  opaque

  claim if result is some(found) { 0 <= at < found.end <= log.size and log[at] != 0 }

  tag = try log.get(at)
  second = varint_end(log, at + 1)
  third = varint_end(log, second)
  fourth = varint_end(log, third)
  start = try size_at(log, at + 1)
  size = try size_at(log, second)
  if tag == 6 {
    return LoggedCommand { command: :transfer(start, size, try int_at(log, third)), end: fourth }
  }

  span = Span { start, end: try Size.of(start + size) }
  match tag {
    1 => LoggedCommand { command: :fill(span, try int_at(log, third)), end: fourth }
    2 => LoggedCommand { command: :add(span, try int_at(log, third)), end: fourth }
    3 => LoggedCommand {
      command: :scale(span, try int_at(log, third), try Denominator.of(try number_at(log, fourth))),
      end: varint_end(log, fourth),
    }
    4 => LoggedCommand { command: :duplicate(span, try size_at(log, third)), end: fourth }
    5 => LoggedCommand { command: :sort(span), end: third }
    7 => LoggedCommand { command: :sum(span, try size_at(log, third)), end: fourth }
    8 => LoggedCommand {
      command: :digest(span, try size_at(log, third), try size_at(log, fourth)),
      end: varint_end(log, fourth),
    }
    else => none
  }
}

pub spec fn is_command_at(log: [u8], at: Int, end: Int, command: Command) -> Bool {
  command_at(log, at) is some(found) and found.command == command and found.end == end
}

// Whether the log is an earlier one followed by this command's entry.
pub spec fn adds_command(log: [u8], earlier: [u8], command: Command) -> Bool {
  earlier.is_prefix_of(log) and is_command_at(log, earlier.size, log.size, command)
}

// The shortest entry for a command, which is the one that a store writes.
pub spec fn entry_of(command: Command) -> [u8] {
  match command {
    :fill(span, value) => with_span(1, span) + signed(value)
    :add(span, amount) => with_span(2, span) + signed(amount)
    :scale(span, numerator, denominator) =>
      with_span(3, span) + signed(numerator) + encoding(denominator)
    :duplicate(span, to) => with_span(4, span) + encoding(to)
    :sort(span) => with_span(5, span)
    :transfer(from, to, amount) => encoding(6) + encoding(from) + encoding(to) + signed(amount)
    :sum(span, to) => with_span(7, span) + encoding(to)
    :digest(span, rounds, to) => with_span(8, span) + encoding(rounds) + encoding(to)
  }
}

spec fn with_span(tag: Size, span: Span) -> [u8] {
  encoding(tag) + encoding(span.start) + encoding(span.end - span.start)
}

pub spec fn signed(number: Int) -> [u8] { encoding(Int(zigzag(number))) }

// The records from `start` up to `end` have their values at `offset` in the log.
pub spec data LoggedRun { start: Int, end: Int, width: Width, offset: Int }

pub spec fn LoggedRun.has(self, record: Int) -> Bool { @start <= record < @end }

pub spec fn LoggedRun.offset_of(self, record: Int) -> Int { @offset + (record - @start) * @width }

pub spec fn LoggedRun.value(self, log: [u8], record: Int) -> Int {
  packing.value_at(log, @offset_of(record), @width)
}

pub spec fn run_at(log: [u8], at: Int, previous_end: Int, record_count: Int) -> LoggedRun? {
  opaque

  claim if result is some(run) {
    0 <= run.start < run.end <= record_count
      and 0 <= at < run.offset < run.offset_of(run.end) <= log.size
      and has_varint(log, at)
      and varint_at(log, at) != 0
  }

  shape = try size_at(log, at)
  start = previous_end + try int_at(log, varint_end(log, at))
  run = LoggedRun {
    start,
    end: start + shape / 8,
    width: shape % 8 + 1,
    offset: varint_end(log, varint_end(log, at)),
  }

  if not 1 <= shape / 8 <= max_run_size or start < 0 or run.end > record_count { return none }
  if run.offset_of(run.end) <= log.size { run } else { none }
}

pub spec data LoggedResults { runs: List<LoggedRun>, end: Int }

// The runs from this offset to the end of their entry.
pub spec fn runs_from(log: [u8], at: Int, previous_end: Int, record_count: Int) -> LoggedResults? {
  decreases max(log.size - at, 0)
  claim if result is some(found) {
    0 <= at < found.end <= log.size
      and every run in found.runs { 0 <= run.start < run.end <= record_count }
  }

  if number_at(log, at) == 0 { return LoggedResults { runs: [], end: varint_end(log, at) } }
  run = try run_at(log, at, previous_end, record_count)
  rest = try runs_from(log, run.offset_of(run.end), run.end, record_count)
  LoggedResults { runs: [run] + rest.runs, end: rest.end }
}

// The results whose entry starts at this offset, if there are any.
pub spec fn results_at(log: [u8], at: Int, record_count: Int) -> LoggedResults? {
  if log.get(at) == 0 { runs_from(log, at + 1, 0, record_count) } else { none }
}

// Where the entry at this offset ends, unless it's malformed.
pub spec fn entry_end(log: [u8], at: Int, record_count: Size) -> Int? {
  claim if result is some(end) { 0 <= at < end <= log.size }

  if command_at(log, at) is some(found) and found.command.fits(record_count) { return found.end }

  // A bare cut is results with a tag in front.
  start = if log.get(at) == 9 { at + 1 } else { at }
  (try results_at(log, start, record_count)).end
}

pub spec fn LoggedRun.agrees_with(self, log: [u8], records: [Int]) -> Bool {
  every record in @start..@end { records.get(record) == @value(log, record) }
}

// Whether the log is an earlier one followed by an entry with some of these records' values.
pub spec fn adds_results(log: [u8], earlier: [u8], records: [Int]) -> Bool {
  earlier.is_prefix_of(log)
    and results_at(log, earlier.size, records.size) is some(found)
    and found.end == log.size
    and every run in found.runs { run.agrees_with(log, records) }
}

// The same, with a value for each record that has changed.
pub spec fn adds_changes(log: [u8], earlier: [u8], before: [Int], after: [Int]) -> Bool {
  adds_results(log, earlier, after) and every record in 0..after.size {
    before.get(record) == after[record] or is_logged(log, earlier.size, after.size, record)
  }
}

// Whether the log is an earlier one followed by a bare cut with some of these records' values.
pub spec fn adds_bare_cut(log: [u8], earlier: [u8], records: [Int]) -> Bool {
  adds_results(log, earlier + [9], records)
}

// Whether the bytes are just one entry, which gives these records if it's applied to zeros.
pub spec fn is_checkpoint_of(entry: [u8], records: [Int]) -> Bool {
  adds_results(entry, [], records)
    and every record, value in records { value == 0 or is_logged(entry, 0, records.size, record) }
}

// Whether the entry at this offset has a value for the record.
pub spec fn is_logged(log: [u8], at: Int, record_count: Int, record: Int) -> Bool {
  results_at(log, at, record_count) is some(found) and is_in(found.runs, record)
}

pub spec fn is_in(runs: [LoggedRun], record: Int) -> Bool {
  any run in runs { run.has(record) }
}

// The bytes that a store writes before a run's values.
pub spec fn head_of(gap: Int, size: Size, width: Width) -> [u8] {
  encoding(8 * size + width - 1) + signed(gap)
}

// Whether the log is an earlier one followed by this run.
pub spec fn adds_run(log: [u8], earlier: [u8], gap: Int, values: [Int], width: Width) -> Bool {
  offset = earlier.size + head_of(gap, values.size, width).size
  log.size == offset + values.size * width
    and log[..offset] == earlier + head_of(gap, values.size, width)
    and packing.holds(log[offset..], width, values, values.size)
}
