// The log has an entry for each transaction. Its first byte is a tag from tags.stet, and its
// numbers are LEB128 varints, in zigzag form where they may be negative.
//
// A command has its own tag, and then its arguments in order. A span is its start and size.
//
// Results have their tag, a run for each stretch of logged records, and `end_of_runs`. A run is:
//
//   varint    8 times the number of records, plus the width in bytes of each, minus 1
//   zigzag    the first record, minus the end of the run before it
//   the rest  each record's new value, in two's complement, lowest byte first
//
// A run has whole values and never differences, so that applying it needs no earlier command.
//
// A checkpoint is an entry of results too, which has every record that isn't 0.
//
// A bare cut has its tag, and then an entry of results. It isn't a transaction, and only ends the
// chains that cost more than a new limit.

import leb128 { from_zigzag, zigzag }

import ./arithmetic { Denominator }
import ./buffers { Buffer }
import ./commands { Command }
import ./formats {
  LoggedRun, adds_command, adds_results, adds_run, is_in, is_logged, is_open, last_run, command_at,
  encodings, entry_end, entry_of, is_command_at, max_run_size, run_at, runs_from,
}
import ./packing { Width }
import ./spans { Span }
import ./tags
import ./varints { load_varint, short_limit, short_size, store_short, store_varint, varint_size }

// The byte after an entry's last run. No run starts with it, since each has at least one record.
pub const end_of_runs: u8 = 0

pub data Run { span: Span, width: Width, values: [u8] } where values.size == span.size() * width

pub spec fn Run.value(self, record: Int) -> Int {
  packing.value_at(@values, (record - @span.start) * @width, @width)
}

pub spec fn Run.is_at(self, log: [u8], logged: LoggedRun) -> Bool {
  @span.start == logged.start
    and @span.end == logged.end
    and @width == logged.width
    and appears_at(log, @values, logged.offset)
}

pub data Malformed {}

pub fn put_command(edit out: Buffer, command: Command) {
  claim out.bytes() == (old out).bytes() + entry_of(command)
  claim adds_command(out.bytes(), (old out).bytes(), command)

  with_varints(command, numbers => {
    prove encodings(numbers) == entry_of(command)
    put_varints(edit out, numbers)
  })

  proof formats.command_reads_back(out.bytes(), old out.size, command)
}

fn put_varints(edit out: Buffer, numbers: [u64]) {
  claim out.bytes() == (old out).bytes() + encodings(numbers)

  for at, number in numbers {
    invariant out.bytes() + encodings(numbers[at..]) == (old out).bytes() + encodings(numbers)

    out.append_by(leb128.max_size, (edit room) => store_varint(edit room, 0, number))
  }
}

pub fn command_size(command: Command) -> Size {
  claim result == entry_of(command).size

  var size = 0
  with_varints(command, numbers => { size = numbers.sum(varint_size) })

  size
}

// Like `put_command`, for a transfer. It's quicker, since it makes room only once.
pub inline fn put_transfer(edit out: Buffer, from: Size, to: Size, amount: Int) {
  claim out.bytes() == (old out).bytes() + entry_of(:transfer(from, to, amount))
  claim adds_command(out.bytes(), (old out).bytes(), :transfer(from, to, amount))

  out.append_by(1 + 3 * leb128.max_size, (edit room) => {
    room[0] = tags.transfer
    var end = store_varint(edit room, 1, u64(from))
    end = store_varint(edit room, end, u64(to))
    store_varint(edit room, end, zigzag(amount))
  })

  proof formats.command_reads_back(out.bytes(), old out.size, :transfer(from, to, amount))
}

// The usual kind of transfer: it moves something, its numbers are short varints, and its records
// are far enough apart that the gap between them would take two bytes or more.
pub type ShortTransfer { from: u32, to: u32, zigzag_amount: u32 }
  claim @from < short_limit and @to < short_limit and @zigzag_amount < short_limit
  claim not -64 <= @to - @from - 1 < 64

pub const short_transfer_room = 13

pub spec fn ShortTransfer.command(self) -> Command {
  :transfer(@from, @to, from_zigzag(@zigzag_amount))
}

pub inline fn short_transfer(from: Size, to: Size, amount: Int) -> ShortTransfer? {
  claim if result is some(short) {
    short.command() == :transfer(from, to, amount) and from != to and amount != 0
  }

  if (u64(from) | u64(to) | zigzag(amount)) >= short_limit { return none }
  if amount == 0 or -64 <= to - from - 1 < 64 { return none }
  ShortTransfer { from: u32(from), to: u32(to), zigzag_amount: u32(zigzag(amount)) }
}

// Like `least_transfer_saving`, but quicker and perhaps lower.
pub inline fn ShortTransfer.least_saving(self) -> Int {
  claim saves_at_least(result, @from, @to, from_zigzag(@zigzag_amount))

  prove zigzag(from_zigzag(@zigzag_amount)) == @zigzag_amount
  prove formats.signed(@to - @from - 1).size >= 2
  proof zigzag_is_no_shorter(@from)
  6 + 2 - (1 + short_size(@to) + short_size(@zigzag_amount))
}

// Like `put_transfer`, for a buffer that has `short_transfer_room`. It returns the entry's size.
pub inline fn ShortTransfer.put(self, edit out: Buffer) -> Size {
  claim out.bytes() == (old out).bytes() + entry_of(@command())
  claim adds_command(out.bytes(), (old out).bytes(), @command()) by {
    formats.command_reads_back(out.bytes(), old out.size, @command())
  }

  claim result == out.size - old out.size

  out.append_in_room(short_transfer_room, (edit room) => {
    room[0] = tags.transfer
    var end = store_short(edit room, 1, @from)
    end = store_short(edit room, end, @to)
    end = store_short(edit room, end, @zigzag_amount)
    prove zigzag(from_zigzag(@zigzag_amount)) == @zigzag_amount
    end
  })
}

// Like `put_results`, for a transfer whose records are both logged. For speed, it makes room once
// and stores each value as a word, so it doesn't use a ResultsWriter.
pub inline fn put_transfer_results(edit out: Buffer, from: Size, to: Size, records: [Int]) {
  claim adds_results(out.bytes(), (old out).bytes(), records)
  claim every record in 0..records.size {
    is_logged(out.bytes(), old out.size, records.size, record) == (record == from or record == to)
  }

  claim out.size == old out.size + transfer_results_size(from, to, records[from], records[to])

  spec var open: List<u8> = []
  spec var runs: List<LoggedRun> = []
  spec earlier = out.bytes()
  out.append_by(2 + 2 * (1 + leb128.max_size + 8), (edit room) => {
    room[0] = tags.results
    spec begun = room[..1]
    var end = store_single_run(edit room, 1, from, records[from])
    spec half = room[..end]
    spec first = last_run(earlier + half, from, 1, packing.width_of(records[from]))
    proof formats.one_more_single(earlier, half, begun, [], first, records)

    end = store_single_run(edit room, end, to - from - 1, records[to])
    spec open = earlier + room[..end]
    spec second = last_run(open, to, 1, packing.width_of(records[to]))
    proof formats.one_more_single(earlier, room[..end], half, [first], second, records)
    spec runs = [first, second]

    room[end] = end_of_runs
    end + 1
  })

  proof formats.results_read_back(open, earlier.size, runs, records)
}

// The size of a transfer's results, if they have these two values.
pub spec fn transfer_results_size(from: Size, to: Size, debited: Int, credited: Int) -> Int {
  2 + single_run_size(from, debited) + single_run_size(to - from - 1, credited)
}

spec fn single_run_size(gap: Int, value: Int) -> Int {
  1 + formats.signed(gap).size + packing.width_of(value)
}

// Whether a transfer's command is this much shorter than its results, whatever values those have.
pub spec fn saves_at_least(saving: Int, from: Size, to: Size, amount: Int) -> Bool {
  every debited: Int {
    every credited: Int {
      transfer_results_size(from, to, debited, credited)
          - entry_of(:transfer(from, to, amount)).size
        >= saving
    }
  }
}

proof fn zigzag_is_no_shorter(record: Size) {
  claim formats.signed(record).size >= leb128.encoding(record).size

  prove varint_size(zigzag(record)) >= varint_size(u64(record))
}

// If a transfer changes its records, its command is at least this much shorter than its results.
// They take six bytes or more besides their gaps, and the first gap is no shorter than `from`.
pub inline fn least_transfer_saving(from: Size, to: Size, amount: Int) -> Int {
  claim saves_at_least(result, from, to, amount) by { zigzag_is_no_shorter(from) }

  6 + varint_size(zigzag(to - from - 1)) - (1 + varint_size(u64(to)) + varint_size(zigzag(amount)))
}

inline fn store_single_run(edit room: [u8], at: Size, gap: Int, value: Int) -> Size {
  claim result == at + single_run_size(gap, value) and result <= room.size
  claim adds_run(room[..result], (old room)[..at], gap, [value], packing.width_of(value))

  width = packing.width_of(value)
  room[at] = u8(8 + width - 1)
  end = store_varint(edit room, at + 1, zigzag(gap))
  room.store_le64(end, u64.wrap(value))
  proof packing.low_bytes_have_value(room[..end + width][end..], 0, width, value)
  end + width
}

// Calls `use` once, with the numbers of the command's entry.
inline fn with_varints(command: Command, use: fn([u64])) {
  match command {
    :fill(span, value) => use([tags.fill, u64(span.start), u64(span.size()), zigzag(value)])
    :add(span, amount) => use([tags.add, u64(span.start), u64(span.size()), zigzag(amount)])
    :scale(span, numerator, denominator) => {
      use([tags.scale, u64(span.start), u64(span.size()), zigzag(numerator), u64(denominator)])
    }
    :duplicate(span, to) => use([tags.duplicate, u64(span.start), u64(span.size()), u64(to)])
    :sort(span) => use([tags.sort, u64(span.start), u64(span.size())])
    :transfer(from, to, amount) => use([tags.transfer, u64(from), u64(to), zigzag(amount)])
    :sum(span, to) => use([tags.sum, u64(span.start), u64(span.size()), u64(to)])
    :digest(span, rounds, to) =>
      use([tags.digest, u64(span.start), u64(span.size()), u64(rounds), u64(to)])
  }
}

pub spec fn total_size(written: [Span]) -> Int { written.sum(span => span.end - span.start) }

// Whether a record is among the `written` ones, and differs from its value in `before`.
pub spec fn has_changed(written: [Span], before: [Int], records: [Int], record: Int) -> Bool {
  last = written.last() else return false
  others = written[..written.size - 1]
  has_changed(others, before, records, record)
    or (last.has(record)
      and before.get(total_size(others) + record - last.start) != records.get(record))
}

pub proof fn changes_in_two_spans(written: [Span; 2], before: [Int], records: [Int]) {
  spec first = written[0]
  spec second = written[1]
  claim every record in 0..records.size {
    has_changed(written, before, records, record)
      == ((first.has(record) and before.get(record - first.start) != records[record])
        or (second.has(record)
          and before.get(first.size() + record - second.start) != records[record]))
  }
}

// Appends an entry with each of the `written` records that differs from its value in `before`,
// which has one span after another. If the entry would take more than `max_size` bytes, this stops
// early, appends nothing and returns false.
pub fn put_results(
  edit out: Buffer,
  written: [Span],
  before: [Int],
  records: [Int],
  max_size: Int = Int.max_value(),
) -> Bool {
  claim if result {
    adds_results(out.bytes(), (old out).bytes(), records)
  } else {
    out.bytes() == (old out).bytes()
  }

  claim if result {
    every record in 0..records.size {
      is_logged(out.bytes(), old out.size, records.size, record)
        == has_changed(written, before, records, record)
    }
  }

  claim if result { out.size - old out.size <= max_size } else { max_size < Int.max_value() }

  var entry = ResultsWriter(edit out), compared = 0
  for index, span in written {
    invariant entry.is_writing(out.bytes(), (old out).bytes(), records)
      and compared == total_size(written[..index])

    // Unless it has grown too large, the entry has just the changes in the spans so far.
    invariant out.size - entry.start >= max_size or every record in 0..records.size {
      entry.has(record) == has_changed(written[..index], before, records, record)
    }

    old_values = before[compared..compared + span.size()]
    new_values = records[span.start..span.end]
    compared += span.size()

    var at = 0
    while out.size - entry.start < max_size
        and next_run(at, new_values.size, k => old_values[k] != new_values[k]) is some(run) {
      invariant entry.is_writing(out.bytes(), (old out).bytes(), records) and 0 <= at <= span.size()
      invariant out.size - entry.start >= max_size or every record in 0..records.size {
        entry.has(record)
          == (has_changed(written[..index], before, records, record)
            or (span.start <= record < span.start + at
              and old_values[record - span.start] != new_values[record - span.start]))
      }

      decreases span.size() - at

      entry.put(edit out, Span(span.start + run.start, span.start + run.end), records)
      at = run.end
    }
  }

  entry.finish(edit out, records)
  if out.size - entry.start <= max_size { return true }
  out.truncate(entry.start)
  false
}

// Appends an entry with every record of these spans.
pub fn put_whole_spans(edit out: Buffer, whole: [Span], records: [Int]) {
  claim adds_results(out.bytes(), (old out).bytes(), records)
  claim every record in 0..records.size {
    is_logged(out.bytes(), old out.size, records.size, record) == spans.cover(whole, record)
  }

  var entry = ResultsWriter(edit out)
  for index, span in whole {
    invariant entry.is_writing(out.bytes(), (old out).bytes(), records)

    var start = span.start
    while start < span.end {
      invariant every record in 0..records.size {
        entry.has(record) == (spans.cover(whole[..index], record) or span.start <= record < start)
      }

      run = Span(start, min(start + max_run_size, span.end))
      entry.put(edit out, run, records)
      start = run.end
    }
  }

  entry.finish(edit out, records)
}

pub fn put_bare_cut(edit out: Buffer, whole: [Span], records: [Int]) {
  claim formats.adds_bare_cut(out.bytes(), (old out).bytes(), records)
  claim every record in 0..records.size {
    is_logged(out.bytes(), old out.size + 1, records.size, record) == spans.cover(whole, record)
  }

  out.extend([tags.bare_cut])
  put_whole_spans(edit out, whole, records)
}

// The most bytes that a checkpoint of these records takes.
pub spec fn checkpoint_room(records: [Int]) -> Int {
  3 + min(9 * records.size, 20 * records.count(value => value != 0))
}

// Writes an entry with every record that isn't 0.
pub fn put_checkpoint(edit out: Buffer, records: [Int]) {
  proved require out.size == 0
  claim formats.is_checkpoint_of(out.bytes(), records) and out.size <= checkpoint_room(records)

  var entry = ResultsWriter(edit out), done: Size = 0
  while next_run(done, records.size, record => records[record] != 0) is some(run) {
    invariant entry.is_writing(out.bytes(), [], records) and entry.previous_end == done
    invariant every record in 0..done { records[record] == 0 or entry.has(record) }
    invariant out.size <= 1 + 20 * records[..done].count(value => value != 0)

    // A run takes 9 bytes a record, or one more if it has no gap. A full run leaves a byte for
    // that.
    invariant out.size + Int(done == 0 or (records.get(done) else 0) != 0) <= 2 + 9 * done

    entry.put(edit out, run, records)
    prove records[run.start..run.end].count(value => value != 0) == run.size()
    done = run.end
  }

  entry.finish(edit out, records)
}

// Finds the first run of wanted places from `from` up to `size`, and makes it as long as it may be.
inline fn next_run(from: Size, size: Size, is_wanted: pure fn(Size) -> Bool) -> Span? {
  claim every at in from..(result?.start else size) { not is_wanted(at) }
  claim if result is some(run) {
    from <= run.start < run.end <= min(run.start + max_run_size, size)
      and (every at in run.start..run.end { is_wanted(at) })
      and (run.size() == max_run_size or run.end == size or not is_wanted(run.end))
  }

  var start = from
  while start < size and not is_wanted(start) { start += 1 }
  if start >= size { return none }

  limit = min(start + max_run_size, size)
  var end = start + 1
  while end < limit and is_wanted(end) { end += 1 }
  Span(start, end)
}

// An entry of results that's being written at the end of a buffer, a run at a time.
type ResultsWriter {
  // Its first byte in the buffer.
  start: Size,
  // The record after its latest run.
  previous_end: Size = 0,
  runs: ProofOnly<List<LoggedRun>> = proof_only([]),
}

// Whether the log is an earlier one followed by these runs, which have the records' values.
spec fn ResultsWriter.is_writing(self, log: [u8], earlier: [u8], records: [Int]) -> Bool {
  earlier.is_prefix_of(log) and @start == earlier.size and @is_open_in(log, records)
}

spec fn ResultsWriter.is_open_in(self, log: [u8], records: [Int]) -> Bool {
  is_open(log, @start, @runs, records) and @previous_end == formats.record_after(@runs, @runs.size)
}

spec fn ResultsWriter.has(self, record: Int) -> Bool { is_in(@runs, record) }

inline fn ResultsWriter.new(edit out: Buffer) -> ResultsWriter {
  start = out.size
  out.extend([tags.results])
  ResultsWriter { start }
}

inline fn ResultsWriter.put(edit self, edit out: Buffer, run: Span, records: [Int]) {
  proved require @is_open_in(out.bytes(), records) and 1 <= run.size() <= max_run_size
  claim @is_open_in(out.bytes(), records) and (old out).bytes().is_prefix_of(out.bytes())
  claim every record in 0..records.size {
    @has(record) == ((old self).has(record) or run.has(record))
  }

  spec gap = run.start - old @previous_end
  claim if gap >= 0 { out.size - old out.size <= run_room(gap, run.size()) }
  claim @start == old @start and @previous_end == run.end

  values = records[run.start..run.end]
  put_run(edit out, run.start - @previous_end, values)
  spec logged = last_run(out.bytes(), run.start, values.size, packing.width_needed(values))
  proof formats.one_more_run(out.bytes(), (old out).bytes(), @start, @runs, logged, records)
  proof if gap >= 0 { run_is_short(gap, values.size, packing.width_needed(values)) }
  @runs = proof_only(@runs + [logged])
  @previous_end = run.end
}

inline fn ResultsWriter.finish(self, edit out: Buffer, _records: [Int]) {
  proved require @is_open_in(out.bytes(), _records)
  claim adds_results(out.bytes(), (old out).bytes()[..@start], _records)
    and out.size == old out.size + 1
  claim every record in 0.._records.size {
    is_logged(out.bytes(), @start, _records.size, record) == @has(record)
  }

  proof formats.results_read_back(out.bytes(), @start, @runs, _records)
  out.extend([end_of_runs])
}

// The most bytes that a run of this many records takes, after a gap of that many.
spec fn run_room(gap: Int, size: Int) -> Int { min(size, 2) + gap.clamp(1, 9) + 8 * size }

proof fn run_is_short(gap: Size, size: Size, width: Width) {
  require 1 <= size <= max_run_size
  claim formats.head_of(gap, size, width).size + size * width <= run_room(gap, size)

  prove varint_size(zigzag(gap)) <= gap.clamp(1, 9)
}

fn put_run(edit out: Buffer, gap: Int, values: [Int]) {
  claim adds_run(out.bytes(), (old out).bytes(), gap, values, packing.width_needed(values))

  width = packing.width_needed(values)
  size = values.size * width
  spec var added: List<u8> = []
  out.append_by(2 * leb128.max_size + size + packing.slack, (edit room) => {
    var start = store_varint(edit room, 0, u64(8 * values.size + width - 1))
    start = store_varint(edit room, start, zigzag(gap))
    packing.pack(values, width, edit room[start..])
    proof packing.holds_elsewhere(room[start..], room[start..start + size], width, values)
    spec added = room[start..start + size]
    start + size
  })
}

// Reads the entry at `at` in the log of a store that has `record_count` records, and moves `at`
// past it. If it's a command, this returns it. Otherwise this passes each of its runs to `visit`,
// without decoding their values.
pub inline fn read_entry(log: [u8], edit at: Size, record_count: Size, visit: fn(Run)) -> Command?
    fails Malformed {
  // Whatever the bytes, it accepts just the entries that are well formed.
  claim if succeeds {
    entry_end(log, old at, record_count) == at
  } else {
    entry_end(log, old at, record_count) is none
  }

  claim if succeeds { result == command_at(log, old at)?.command }

  tag = log.get(at) else fail Malformed {}
  at += 1
  if tag == tags.results or tag == tags.bare_cut {
    if tag == tags.bare_cut {
      if log.get(at) != tags.results { fail Malformed {} }
      at += 1
    }

    read_runs(log, edit at, record_count, visit)
    return none
  }

  (command, end) = read_command(log, at, tag)
  if not command.fits(record_count) { fail Malformed {} }
  at = end
  command
}

// Like `read_entry`, for an entry that's known to be good.
pub fn reread(log: [u8], start: Size, record_count: Size, visit: fn(Run)) -> Command? {
  claim result == command_at(log, start)?.command
  claim if result is some(command) { command.fits(record_count) }

  var at = start
  read_entry(log, edit at, record_count, visit) catch _ { panic("this entry is known to be good") }
}

// Whether the bytes are just one entry, of results.
pub fn is_results(bytes: [u8], record_count: Size) -> Bool {
  var at: Size = 0
  command = read_entry(bytes, edit at, record_count, _ => {}) catch _ { return false }
  command is none and at == bytes.size and bytes[0] != tags.bare_cut
}

// Returns the command whose arguments are at `start`, and where they end.
fn read_command(log: [u8], start: Size, tag: u8) -> (Command, Size) {
  proved require log.get(start - 1) == tag
  claim if succeeds {
    is_command_at(log, start - 1, result.1, result.0)
  } else {
    command_at(log, start - 1) is none
  }

  var at = start
  if tag == tags.transfer {
    transfer =
      Command.transfer(read_size(log, edit at), read_size(log, edit at), read_int(log, edit at))
    return (transfer, at)
  }

  first = read_size(log, edit at)
  span = Span(first, Size.of(first + read_size(log, edit at)) else fail Malformed {})
  command: Command = match tag {
    tags.fill => :fill(span, read_int(log, edit at))
    tags.add => :add(span, read_int(log, edit at))
    tags.scale => :scale(span, read_int(log, edit at), read_denominator(log, edit at))
    tags.duplicate => :duplicate(span, read_size(log, edit at))
    tags.sort => :sort(span)
    tags.sum => :sum(span, read_size(log, edit at))
    tags.digest => :digest(span, read_size(log, edit at), read_size(log, edit at))
    else => fail Malformed {}
  }

  (command, at)
}

inline fn read_number(log: [u8], edit at: Size) -> u64 {
  load_varint(log, edit at) else fail Malformed {}
}

inline fn read_int(log: [u8], edit at: Size) -> Int { from_zigzag(read_number(log, edit at)) }

inline fn read_size(log: [u8], edit at: Size) -> Size {
  Size.of(read_number(log, edit at)) else fail Malformed {}
}

inline fn read_denominator(log: [u8], edit at: Size) -> Denominator {
  Denominator.of(read_number(log, edit at)) else fail Malformed {}
}

inline fn read_runs(log: [u8], edit at: Size, record_count: Size, visit: fn(Run)) {
  spec whole = runs_from(log, old at, 0, record_count)
  claim if succeeds { whole?.end == at } else { whole is none }

  var previous_end: Size = 0
  while read_run(log, edit at, edit previous_end, record_count) is some(run) {
    invariant runs_from(log, at, previous_end, record_count)?.end == whole?.end
    decreases max(log.size - at, 0)

    visit(run)
  }
}

// Reads the next of an entry's runs, or else the `end_of_runs` that follows them.
pub inline fn read_run(
  log: [u8],
  edit at: Size,
  edit previous_end: Size,
  record_count: Size,
) -> Run? fails Malformed {
  spec all = runs_from(log, old at, old previous_end, record_count)
  claim if succeeds { old at < at <= log.size } else { all is none }
  claim if succeeds and result is none {
    all is some(found) and found.runs.is_empty() and found.end == at
  }

  claim if succeeds and result is some(run) {
    rest = runs_from(log, at, previous_end, record_count)
    run.span.end <= record_count
      and rest?.end == all?.end
      and if all is some(found) {
        found.runs.size > 0 and run.is_at(log, found.runs[0]) and rest?.runs == found.runs[1..]
      }
  }

  spec logged = run_at(log, at, previous_end, record_count)
  proof varints.byte_is_varint(log, at)
  var shape: Size = log.get(at) else fail Malformed {}
  if shape < 0x80 { at += 1 } else { shape = read_size(log, edit at) }
  if shape == end_of_runs { return none }
  size = shape / 8
  width = shape % 8 + 1
  gap = read_int(log, edit at)
  if not 1 <= size <= max_run_size { fail Malformed {} }
  if not -previous_end <= gap <= record_count - size - previous_end { fail Malformed {} }

  // A full run is likely to be followed by more of its size, each with a header of three bytes.
  if size == max_run_size { log.prefetch(at + 32 * (size * width + 3)) }

  values = log.slice(at, at + size * width) else fail Malformed {}
  at += values.size
  start = previous_end + gap
  previous_end = start + size
  run = Run { span: Span(start, previous_end), width, values }
  prove logged is some(found) and run.is_at(log, found) and at == found.offset_of(found.end)
  run
}
