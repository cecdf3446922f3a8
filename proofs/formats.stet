// Why the bytes that are written are read back.

part of formats

// A command's entry is read as that command, whatever is before and after it.
pub proof fn command_reads_back(log: [u8], at: Int, command: Command) {
  require appears_at(log, entry_of(command), at)
  claim is_command_at(log, at, at + entry_of(command).size, command)

  numbers = numbers_of(command)
  prove entry_of(command) == encodings(numbers) by {
    cases command
    unfold encodings 6
  }

  numbers_read_back(log, at, numbers)
  prove log[at] == numbers[0] and varint_end(log, at) == at + 1 by {
    prove encoding(Int(numbers[0])) == [u8(numbers[0])]
    prove log[at + 0] == encodings(numbers)[0]
    varints.reads_back(log, at, numbers[0])
  }

  numbers_make_command(log, at, at + entry_of(command).size, command)
}

proof fn numbers_make_command(log: [u8], at: Int, end: Int, command: Command) {
  require has_numbers(log, at, end, numbers_of(command))
  require log.get(at) is some(tag) and tag == numbers_of(command)[0], varint_end(log, at) == at + 1
  claim is_command_at(log, at, end, command) by {
    cases command
    unfold has_numbers 6
    unfold command_at
  }
}

spec fn numbers_of(command: Command) -> List<u64> {
  claim result.size >= 3 and 1 <= result[0] <= 8

  match command {
    :fill(span, value) => [1, u64(span.start), u64(span.size()), zigzag(value)]
    :add(span, amount) => [2, u64(span.start), u64(span.size()), zigzag(amount)]
    :scale(span, numerator, denominator) => [
      3,
      u64(span.start),
      u64(span.size()),
      zigzag(numerator),
      u64(denominator),
    ]
    :duplicate(span, to) => [4, u64(span.start), u64(span.size()), u64(to)]
    :sort(span) => [5, u64(span.start), u64(span.size())]
    :transfer(from, to, amount) => [6, u64(from), u64(to), zigzag(amount)]
    :sum(span, to) => [7, u64(span.start), u64(span.size()), u64(to)]
    :digest(span, rounds, to) => [8, u64(span.start), u64(span.size()), u64(rounds), u64(to)]
  }
}

pub spec fn encodings(numbers: [u64]) -> [u8] {
  if numbers.size == 0 { [] } else { encoding(Int(numbers[0])) + encodings(numbers[1..]) }
}

spec fn has_numbers(log: [u8], at: Int, end: Int, numbers: [u64]) -> Bool {
  if numbers.size == 0 { return at == end }
  has_varint(log, at)
    and varint_at(log, at) == numbers[0]
    and has_numbers(log, varint_end(log, at), end, numbers[1..])
}

proof fn numbers_read_back(log: [u8], at: Int, numbers: [u64]) {
  require appears_at(log, encodings(numbers), at)
  claim has_numbers(log, at, at + encodings(numbers).size, numbers)

  if numbers.size > 0 { numbers_read_back(log, varint_end(log, at), numbers[1..]) }
}

spec fn is_written(log: [u8], at: Int, previous_end: Int, run: LoggedRun, records: [Int]) -> Bool {
  opaque

  if not (0 <= run.start < run.end <= records.size <= 1 << 56
      and 0 <= previous_end <= records.size) {
    return false
  }

  head = head_of(run.start - previous_end, run.end - run.start, run.width)
  run.end - run.start <= max_run_size
    and appears_at(log, head, at)
    and run.offset == at + head.size
    and run.offset_of(run.end) <= log.size
    and run.agrees_with(log, records)
}

// The record and the byte that follow the first `count` of an entry's runs.
pub spec fn record_after(runs: [LoggedRun], count: Int) -> Int { runs.get(count - 1)?.end else 0 }

spec fn byte_after(runs: [LoggedRun], count: Int, entry: Int) -> Int {
  if runs.get(count - 1) is some(run) { run.offset_of(run.end) } else { entry + 1 }
}

spec fn are_written(log: [u8], entry: Int, runs: [LoggedRun], records: [Int]) -> Bool {
  log.get(entry) == 0 and every k in 0..runs.size {
    is_written(log, byte_after(runs, k, entry), record_after(runs, k), runs[k], records)
  }
}

// Whether the log ends with an entry that has these runs, and lacks only its last byte.
pub spec fn is_open(log: [u8], entry: Int, runs: [LoggedRun], records: [Int]) -> Bool {
  opaque

  claim if result {
    entry < log.size and 0 <= record_after(runs, runs.size) <= records.size
  }

  are_written(log, entry, runs, records)
    and byte_after(runs, runs.size, entry) == log.size
    and 0 <= record_after(runs, runs.size) <= records.size
}

// The run that a log ends with.
pub spec fn last_run(log: [u8], start: Int, size: Int, width: Width) -> LoggedRun {
  LoggedRun { start, end: start + size, width, offset: log.size - size * width }
}

proof fn run_stays_written(
  log: [u8],
  earlier: [u8],
  at: Int,
  previous_end: Int,
  run: LoggedRun,
  records: [Int],
) {
  require earlier.is_prefix_of(log), is_written(earlier, at, previous_end, run, records)
  claim is_written(log, at, previous_end, run, records)

  prove every record in run.start..run.end {
    run.value(log, record) == run.value(earlier, record)
  } by {
    packing.same_bytes_same_value(
      log,
      run.offset_of(record),
      earlier,
      run.offset_of(record),
      run.width,
    )
  }
}

proof fn runs_stay_written(
  log: [u8],
  earlier: [u8],
  entry: Int,
  runs: [LoggedRun],
  records: [Int],
) {
  require earlier.is_prefix_of(log), are_written(earlier, entry, runs, records)
  claim are_written(log, entry, runs, records)

  prove every k in 0..runs.size {
    is_written(log, byte_after(runs, k, entry), record_after(runs, k), runs[k], records)
  } by {
    run_stays_written(
      log,
      earlier,
      byte_after(runs, k, entry),
      record_after(runs, k),
      runs[k],
      records,
    )
  }
}

pub proof fn one_more_run(
  log: [u8],
  earlier: [u8],
  entry: Int,
  runs: [LoggedRun],
  run: LoggedRun,
  records: [Int],
) {
  spec previous_end = record_after(runs, runs.size)

  require is_open(earlier, entry, runs, records), run.offset_of(run.end) == log.size
  require 0 <= run.start < run.end <= records.size <= 1 << 56, run.end - run.start <= max_run_size
  require adds_run(log, earlier, run.start - previous_end, records[run.start..run.end], run.width)

  claim is_open(log, entry, runs + [run], records) and earlier.is_prefix_of(log)
  claim every record in 0..records.size {
    is_in(runs + [run], record) == (is_in(runs, record) or run.has(record))
  }

  runs_stay_written(log, earlier, entry, runs, records)
  prove every record in run.start..run.end { run.value(log, record) == records[record] } by {
    prove packing.value_at(log[run.offset..], (record - run.start) * run.width, run.width)
      == records[run.start..run.end][record - run.start]
  }
}

// Like `one_more_run`, for a run of one record, and with the entry apart from the log before it.
pub proof fn one_more_single(
  log: [u8],
  entry: [u8],
  earlier: [u8],
  runs: [LoggedRun],
  run: LoggedRun,
  records: [Int],
) {
  spec gap = run.start - record_after(runs, runs.size)

  require is_open(log + earlier, log.size, runs, records),
    run.offset_of(run.end) == log.size + entry.size
  require 0 <= run.start < records.size <= 1 << 56, run.end == run.start + 1
  require adds_run(entry, earlier, gap, [records[run.start]], run.width)

  claim is_open(log + entry, log.size, runs + [run], records)

  one_more_run(log + entry, log + earlier, log.size, runs, run, records)
}

pub proof fn results_read_back(earlier: [u8], entry: Int, runs: [LoggedRun], records: [Int]) {
  require is_open(earlier, entry, runs, records)

  spec log = earlier + [0]
  claim results_at(log, entry, records.size) == LoggedResults { runs, end: log.size }
  claim every run in runs { run.agrees_with(log, records) }

  later_runs_read_back(log, entry, runs, 0, records)
}

proof fn later_runs_read_back(
  log: [u8],
  entry: Int,
  runs: [LoggedRun],
  first: Int,
  records: [Int],
) {
  require 0 <= first <= runs.size, are_written(log, entry, runs, records)
  require byte_after(runs, runs.size, entry) == log.size - 1, log.last() == 0
  decreases runs.size - first

  spec at = byte_after(runs, first, entry)
  claim runs_from(log, at, record_after(runs, first), records.size)
    == LoggedResults { runs: runs[first..], end: log.size }

  if first == runs.size {
    varints.byte_is_varint(log, at)
  } else {
    run_reads_back(log, at, record_after(runs, first), runs[first], records)
    later_runs_read_back(log, entry, runs, first + 1, records)
  }
}

proof fn run_reads_back(log: [u8], at: Int, previous_end: Int, run: LoggedRun, records: [Int]) {
  require is_written(log, at, previous_end, run, records)
  claim run_at(log, at, previous_end, records.size) == run

  varints.reads_back(log, varint_end(log, at), zigzag(run.start - previous_end))
}
