import random

import ./workloads { random_value }

fn command_entry(command: Command) -> List<u8> {
  var out = Buffer()
  put_command(edit out, command)
  out.bytes()
}

fn results_entry(before: [Int], after: [Int]) -> List<u8> {
  var out = Buffer()
  _ = put_results(edit out, [Span(0, after.size)], before, after)
  out.bytes()
}

fn checkpoint_entry(records: [Int]) -> List<u8> {
  var out = Buffer()
  put_checkpoint(edit out, records)
  out.bytes()
}

fn applied(entry: [u8], take records: List<Int>) -> List<Int> {
  var at: Size = 0
  _ = read_entry(entry, edit at, records.size, run => {
    packing.unpack(run.values, run.width, edit records[run.span.start..run.span.end])
  })

  records
}

test command_entry {
  :fill(Span(2, 5), -1)     => [1, 2, 3, 1]
  :add(Span(0, 1000), 1)    => [2, 0, 0xe8, 7, 2]
  :scale(Span(2, 5), 4, 9)  => [3, 2, 3, 8, 9]
  :duplicate(Span(2, 5), 9) => [4, 2, 3, 9]
  :sort(Span(2, 5))         => [5, 2, 3]
  :transfer(7, 1, 5)        => [6, 7, 1, 10]
  :sum(Span(2, 5), 9)       => [7, 2, 3, 9]
  :digest(Span(2, 5), 4, 9) => [8, 2, 3, 4, 9]
}

test results_entry {
  [4, 5], [4, 5]                          => [0, 0]
  [0, 0, 0, 0, 0], [0, 127, -128, 0, 128] => [0, 16, 2, 0x7f, 0x80, 9, 2, 0x80, 0, 0]
}

test checkpoint_entry {
  []                     => [0, 0]
  [0, 0]                 => [0, 0]
  [0, 127, -128, 0, 128] => [0, 16, 2, 0x7f, 0x80, 9, 2, 0x80, 0, 0]
}

test "a bare cut has whole spans, each placed from the end of the one before" {
  var out = Buffer()
  put_bare_cut(edit out, [Span(1, 3), Span(4, 5)], [5, 0, -128, 5, 128])
  expect out.bytes() == [9, 0, 16, 2, 0, 0x80, 9, 2, 0x80, 0, 0]
  expect applied(out.bytes(), [7, 7, 7, 7, 7]) == [7, 0, -128, 7, 128]
}

test "a checkpoint gives its records back, and is small however its zeros are spread" (seed: u64) {
  var rng = random.new(seed)
  zero_odds = [0.0, 0.01, 0.5, 0.99][rng.below(4)]
  is_wide = rng.chance(0.5)
  records = List.filled_by(rng.below(1500), _ => {
    if rng.chance(zero_odds) {
      0
    } else if is_wide {
      Int.min_value()
    } else {
      random_value(edit rng)
    }
  })

  entry = checkpoint_entry(records)
  expect applied(entry, List.filled(records.size, 0)) == records
  expect entry.size <= 3 + min(9 * records.size, 20 * records.count(value => value != 0))
}

test "a command is read back as it was written" (command: Command) {
  entry = command_entry(command)
  expect command_size(command) == entry.size
  var at: Size = 0
  if command.fits(1 << 56) {
    expect read_entry(entry, edit at, 1 << 56, _ => {}) == command and at == entry.size
  } else {
    expect read_entry(entry, edit at, 1 << 56, _ => {}) fails Malformed {}
  }
}

test "the shortcuts for a transfer's command agree with the general code" (
  from: Size,
  to: Size,
  amount: Int,
) {
  var out = Buffer()
  put_transfer(edit out, from, to, amount)
  expect out.bytes() == command_entry(:transfer(from, to, amount))
  least_results_size = 6 + varint_size(zigzag(from)) + varint_size(zigzag(to - from - 1))
  expect least_transfer_saving(from, to, amount) <= least_results_size - out.size
}

test "a short transfer has the usual entry, and saves at least what it says" {
  records: List<Size> = [0, 63, 64, 65, 127, 128, 1 << 14, 1 << 21, (1 << 28) - 1, 1 << 28]
  for from in records {
    for to in records {
      for amount in [0, 1, -64, 64, 8192, -(1 << 27), 1 << 27] {
        short = short_transfer(from, to, amount) else continue
        var out = Buffer()
        out.append_by(short_transfer_room, (edit _room) => 0)
        entry = command_entry(:transfer(from, to, amount))
        expect short.put(edit out) == entry.size and out.bytes() == entry
        expect short.least_saving() <= least_transfer_saving(from, to, amount)
      }
    }
  }

  expect short_transfer(0, 65, 1) is not none and short_transfer(0, 65, 0) is none
}

test "results turn the old values into the new ones" (seed: u64) {
  var rng = random.new(seed)
  odds = [0.02, 0.5, 1.0][rng.below(3)]
  before = List.filled_by(rng.below(700), _ => random_value(edit rng))
  after = before.map(value => if rng.chance(odds) { ~value } else { value })
  expect applied(results_entry(before, after), before) == after
}

test "the values at the edges of each width" {
  for width in 1..8 {
    edge = 1 << (8 * width - 1)
    for (value, size) in [
      (edge - 1, width),
      (-edge, width),
      (edge, width + 1),
      (-edge - 1, width + 1),
    ] {
      entry = results_entry([0], [value])
      expect entry.size == 4 + size and applied(entry, [0]) == [value]
    }
  }
}

test "results that are too large leave no trace" {
  var out = Buffer()
  out.extend([9])
  written = [Span(2, 3), Span(0, 1)]
  expect not put_results(edit out, written, [0, 0], [1, 0, 3], max_size: 7)
  expect out.bytes() == [9]
  expect put_results(edit out, written, [0, 0], [1, 0, 3], max_size: 8)
  expect applied(out.bytes()[1..], [5, 5, 5]) == [1, 5, 3]
}

test "an entry that's cut short is refused" {
  for entry in [results_entry([0, 0, 0], [300, 0, 1]), command_entry(:sum(Span(0, 2), 2))] {
    for size in 0..entry.size { expect applied(entry[..size], [0, 0, 0]) fails Malformed {} }
  }
}

test "an entry that no store of this size writes is refused" {
  expect applied([9], [0]) fails Malformed {}
  expect applied([3, 0, 1, 2, 0], [0]) fails Malformed {}  // It divides by zero.
  expect applied([5, 0, 2], [0]) fails Malformed {}
  expect applied([0, 8, 2, 7, 0], [0]) fails Malformed {}  // Its run is past the last record.
  expect applied([0, 8, 1, 7, 0], [0]) fails Malformed {}  // Its run is before the first.
  expect applied([0, 1, 0, 0], [0]) fails Malformed {}     // Its run is empty.
}

test "a span whose end is too large for any store is refused" {
  var entry: List<u8> = [5]
  for _ in 0..2 { leb128.put(edit entry, 1 << 56) }
  expect applied(entry, [0]) fails Malformed {}
}
