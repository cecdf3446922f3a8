// Reads a log's transfers quickly, in either form. It takes only those whose numbers are short
// varints, and leaves any other entry for `entries.read_entry`.

must only panic explicitly

import leb128
import masks { clear_first_set_bit, first_set_bit }

import ./entries { end_of_runs }
import ./commands { Command }
import ./formats { LoggedRun, command_at, results_at }
import ./packing
import ./tags
import ./varints { after_first, first_size, first_value, shifted, starts_short }

part proofs/skimming

const lanes = 16

// No short varint is this large.
const not_decoded = u32.max_value()

// A transfer's two records, with `from` in the low half.
pub type Ends = u64

pub inline fn ends_of(from: u32, to: u32) -> Ends { u64(from) | (u64(to) << 32) }

pub inline fn split(ends: Ends) -> (Size, Size) { (Size(u32.wrap(ends)), Size(ends >> 32)) }

// Whether there's a transfer between these two records from `at` up to `end`.
pub spec fn is_transfer(log: [u8], at: Int, end: Int, ends: Ends) -> Bool {
  command_at(log, at) is some(found)
    and found.end == end
    and found.command is :transfer(from, to, _)
    and (from, to) == split(ends)
}

// The two numbers that a word starts with, if they're both short.
pub spec fn ends_in(word: u64) -> Ends? {
  opaque

  first = u32.wrap(word)
  second = after_first(first, u32.wrap(word >> 32))
  if starts_short(first) and starts_short(second) {
    ends_of(first_value(first), first_value(second))
  } else {
    none
  }
}

pub spec fn is_skimmed(log: [u8], at: Int, size: Int, word: u64) -> Bool {
  opaque

  claim if result { size > 0 }

  size > 0 and if ends_in(word) is some(ends) { is_transfer(log, at, at + size, ends) }
}

// Whether these are the entries from `start` up to `end`, as long as their words can be decoded.
pub spec fn are_skimmed(log: [u8], start: Int, end: Int, words: [u64], sizes: [Int]) -> Bool {
  words.size == sizes.size and end == start + sizes.sum() and every k in 0..sizes.size {
    is_skimmed(log, start + sizes[..k].sum(), sizes[k], words[k])
  }
}

// Passes over transfers from `start` until there are about `most` sizes, and returns where it
// stopped. For each, it lists the entry's size and the word after its tag, which `try_decode_ends`
// has to check.
pub inline fn skim(
  log: [u8],
  start: Size,
  most: Int,
  edit words: List<u64>,
  edit sizes: List<Int>,
) -> Size {
  claim (old words).is_prefix_of(words) and (old sizes).is_prefix_of(sizes)
  claim are_skimmed(log, start, result, words[old words.size..], sizes[old sizes.size..])
  claim start <= result <= max(start, log.size)

  var at = start
  while sizes.size < most and at + 80 <= log.size and log[at] == tags.transfer {
    log.prefetch(at + 2048)
    window = log[at..at + 80]

    // A transfer is four varints, counting its tag. So with a mask of the bytes that end a varint,
    // finding one entry doesn't have to wait for a load from the one before.
    var stops = ~masks.bitmask_x64(k => window[k] >= 0x80), used = 0

    // Six nearly always fit, and a fixed number is predicted well.
    for _ in 0..6 {
      invariant are_skimmed(log, start, at + used, words[old words.size..], sizes[old sizes.size..])

      spec all_stops = stops
      if window[used] != tags.transfer { return at + used }
      stops = clear_first_set_bit(clear_first_set_bit(stops))
      before_amount = first_set_bit(stops)
      stops = clear_first_set_bit(stops)
      if stops == 0 { break }
      last = first_set_bit(stops)
      stops = clear_first_set_bit(stops)

      // Only a varint of the greatest size can have too many bits.
      if last - before_amount >= leb128.max_size { return at + used }
      proof four_stops_end_a_transfer(log, at, used, all_stops)
      proof one_more_skimmed(
        log,
        start,
        at + used,
        words[old words.size..],
        sizes[old sizes.size..],
        window.load_le64(used + 1),
        last + 1 - used,
      )
      words.push(window.load_le64(used + 1))
      sizes.push(last + 1 - used)
      used = last + 1
    }

    if used == 0 { break }
    at += used
  }

  at
}

pub spec fn are_within(ends: Ends, record_count: Int) -> Bool {
  split(ends).0 < record_count and split(ends).1 < record_count
}

// Turns the words that `skim` listed into Ends. It returns false if any has a record that's out of
// range, or isn't short.
pub simd fn try_decode_ends(edit words: List<u64>, record_count: Size) -> Bool {
  claim words.size == old words.size
  claim if result {
    every at, ends in words {
      ends_in((old words)[at]) == ends and are_within(ends, record_count)
    }
  }

  count = words.size
  words.grow_to(count.round_up(lanes), 0)
  spec padded = words
  var highest = [u32(0); lanes]
  for number in 0..words.size / lanes {
    invariant every at in number * lanes..words.size { words[at] == padded[at] }
    invariant every at in 0..number * lanes {
      is_decoded(words[at], padded[at], highest[at % lanes])
    }

    edit row = words.chunk(number, lanes)
    var from = [u32(0); lanes], to = [u32(0); lanes]
    for k in 0..lanes {
      (from[k], to[k]) = (u32.wrap(row[k]), u32.wrap(row[k] >> 32))
    }

    for k in 0..lanes {
      invariant every j in 0..k { is_decoded(ends_of(from[j], to[j]), row[j], highest[j]) }
      invariant every j in k..lanes {
        from[j] == u32.wrap(row[j]) and to[j] == u32.wrap(row[j] >> 32)
      }

      second = after_first(from[k], to[k])
      proof ends_split(first_value(from[k]), first_value(second))
      are_short = starts_short(from[k]) & starts_short(second)
      (from[k], to[k]) = (first_value(from[k]), first_value(second))
      highest[k] = max(highest[k], if are_short { max(from[k], to[k]) } else { not_decoded })
    }

    for k in 0..lanes { row[k] = ends_of(from[k], to[k]) }
  }

  words.truncate(count)
  count == 0 or highest.all(record => record < record_count and record != not_decoded)
}

pub const batch_size = 256

// Some entries that are known to be good, with the transfers among them decoded.
pub data Batch {
  from: [u32; batch_size] = [0; batch_size],
  to: [u32; batch_size] = [0; batch_size],
  amount: [u32; batch_size] = [0; batch_size],
}

pub simd fn Batch.decode(edit self, log: [u8], offsets: [Int]) {
  require offsets.size <= batch_size
  claim every at, offset in offsets {
    if @transfer(at) is some((from, to, amount)) {
      command_at(log, offset)?.command == Command.transfer(from, to, amount)
    }
  }

  // The three arrays start out with the 12 bytes after each entry's tag.
  for at, offset in offsets {
    log.prefetch(offset +% 4096)
    if 0 <= offset <= log.size - 13 and log[offset] == tags.transfer {
      bytes = log[offset..offset + 13]
      @from[at] = bytes.load_le32(1)
      @to[at] = bytes.load_le32(5)
      @amount[at] = bytes.load_le32(9)
    } else {
      @from[at] = not_decoded
    }
  }

  for start in 0..offsets.size by lanes {
    invariant every k in 0..min(start, offsets.size) {
      is_transfer_or_none(log, offsets[k], @from[k], @to[k], @amount[k])
    }

    invariant every k in start..offsets.size {
      is_loaded(log, offsets[k], @from[k], @to[k], @amount[k])
    }

    edit from = @from[start..start + lanes]
    edit to = @to[start..start + lanes]
    edit amount = @amount[start..start + lanes]
    for k in 0..lanes {
      invariant every j in 0..min(k, offsets.size - start) {
        is_transfer_or_none(log, offsets[start + j], from[j], to[j], amount[j])
      }

      proof if start + k < offsets.size {
        words_decode(log, offsets[start + k], from[k], to[k], amount[k])
      }

      second = after_first(from[k], to[k])
      third = after_first(second, shifted(from[k], to[k], amount[k]))
      are_short = starts_short(from[k]) & starts_short(second) & starts_short(third)
      from[k] = if are_short { first_value(from[k]) } else { not_decoded }
      to[k] = first_value(second)
      amount[k] = (first_value(third) >> 1) ^ (0 -% (third & 1))  // This undoes the zigzag.
    }
  }
}

// The records and the amount of one of the entries, if it was decoded.
pub inline fn Batch.transfer(self, at: Size) -> (Size, Size, Int)? {
  require at < batch_size

  if @from[at] == not_decoded { return none }
  (@from[at], @to[at], i32.wrap(@amount[at]))
}

// A run of one record, and where it ends in its entry.
pub data Single { record: Int, value: Int, end: Int where 0 <= it <= 32 }

pub spec fn Single.is_run(self, log: [u8], run: LoggedRun) -> Bool {
  run.start == @record and run.end == @record + 1 and run.value(log, @record) == @value
}

// Reads an entry of results if it has two runs of one record each, as a transfer's has. Its last
// byte is at the second one's `end`.
pub inline fn read_pair(log: [u8], start: Size, record_count: Size) -> (Single, Single)? {
  claim if result is some((first, second)) {
    0 <= first.record < 1 << 30 and 0 <= second.record < 1 << 30
  }

  claim if result is some((first, second)) {
    results_at(log, start, record_count) is some(found)
      and found.end == start + second.end + 1
      and found.runs.size == 2
      and first.is_run(log, found.runs[0])
      and second.is_run(log, found.runs[1])
  }

  entry = try log.slice(start, start + 32)
  if entry[0] != tags.results { return none }
  first = try read_single(entry, 1, 0)
  second = try read_single(entry, first.end, first.record + 1)
  fits = 0 <= first.record < record_count and 0 <= second.record < record_count
  if not fits or entry[second.end] != end_of_runs { return none }
  proof single_is_run(log, start, 1, 0, record_count, first)
  proof single_is_run(log, start, first.end, first.record + 1, record_count, second)
  proof varints.byte_is_varint(log, start + second.end)
  proof unfold formats.runs_from 3
  (first, second)
}

inline fn read_single(entry: [u8], at: Size, previous_end: Int) -> Single? {
  gap = entry.load_le32(at + 1)
  if entry[at] / 8 != 1 or not starts_short(gap) { return none }
  width = Int(entry[at] % 8) + 1
  start = at + 1 + first_size(gap)
  Single {
    record: previous_end + leb128.from_zigzag(first_value(gap)),
    value: packing.low_value(entry.load_le64(start), width),
    end: start + width,
  }
}
