// Reads a log's transfers quickly, in either form. It takes only those whose numbers are short
// varints, and leaves any other entry for `entries.read_entry`.

import leb128
import masks { clear_first_set_bit, first_set_bit }

import ./entries { transfer_tag }
import ./packing
import ./varints { after_first, first_size, first_value, shifted, starts_short }

const lanes = 16

// No short varint is this large.
const not_decoded = u32.max_value()

// A transfer's two records, with `from` in the low half.
pub type Ends = u64

pub inline fn ends_of(from: u32, to: u32) -> Ends { u64(from) | (u64(to) << 32) }

pub inline fn split(ends: Ends) -> (Size, Size) { (Size(u32.wrap(ends)), Size(ends >> 32)) }

// Passes over transfers from `start` until there are about `most` sizes, and returns where it
// stopped. For each, it lists the entry's size and the word after its tag, which `try_decode_ends`
// has to check.
pub inline fn skim(
  log: [u8],
  start: Size,
  most: Int,
  edit words: List<u64>,
  edit sizes: List<Int>,
) -> Size {
  var at = start
  while sizes.size < most and at + 80 <= log.size and log[at] == transfer_tag {
    log.prefetch(at + 2048)
    window = log[at..at + 80]

    // A transfer is four varints, counting its tag. So with a mask of the bytes that end a varint,
    // finding one entry doesn't have to wait for a load from the one before.
    var stops = ~masks.bitmask_x64(k => window[k] >= 0x80), used = 0

    // Six nearly always fit, and a fixed number is predicted well.
    for _ in 0..6 {
      if window[used] != transfer_tag { return at + used }
      stops = clear_first_set_bit(clear_first_set_bit(stops))
      before_amount = first_set_bit(stops)
      stops = clear_first_set_bit(stops)
      if stops == 0 { break }
      last = first_set_bit(stops)
      stops = clear_first_set_bit(stops)

      // Only a varint of the greatest size can have too many bits.
      if last - before_amount >= leb128.max_size { return at + used }
      words.push(window.load_le64(used + 1))
      sizes.push(last + 1 - used)
      used = last + 1
    }

    if used == 0 { break }
    at += used
  }

  at
}

// Turns the words that `skim` listed into Ends. It returns false if any has a record that's out of
// range, or isn't short.
pub simd fn try_decode_ends(edit words: List<u64>, record_count: Size) -> Bool {
  count = words.size
  words.grow_to(count.round_up(lanes), 0)
  var highest = [u32(0); lanes]
  for number in 0..words.size / lanes {
    edit row = words.chunk(number, lanes)
    var from = [u32(0); lanes], to = [u32(0); lanes]
    for k in 0..lanes {
      (from[k], to[k]) = (u32.wrap(row[k]), u32.wrap(row[k] >> 32))
    }

    for k in 0..lanes {
      second = after_first(from[k], to[k])
      are_short = starts_short(from[k]) & starts_short(second)
      (from[k], to[k]) = (first_value(from[k]), first_value(second))
      highest[k] = max(highest[k], if are_short { max(from[k], to[k]) } else { not_decoded })
    }

    for k in 0..lanes { row[k] = ends_of(from[k], to[k]) }
  }

  words.truncate(count)
  count == 0 or highest.all(record => record < record_count and record != not_decoded)
}

pub const batch_size = 256

// Some entries that are known to be good, with the transfers among them decoded.
pub data Batch {
  from: [u32; batch_size] = [0; batch_size],
  to: [u32; batch_size] = [0; batch_size],
  amount: [u32; batch_size] = [0; batch_size],
}

pub simd fn Batch.decode(edit self, log: [u8], offsets: [Int]) {
  require offsets.size <= batch_size

  // The three arrays start out with the 12 bytes after each entry's tag.
  for at, offset in offsets {
    log.prefetch(offset + 4096)
    if log.slice(offset, offset + 13) is some(bytes) and bytes[0] == transfer_tag {
      @from[at] = bytes.load_le32(1)
      @to[at] = bytes.load_le32(5)
      @amount[at] = bytes.load_le32(9)
    } else {
      @from[at] = not_decoded
    }
  }

  for start in 0..offsets.size by lanes {
    edit from = @from[start..start + lanes]
    edit to = @to[start..start + lanes]
    edit amount = @amount[start..start + lanes]
    for k in 0..lanes {
      second = after_first(from[k], to[k])
      third = after_first(second, shifted(from[k], to[k], amount[k]))
      are_short = starts_short(from[k]) & starts_short(second) & starts_short(third)
      from[k] = if are_short { first_value(from[k]) } else { not_decoded }
      to[k] = first_value(second)
      amount[k] = (first_value(third) >> 1) ^ (0 -% (third & 1))  // This undoes the zigzag.
    }
  }
}

// The records and the amount of one of the entries, if it was decoded.
pub inline fn Batch.transfer(self, at: Size) -> (Size, Size, Int)? {
  if @from[at] == not_decoded { return none }
  (@from[at], @to[at], i32.wrap(@amount[at]))
}

// A run of one record, and where it ends in its entry.
pub data Single { record: Int, value: Int, end: Int where 0 <= it <= 32 }

// Reads an entry of results if it has two runs of one record each, as a transfer's has. Its last
// byte is at the second one's `end`.
pub inline fn read_pair(log: [u8], start: Size, record_count: Size) -> (Single, Single)? {
  entry = try log.slice(start, start + 32)
  if entry[0] != 0 { return none }
  first = try read_single(entry, 1, 0)
  second = try read_single(entry, first.end, first.record + 1)
  fits = 0 <= first.record < record_count and 0 <= second.record < record_count
  if fits and entry[second.end] == 0 { (first, second) } else { none }
}

inline fn read_single(entry: [u8], at: Size, previous_end: Int) -> Single? {
  gap = entry.load_le32(at + 1)
  if entry[at] / 8 != 1 or not starts_short(gap) { return none }
  width = Int(entry[at] % 8) + 1
  start = at + 1 + first_size(gap)
  Single {
    record: previous_end + leb128.from_zigzag(first_value(gap)),
    value: packing.low_value(entry.load_le64(start), width),
    end: start + width,
  }
}
