// LEB128 varints, handled a word at a time. Their sizes are as good as random, so a loop over their
// bytes would be mispredicted.

import arrays
import hint
import leb128

// A number is short if its varint takes at most four bytes.
const short_limit: u64 = 1 << 28

pub type VarintSize = Int where 1 <= it <= 10

pub inline fn varint_size(number: u64) -> VarintSize {
  // For every width up to 64, this is a seventh of it rounded up, and at least 1.
  (9 * number.bit_width() + 64) / 64
}

// The bits that say that another byte follows, by the width of a short number.
const continuations: [u32; 65] =
  arrays.filled_by(width => u32(0x80_8080) >> (8 * ((28 - width.clamp(1, 28)) / 7)))

// Returns where the varint ends. It may spoil the three bytes after that.
pub inline fn store_varint(edit bytes: [u8], at: Size, number: u64) -> Size {
  require at + 10 <= bytes.size

  if number < short_limit {
    // Adding some of a number's bits to it moves those bits up.
    halves = number + 3 * (number & 0xfff_c000)
    spread = u32(halves + (halves & 0x3f80_3f80))
    bytes.store_le32(at, spread | continuations[number.bit_width()])
  } else {
    store_long(edit bytes[at..at + varint_size(number)], number)
  }

  at + varint_size(number)
}

fn store_long(edit bytes: [u8], number: u64) {
  hint.no_inline()
  for at, edit byte in bytes { byte = u8.wrap(number >> (7 * at)) | 0x80 }
  bytes[bytes.size - 1] &= 0x7f
}

// The value of a short varint, from a word that has it in its low `size` bytes.
pub inline fn short_value(word: u32, size: Int) -> u32 {
  require 1 <= size <= 4

  groups = u64(word & 0x7f7f_7f7f) & ((u64(1) << (8 * size)) - 1)
  halves = groups -% ((groups & 0x7f00_7f00) >> 1)
  u32.wrap((halves & 0x3fff) | ((halves >> 16) << 14))
}

// Like `leb128.read`.
pub inline fn load_varint(bytes: [u8], edit at: Size) -> u64? {
  if bytes.le32(at) is some(word) and (~word & 0x8080_8080) != 0 {
    size = (~word & 0x8080_8080).trailing_zeros() / 8 + 1
    at += size
    return u64(short_value(word, size))
  }

  (number, end) = try load_long(bytes, at)
  at = end
  number
}

fn load_long(bytes: [u8], start: Size) -> (u64, Size)? {
  hint.no_inline()
  var at: Int = start
  number = try leb128.read(bytes, edit at)
  (number, at)
}
