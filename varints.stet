// LEB128 varints, handled a word at a time. Their sizes are as good as random, so a loop over their
// bytes would be mispredicted.

import arrays
import hint

// A number is short if its varint takes at most four bytes.
const short_limit: u64 = 1 << 28

pub type VarintSize = Int where 1 <= it <= 10

pub inline fn varint_size(number: u64) -> VarintSize {
  // For every width up to 64, this is a seventh of it rounded up, and at least 1.
  (9 * number.bit_width() + 64) / 64
}

// The bits that say that another byte follows, by the width of a short number.
const continuations: [u32; 65] =
  arrays.filled_by(width => u32(0x80_8080) >> (8 * ((28 - width.clamp(1, 28)) / 7)))

// Returns where the varint ends. It may spoil the three bytes after that.
pub inline fn store_varint(edit bytes: [u8], at: Size, number: u64) -> Size {
  require at + 10 <= bytes.size

  if number < short_limit {
    // Adding some of a number's bits to it moves those bits up.
    halves = number + 3 * (number & 0xfff_c000)
    spread = u32(halves + (halves & 0x3f80_3f80))
    bytes.store_le32(at, spread | continuations[number.bit_width()])
  } else {
    store_long(edit bytes[at..at + varint_size(number)], number)
  }

  at + varint_size(number)
}

fn store_long(edit bytes: [u8], number: u64) {
  hint.no_inline()
  for at, edit byte in bytes { byte = u8.wrap(number >> (7 * at)) | 0x80 }
  bytes[bytes.size - 1] &= 0x7f
}
