// LEB128 varints, handled a word at a time. Their sizes are as good as random, so a loop over their
// bytes would be mispredicted.

import arrays
import leb128

// A number is short if its varint takes at most four bytes.
pub const short_limit: u64 = 1 << 28

pub inline fn varint_size(number: u64) -> Size {
  // For every width up to 64, this is a seventh of it rounded up, and at least 1.
  (9 * number.bit_width() + 64) / 64
}

pub inline fn put_pair(edit out: List<u8>, first: u64, second: u64) {
  if (first | second) < short_limit {
    put_short_pair(edit out, first, second)
  } else {
    leb128.put(edit out, first)
    leb128.put(edit out, second)
  }
}

pub inline fn put_short_pair(edit out: List<u8>, first: u64, second: u64) {
  require first < short_limit, second < short_limit

  word = encoded(first) | (encoded(second) <<% (8 * varint_size(first)))
  put_low_bytes(edit out, word, varint_size(first) + varint_size(second))
}

pub inline fn put_low_bytes(edit out: List<u8>, word: u64, count: Size) {
  start = out.size
  out.put_le64(word)
  out.truncate(start + count)
}

// The bits that say that another byte follows, by the width of a short number.
const continuations: [u32; 29] =
  arrays.filled_by(width => u32(0x80_8080) >> (8 * ((28 - max(width, 1)) / 7)))

inline fn encoded(number: u64) -> u64 {
  require number < short_limit

  // Adding some of a number's bits to it moves those bits up.
  halves = number +% 3 *% (number & 0xfff_c000)
  (halves +% (halves & 0x3f80_3f80)) | continuations[number.bit_width()]
}
