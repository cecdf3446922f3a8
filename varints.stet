// LEB128 varints, handled a word at a time. Their sizes are as good as random, so a loop over their
// bytes would be mispredicted.

import leb128 { encoding }

part proofs/varints

// A number is short if its varint takes at most four bytes.
pub const short_limit: u64 = 1 << 28

pub type VarintSize = Int where 1 <= it <= 10

// Whether a varint can be read at this offset. If so, the next two give its value and its end.
pub spec fn has_varint(bytes: [u8], at: Int) -> Bool {
  opaque
  0 <= at <= bytes.size and leb128.end(bytes[at..], 0) > 0
}

pub spec fn varint_at(bytes: [u8], at: Int) -> u64 {
  opaque
  if has_varint(bytes, at) { leb128.first(bytes[at..]) } else { 0 }
}

pub spec fn varint_end(bytes: [u8], at: Int) -> Int {
  opaque

  claim if has_varint(bytes, at) { 0 <= at < result <= bytes.size }

  if has_varint(bytes, at) { at + leb128.end(bytes[at..], 0) } else { at }
}

// Whether `part` has been written from `at` up to `end`, and nothing before it has changed.
pub spec fn is_stored(bytes: [u8], before: [u8], at: Int, end: Int, part: [u8]) -> Bool {
  0 <= at
    and end == at + part.size
    and end <= bytes.size
    and bytes.size == before.size
    and bytes[..end] == before[..at] + part
}

pub inline fn varint_size(number: u64) -> VarintSize {
  claim result == encoding(Int(number)).size

  // For every width up to 64, this is a seventh of it rounded up, and at least 1.
  (9 * number.bit_width() + 64) / 64
}

// A short varint's size, and its bits that say that another byte follows.
data Shape { size: u8 where 1 <= it <= 4, continuations: u32 }

// They're listed by the number's leading zeros.
const shapes = all_shapes()

fn all_shapes() -> [Shape; 33] {
  var all = [Shape { size: 1, continuations: 0 }; 33]
  for zeros, edit shape in all {
    size = (32 - zeros).clamp(1, 28).ceil_div(7)
    shape = Shape { size: u8(size), continuations: u32(0x80_8080) >> (8 * (4 - size)) }
  }

  all
}

pub inline fn short_size(number: u32) -> Int {
  claim if number < short_limit { result == varint_size(number) }

  shapes[number.leading_zeros()].size
}

// Returns where the varint ends. It may spoil the three bytes after that.
pub inline fn store_varint(edit bytes: [u8], at: Size, number: u64) -> Size {
  claim is_stored(bytes, old bytes, at, result, encoding(Int(number)))

  if number < short_limit { return store_short(edit bytes, at, u32(number)) }
  store_long(edit bytes[at..at + varint_size(number)], number)
  at + varint_size(number)
}

pub inline fn store_short(edit bytes: [u8], at: Size, number: u32) -> Size {
  proved require number < short_limit
  claim is_stored(bytes, old bytes, at, result, encoding(Int(number)))

  // Adding some of a number's bits to it moves those bits up.
  halves = u64(number) + 3 * u64(number & 0xfff_c000)
  spread = u32.wrap(halves + (halves & 0x3f80_3f80))
  bytes.store_le32(at, spread | shapes[number.leading_zeros()].continuations)
  proof encoding_bytes(u64(number))
  prove every k in 0..4 {
    if k < short_size(number) {
      bytes[at + k] == encoded_byte(u64(number), k, short_size(number))
    }
  }

  at + short_size(number)
}

fn store_long(edit bytes: [u8], number: u64) {
  proved require bytes.size == varint_size(number)
  claim bytes == encoding(Int(number)) by { encoding_bytes(number) }

  for at, edit byte in bytes { byte = u8.wrap(number >> (7 * at)) | 0x80 }
  bytes[bytes.size - 1] &= 0x7f
}

// A bit for each byte of the word that could end a varint.
inline fn stops(word: u32) -> u32 { ~word & 0x8080_8080 }

// Whether the word holds all of the varint that it starts with. The functions below are right
// only if it does. Each step of theirs has a vector instruction.
pub inline fn starts_short(word: u32) -> Bool { stops(word) != 0 }

pub inline fn first_value(word: u32) -> u32 {
  groups = word & first_mask(word) & 0x7f7f_7f7f
  halves = groups -% ((groups & 0x7f00_7f00) >> 1)
  (halves & 0x3fff) | ((halves >> 2) & 0xfff_c000)
}

// The four bytes that follow the word's first varint, given the next word.
pub inline fn after_first(word: u32, next: u32) -> u32 { shifted(word, word, next) }

// Drops as many bytes from two words as `leader`'s first varint has, and returns the next four.
pub inline fn shifted(leader: u32, low: u32, high: u32) -> u32 {
  // The product adds up an 8 for each byte that's outside the varint.
  spare_bits = (((~first_mask(leader) & 0x0808_0808) *% 0x0101_0101) >> 24) & 31
  ((low >> 1) >> Int(31 - spare_bits)) | (high <<% Int(spare_bits))
}

pub inline fn first_size(word: u32) -> Size { stops(word).trailing_zeros() / 8 + 1 }

inline fn first_mask(word: u32) -> u32 { stops(word) ^ (stops(word) -% 1) }

// Like `leb128.read`.
pub inline fn load_varint(bytes: [u8], edit at: Size) -> u64? {
  claim (result is not none) == has_varint(bytes, old at)
  claim if result is some(number) {
    number == varint_at(bytes, old at) and at == varint_end(bytes, old at)
  }

  if bytes.le32(at) is some(word) and starts_short(word) {
    proof word_has_varint(bytes, at)
    at += first_size(word)
    return u64(first_value(word))
  }

  (number, end) = try load_long(bytes, at)
  at = end
  number
}

fn load_long(bytes: [u8], start: Size) -> (u64, Size)? {
  var at: Int = start
  number = try leb128.read(bytes, edit at)
  (number, at)
}
