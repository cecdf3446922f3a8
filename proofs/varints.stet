// Ties the tricks on words to leb128's definitions.

part of varints

proof fn encoding_size(number: u64) {
  claim encoding(Int(number)).size == (9 * number.bit_width() + 64) / 64
}

spec fn encoded_byte(number: u64, at: Int, size: Int) -> u8 {
  require 0 <= at < 10

  if at == size - 1 {
    u8.wrap(number >> (7 * at)) & 0x7f
  } else {
    u8.wrap(number >> (7 * at)) | 0x80
  }
}

proof fn encoding_bytes(number: u64) {
  spec bytes = encoding(Int(number))
  claim bytes.size <= 10
    and every at in 0..bytes.size { bytes[at] == encoded_byte(number, at, bytes.size) }

  encoding_size(number)
  if number >= 128 { encoding_bytes(number >> 7) }
}

pub proof fn word_has_varint(bytes: [u8], at: Int) {
  require 0 <= at, at + 4 <= bytes.size, starts_short(bytes.load_le32(at))

  spec word = bytes.load_le32(at)
  claim has_varint(bytes, at) and varint_end(bytes, at) == at + first_size(word)
  claim varint_at(bytes, at) == first_value(word)

  rest = bytes[at..]
  word_by_bytes(word, rest[0], rest[1], rest[2], rest[3])
  prove leb128.end(rest, 0) == first_size(word) by { unfold leb128.end 4 }
  prove leb128.value(rest, 4) == (leb128.value(rest, 3) | (u64(rest[3] & 127) <<% 21))
}

proof fn word_by_bytes(word: u32, a: u8, b: u8, c: u8, d: u8) {
  require starts_short(word)
  require a == u8.wrap(word),
    b == u8.wrap(word >> 8),
    c == u8.wrap(word >> 16),
    d == u8.wrap(word >> 24)

  spec one = u64(a & 127)
  spec two = one | (u64(b & 127) <<% 7)
  spec three = two | (u64(c & 127) <<% 14)
  spec four = three | (u64(d & 127) <<% 21)
  claim if a < 128 { first_size(word) == 1 and first_value(word) == one }
  claim if a >= 128 and b < 128 { first_size(word) == 2 and first_value(word) == two }
  claim if a >= 128 and b >= 128 and c < 128 {
    first_size(word) == 3 and first_value(word) == three
  }

  claim if a >= 128 and b >= 128 and c >= 128 {
    d < 128 and first_size(word) == 4 and first_value(word) == four
  }
}

pub proof fn reads_back(bytes: [u8], at: Int, number: u64) {
  require appears_at(bytes, encoding(Int(number)), at)
  claim has_varint(bytes, at) and varint_at(bytes, at) == number
  claim varint_end(bytes, at) == at + encoding(Int(number)).size

  leb128.reads_back(bytes[at..], number)
}

pub proof fn byte_is_varint(bytes: [u8], at: Int) {
  claim if bytes.get(at) is some(byte) and byte < 0x80 {
    has_varint(bytes, at) and varint_at(bytes, at) == byte and varint_end(bytes, at) == at + 1
  }
}

pub proof fn ends_at_first_stop(bytes: [u8], at: Int, size: Int) {
  require 0 <= at, 1 <= size <= bytes.size - at, bytes[at + size - 1] < 0x80
  require every k in at..at + size - 1 { bytes[k] >= 0x80 }
  claim if size < leb128.max_size { has_varint(bytes, at) }
  claim if has_varint(bytes, at) { varint_end(bytes, at) == at + size }
}

pub proof fn spare_bits_are_counted(word: u32) {
  require starts_short(word)
  claim ((((~first_mask(word) & 0x0808_0808) *% 0x0101_0101) >> 24) & 31)
    == 32 - 8 * first_size(word)
}
