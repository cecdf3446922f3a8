// Facts about a value's low bytes.

part of packing

spec fn has_magnitudes(bits: Int, values: [Int], count: Int) -> Bool {
  bits >= 0
    and 0 <= count <= values.size
    and every at in 0..count { -bits - 1 <= values[at] <= bits }
}

proof fn one_more_magnitude(bits: Int, values: [Int], count: Int) {
  require 0 <= count < values.size, has_magnitudes(bits, values, count), bits <= Int.max_value()
  claim has_magnitudes(bits | magnitude(values[count]), values, count + 1)
}

proof fn smaller_fits(value: Int, bits: Int) {
  require -bits - 1 <= value <= bits
  claim fits_width(value, width_of(bits))
}

spec fn low_byte(value: Int, at: Int) -> u8 {
  if 0 <= at < 8 { u8.wrap(u64.wrap(value) >> (8 * at)) } else { 0 }
}

spec fn has_low_bytes(bytes: [u8], width: Width, values: [Int], count: Int) -> Bool {
  0 <= count <= values.size and count * width <= bytes.size and every at in 0..count {
    every j in 0..width { bytes.get(at * width + j) == low_byte(values[at], j) }
  }
}

pub proof fn word_has_value(word: u64, bytes: [u8], at: Int, width: Width) {
  require every j in 0..width { bytes.get(at + j) == u8.wrap(word >> (8 * j)) }
  claim value_at(bytes, at, width) == low_value(word, width)
}

pub proof fn low_bytes_have_value(bytes: [u8], at: Int, width: Width, value: Int) {
  require fits_width(value, width), every j in 0..width { bytes.get(at + j) == low_byte(value, j) }
  claim value_at(bytes, at, width) == value

  word_has_value(u64.wrap(value), bytes, at, width)
}

proof fn top_has_value(words: [u8], start: Int, bytes: [u8], at: Int, width: Width) {
  require width <= 4, 0 <= start <= words.size - 4, 0 <= at <= bytes.size - width
  require every j in 0..width { words[start + 4 - width + j] == bytes[at + j] }
  claim value_at(bytes, at, width) == Int(i32.wrap(words.load_le32(start)) >> (32 - 8 * width)) by {
    cases width
  }
}

pub proof fn same_bytes_same_value(
  first: [u8],
  at: Int,
  second: [u8],
  second_at: Int,
  width: Width,
) {
  require every j in 0..width { first.get(at + j) == second.get(second_at + j) }
  claim value_at(first, at, width) == value_at(second, second_at, width)
}

pub proof fn holds_elsewhere(first: [u8], second: [u8], width: Width, values: [Int]) {
  require holds(first, width, values, values.size), values.size * width <= second.size
  require every at in 0..values.size * width { first[at] == second[at] }
  claim holds(second, width, values, values.size)

  prove every at in 0..values.size { value_at(second, at * width, width) == values[at] } by {
    same_bytes_same_value(first, at * width, second, at * width, width)
  }
}
