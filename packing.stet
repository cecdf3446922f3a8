// Integers that are stored in the same few bytes each, in two's complement, lowest byte first.

pub type Width = Int where 1 <= it <= 8

// `pack` may spoil this many bytes after its values.
pub const slack = 64

pub inline fn width_of(value: Int) -> Width { magnitude(value).bit_width() / 8 + 1 }

inline fn magnitude(value: Int) -> Int { value ^ (value >> 63) }

pub simd fn width_needed(values: [Int]) -> Width {
  var lanes = [0; 8], done: Size = 0
  while done + 32 <= values.size {
    row = values[done..done + 32]
    for part in 0..4 {
      for k in 0..8 { lanes[k] |= magnitude(row[8 * part + k]) }
    }

    done += 32
  }

  var magnitudes = 0
  for k in 0..8 { magnitudes |= lanes[k] }
  for value in values[done..] { magnitudes |= magnitude(value) }
  width_of(magnitudes)
}

pub simd fn pack(values: [Int], width: Width, edit bytes: [u8]) {
  require bytes.size >= values.size * width + slack

  done = match width {
    1 => pack_rows(values, 1, edit bytes)
    2 => pack_rows(values, 2, edit bytes)
    3 => pack_rows(values, 3, edit bytes)
    4 => pack_rows(values, 4, edit bytes)
    else => 0
  }

  // Each value is stored as eight bytes, and the next one overwrites those that weren't needed.
  for at in done..values.size { bytes.store_le64(at * width, u64.wrap(values[at])) }
}

inline fn pack_rows(values: [Int], width: Width, edit bytes: [u8]) -> Size {
  var done: Size = 0
  while done + 16 <= values.size {
    row = values[done..done + 16]
    edit out = bytes[done * width..done * width + 64]
    var words = [u8(0); 64]
    for k in 0..16 { words.store_le32(4 * k, u32.wrap(row[k])) }
    for k in 0..64 { out[k] = words[(k / width * 4 + k % width) % 64] }
    done += 16
  }

  done
}

pub inline fn unpack(bytes: [u8], width: Width, edit values: [Int]) {
  require bytes.size == values.size * width

  done = if values.size < 32 { 0 } else { unpack_most(bytes, width, edit values) }
  for at in done..values.size {
    offset = at * width
    word = bytes.le64(offset) else bytes[offset..].load_le64_padded()
    values[at] = low_value(word, width)
  }
}

// The value that's in a word's low bytes.
pub inline fn low_value(word: u64, width: Width) -> Int {
  unused_bits = 64 - 8 * width
  Int.wrap(word <<% unused_bits) >> unused_bits
}

simd fn unpack_most(bytes: [u8], width: Width, edit values: [Int]) -> Size {
  match width {
    1 => unpack_rows(bytes, 1, edit values)
    2 => unpack_rows(bytes, 2, edit values)
    3 => unpack_rows(bytes, 3, edit values)
    4 => unpack_rows(bytes, 4, edit values)
    else => 0
  }
}

inline fn unpack_rows(bytes: [u8], width: Width, edit values: [Int]) -> Size {
  var done: Size = 0
  while done * width + 64 <= bytes.size {
    input = bytes[done * width..done * width + 64]
    edit row = values[done..done + 16]
    var packed = [u8(0); 64], words = [u8(0); 64]
    for k in 0..64 { packed[k] = input[k] }

    // Each value goes to the top of a word, so that shifting it down extends its sign.
    for k in 0..64 { words[k] = packed[k / 4 * width + max(k % 4 + width - 4, 0)] }
    for k in 0..16 {
      row[k] = Int(i32.wrap(words.load_le32(4 * k)) >> (32 - 8 * width))
    }

    done += 16
  }

  done
}

// A list of integers that takes little memory.
pub type Packed { width: Width, bytes: List<u8> }

pub fn Packed.new(values: [Int]) -> Packed {
  width = width_needed(values)
  var bytes = List.filled(values.size * width + slack, u8(0))
  pack(values, width, edit bytes)
  bytes.truncate(values.size * width)
  Packed { width, bytes }
}

pub fn Packed.unpack_into(self, edit values: List<Int>) {
  count = @bytes.size / @width
  values.truncate(count)
  values.grow_to(count, 0)
  unpack(@bytes, @width, edit values)
}
