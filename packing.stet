// Integers that are stored in the same few bytes each, in two's complement, lowest byte first.

must only panic explicitly

part proofs/packing

pub type Width = Int where 1 <= it <= 8

// `pack` may spoil this many bytes after its values.
pub const slack = 64

pub spec fn fits_width(value: Int, width: Width) -> Bool {
  -(1 << (8 * width - 1)) <= value < 1 << (8 * width - 1)
}

// The value that's in the bytes at this offset.
pub spec fn value_at(bytes: [u8], at: Int, width: Width) -> Int {
  opaque

  low_value(u64(half_at(bytes, at)) | (u64(half_at(bytes, at + 4)) <<% 32), width)
}

spec fn half_at(bytes: [u8], at: Int) -> u32 {
  u32(bytes.get(at) else 0)
    | (u32(bytes.get(at + 1) else 0) <<% 8)
    | (u32(bytes.get(at + 2) else 0) <<% 16)
    | (u32(bytes.get(at + 3) else 0) <<% 24)
}

// Whether the bytes start with the first `count` of the values.
pub spec fn holds(bytes: [u8], width: Width, values: [Int], count: Int) -> Bool {
  0 <= count <= values.size
    and count * width <= bytes.size
    and every at in 0..count { value_at(bytes, at * width, width) == values[at] }
}

pub inline fn width_of(value: Int) -> Width {
  claim fits_width(value, result) and (result == 1 or not fits_width(value, result - 1))

  magnitude(value).bit_width() / 8 + 1
}

inline fn magnitude(value: Int) -> Int { value ^ (value >> 63) }

pub simd fn width_needed(values: [Int]) -> Width {
  claim every value in values { fits_width(value, result) }
  claim if values.size == 1 { result == width_of(values[0]) }

  var lanes = [0; 8], done: Size = 0
  while done + 32 <= values.size {
    invariant done > 0 or all_of(lanes) == 0

    row = values[done..done + 32]
    for part in 0..4 {
      invariant has_magnitudes(all_of(lanes), values, done + 8 * part)

      for k in 0..8 {
        invariant has_magnitudes(all_of(lanes), values, done + 8 * part + k)

        spec before = all_of(lanes)
        proof one_more_magnitude(before, values, done + 8 * part + k)
        lanes[k] |= magnitude(row[8 * part + k])
        prove all_of(lanes) == (before | magnitude(row[8 * part + k])) by { cases k }
      }
    }

    done += 32
  }

  var magnitudes = all_of(lanes)
  for at, value in values[done..] {
    invariant has_magnitudes(magnitudes, values, done + at)
    invariant if values.size == 1 {
      magnitudes == if at == 0 { 0 } else { magnitude(values[0]) }
    }

    proof one_more_magnitude(magnitudes, values, done + at)
    magnitudes |= magnitude(value)
  }

  prove every value in values { fits_width(value, width_of(magnitudes)) } by {
    smaller_fits(value, magnitudes)
  }

  width_of(magnitudes)
}

inline fn all_of(lanes: [Int; 8]) -> Int {
  lanes[0] | lanes[1] | lanes[2] | lanes[3] | lanes[4] | lanes[5] | lanes[6] | lanes[7]
}

pub simd fn pack(values: [Int], width: Width, edit bytes: [u8]) {
  require bytes.size >= values.size * width + slack
  proved require every value in values { fits_width(value, width) }
  claim holds(bytes, width, values, values.size)

  done = match width {
    1 => pack_rows(values, 1, edit bytes)
    2 => pack_rows(values, 2, edit bytes)
    3 => pack_rows(values, 3, edit bytes)
    4 => pack_rows(values, 4, edit bytes)
    else => 0
  }

  // Each value is stored as eight bytes, and the next one overwrites those that weren't needed.
  for at in done..values.size {
    invariant has_low_bytes(bytes, width, values, at)

    bytes.store_le64(at * width, u64.wrap(values[at]))
  }

  prove every at in 0..values.size { value_at(bytes, at * width, width) == values[at] } by {
    low_bytes_have_value(bytes, at * width, width, values[at])
  }
}

inline fn pack_rows(values: [Int], width: Width, edit bytes: [u8]) -> Size {
  proved require width <= 4
  claim has_low_bytes(bytes, width, values, result)

  var done: Size = 0
  while done + 16 <= values.size {
    row = values[done..done + 16]
    edit out = bytes[done * width..done * width + 64]
    var words = [u8(0); 64]
    for k in 0..16 {
      invariant every j in 0..4 * k { words[j] == low_byte(row[j / 4], j % 4) }

      words.store_le32(4 * k, u32.wrap(row[k]))
    }

    for k in 0..64 { out[k] = words[(k / width * 4 + k % width) % 64] }

    done += 16
  }

  done
}

pub inline fn unpack(bytes: [u8], width: Width, edit values: [Int]) {
  require bytes.size == values.size * width
  claim holds(bytes, width, values, values.size)

  done = if values.size < 32 { 0 } else { unpack_most(bytes, width, edit values) }
  for at in done..values.size {
    offset = at * width
    word = bytes.le64(offset) else bytes[offset..].load_le64_padded()
    proof word_has_value(word, bytes, offset, width)
    values[at] = low_value(word, width)
  }
}

// The value that's in a word's low bytes.
pub inline fn low_value(word: u64, width: Width) -> Int {
  unused_bits = 64 - 8 * width
  Int.wrap(word <<% unused_bits) >> unused_bits
}

simd fn unpack_most(bytes: [u8], width: Width, edit values: [Int]) -> Size {
  proved require bytes.size == values.size * width

  match width {
    1 => unpack_rows(bytes, 1, edit values)
    2 => unpack_rows(bytes, 2, edit values)
    3 => unpack_rows(bytes, 3, edit values)
    4 => unpack_rows(bytes, 4, edit values)
    else => 0
  }
}

inline fn unpack_rows(bytes: [u8], width: Width, edit values: [Int]) -> Size {
  proved require width <= 4 and bytes.size == values.size * width
  claim holds(bytes, width, values, result)

  var done: Size = 0
  while done * width + 64 <= bytes.size {
    input = bytes[done * width..done * width + 64]
    edit row = values[done..done + 16]
    var packed = [u8(0); 64], words = [u8(0); 64]
    for k in 0..64 { packed[k] = input[k] }

    // Each value goes to the top of a word, so that shifting it down extends its sign.
    for k in 0..64 { words[k] = packed[k / 4 * width + max(k % 4 + width - 4, 0)] }
    for k in 0..16 {
      proof top_has_value(words, 4 * k, bytes, (done + k) * width, width)
      row[k] = Int(i32.wrap(words.load_le32(4 * k)) >> (32 - 8 * width))
    }

    done += 16
  }

  done
}

// A list of integers that takes little memory.
pub type Packed { width: Width, bytes: List<u8>, pub readonly values: ProofOnly<List<Int>> }
  claim @bytes.size == @values.size * @width and holds(@bytes, @width, @values, @values.size)

pub fn Packed.new(values: [Int]) -> Packed {
  claim result.values == values

  width = width_needed(values)
  var bytes = List.filled(values.size * width + slack, u8(0))
  pack(values, width, edit bytes)
  proof holds_elsewhere(bytes, bytes[..values.size * width], width, values)
  bytes.truncate(values.size * width)
  Packed { width, bytes, values: proof_only(values) }
}

pub fn Packed.unpack_into(self, edit values: List<Int>) {
  claim values == @values

  count = @bytes.size / @width
  values.truncate(count)
  values.grow_to(count, 0)
  unpack(@bytes, @width, edit values)
}
