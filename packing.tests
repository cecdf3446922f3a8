import random

test "values of each width are packed as their low bytes, and come back" (seed: u64) {
  var rng = random.new(seed)
  for width in 1..=8 {
    var values = List.filled_by(1 + rng.below(100), _ => Int.wrap(rng.next()) >> (64 - 8 * width))
    values[rng.below(values.size)] = Int.min_value() >> (64 - 8 * width)
    expect width_needed(values) == width

    var bytes = List.filled(values.size * width + slack, u8(7))
    pack(values, width, edit bytes)
    bytes.truncate(values.size * width)
    expect bytes == values.flat_map(value => copy u64.wrap(value).le_bytes()[..width])

    var unpacked = List.filled(values.size, 7)
    unpack(bytes, width, edit unpacked)
    expect unpacked == values
  }
}
