import leb128

const edges = List.filled_by(128, at => (u64(1) << (at / 2)) - u64(at % 2)) + [u64.max_value()]

test "a varint is stored as leb128 writes it, at the edges of every width" {
  for number in edges {
    var bytes = List.filled(11, u8(9)), expected: List<u8> = [9]
    leb128.put(edit expected, number)
    end = store_varint(edit bytes, 1, number)
    expect bytes[..end] == expected
  }
}
