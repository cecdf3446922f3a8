import leb128

const edges = List.filled_by(128, at => (u64(1) << (at / 2)) - u64(at % 2)) + [u64.max_value()]

test "a varint is stored as leb128 writes it, at the edges of every width" {
  for number in edges {
    var bytes = List.filled(11, u8(9)), expected: List<u8> = [9]
    leb128.put(edit expected, number)
    end = store_varint(edit bytes, 1, number)
    expect bytes[..end] == expected
  }
}

fn expect_same_load(bytes: [u8]) {
  var at: Size = 0, expected_at = 0
  expect load_varint(bytes, edit at) == leb128.read(bytes, edit expected_at)
  expect at == expected_at
}

test "a varint is loaded as leb128 reads it, whatever follows it" (rest: List<u8>) {
  expect_same_load(rest)
  for number in edges {
    var bytes = List<u8>()
    leb128.put(edit bytes, number)
    expect_same_load(bytes + rest)
  }
}
