test "a pair is written as leb128 writes it, at the edges of every width" {
  edges = List.filled_by(128, at => (u64(1) << (at / 2)) - u64(at % 2)) + [u64.max_value()]
  for first in edges {
    for second in edges {
      var out: List<u8> = [9], expected: List<u8> = [9]
      put_pair(edit out, first, second)
      for number in [first, second] { leb128.put(edit expected, number) }
      expect out == expected and out.size == 1 + varint_size(first) + varint_size(second)
    }
  }
}
