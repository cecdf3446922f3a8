import ./model

// outlines.tests covers `skim` and `try_decode_ends`.
test "a batch decodes just the transfers whose numbers are short" {
  numbers = [0, 127, 128, (1 << 14) - 1, 1 << 14, 0x15_5555, 1 << 21, (1 << 28) - 1, 1 << 28]
  for from in numbers {
    var log: List<u8> = [7, 0, 1, 1], offsets: List<Int> = [0]
    var expected: List<(Size, Size, Int)?> = [none]
    for to in numbers {
      for coded in numbers {
        amount = leb128.from_zigzag(u64(coded))
        offsets.push(log.size)
        log.extend(model.command_entry(:transfer(from, to, amount)))
        expected.push(if (from | to | coded) < 1 << 28 { (from, to, amount) } else { none })
      }
    }

    log.grow_by(16, 0xff)
    var batch = Batch {}
    batch.decode(log, offsets)
    expect List.filled_by(offsets.size, at => batch.transfer(at)) == expected
  }
}
