import random

import ./buffers { Buffer }
import ./model
import ./workloads { random_value }

// outlines.tests covers `skim` and `try_decode_ends`.
test "a batch decodes just the transfers whose numbers are short" {
  numbers = [0, 127, 128, (1 << 14) - 1, 1 << 14, 0x15_5555, 1 << 21, (1 << 28) - 1, 1 << 28]
  for from in numbers {
    var log: List<u8> = [7, 0, 1, 1], offsets: List<Int> = [0]
    var expected: List<(Size, Size, Int)?> = [none]
    for to in numbers {
      for coded in numbers {
        amount = leb128.from_zigzag(u64(coded))
        offsets.push(log.size)
        log.extend(model.command_entry(:transfer(from, to, amount)))
        expected.push(if (from | to | coded) < 1 << 28 { (from, to, amount) } else { none })
      }
    }

    log.grow_by(16, 0xff)
    var batch = Batch {}
    batch.decode(log, offsets)
    expect List.filled_by(offsets.size, at => batch.transfer(at)) == expected
  }
}

test "a pair is read as any results are, and if it's damaged, perhaps not at all" (seed: u64) {
  var rng = random.new(seed)
  records = List.filled_by(200, _ => random_value(edit rng))
  for _ in 0..50 {
    var out = Buffer()
    entries.put_transfer_results(edit out, rng.below(200), rng.below(200), records)
    var log = concat([out.bytes(), [u8(0); 32]])
    is_damaged = rng.chance(0.5)
    if is_damaged { log[rng.below(out.size)] ^= u8(1) << rng.below(8) }
    (first, second) = read_pair(log, 0, 200) else {
      expect is_damaged
      continue
    }

    var found = List<(Int, Int)>(), at: Size = 0
    _ = entries.read_entry(log, edit at, 200, run => {
      var value = [0]
      packing.unpack(run.values, run.width, edit value)
      found.push((run.span.start, value[0]))
    })

    expect found == [(first.record, first.value), (second.record, second.value)]
    expect at == second.end + 1
  }
}
