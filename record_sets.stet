// A set of records that's quick to count, and to empty.

import ./owners { block_size, each_block }
import ./spans { Span }

pub type RecordSet {
  pub readonly size: Size = 0,
  masks: List<u64>,
  // The blocks whose masks aren't 0.
  used: List<Size> = [],
}

pub fn RecordSet.new(record_count: Size) -> RecordSet {
  RecordSet { masks: List.filled(record_count.ceil_div(block_size), 0) }
}

pub inline fn RecordSet.add(edit self, record: Size) {
  @add_in_block(record / block_size, u64(1) << (record % block_size))
}

pub simd fn RecordSet.add_all(edit self, spans: [Span]) {
  for span in spans {
    each_block(span, (index, mask) => if (mask & ~@masks[index]) != 0 {
      @add_in_block(index, mask)
    })
  }
}

inline fn RecordSet.add_in_block(edit self, index: Size, mask: u64) {
  if @masks[index] == 0 { @used.push(index) }
  @size += (mask & ~@masks[index]).count_ones()
  @masks[index] |= mask
}

pub fn RecordSet.clear(edit self) {
  for index in @used { @masks[index] = 0 }
  @used.clear()
  @size = 0
}
