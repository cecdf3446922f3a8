// A set of records that's quick to count, and to empty.

must only panic explicitly

import ./owners { block_size, each_block }
import ./spans { Span }

pub type RecordSet {
  pub readonly size: Size = 0,
  masks: List<u64>,
  // The blocks whose masks aren't 0.
  used: List<Size> = [],
}
  claim @size == @masks.sum(mask => mask.count_ones())
  claim every index in @used { index < @masks.size }
  claim every index, mask in @masks { mask == 0 or @used.has(index) }
  claim every method { @capacity() == (old self).capacity() }

pub spec fn RecordSet.capacity(self) -> Int { @masks.size * block_size }

pub fn RecordSet.new(record_count: Size) -> RecordSet {
  RecordSet { masks: List.filled(record_count.ceil_div(block_size), 0) }
}

pub inline fn RecordSet.add(edit self, record: Size) {
  proved require record < @capacity()

  @add_in_block(record / block_size, u64(1) << (record % block_size))
}

pub simd fn RecordSet.add_all(edit self, spans: [Span]) {
  proved require every span in spans { span.end <= @capacity() }
  claim never panics

  for span in spans { each_block(span, (index, mask) => @add_if_new(index, mask)) }
}

inline fn RecordSet.add_if_new(edit self, index: Size, mask: u64) {
  proved require index < @masks.size

  if (mask & ~@masks[index]) != 0 { @add_in_block(index, mask) }
}

inline fn RecordSet.add_in_block(edit self, index: Size, mask: u64) {
  proved require index < @masks.size
  claim never panics

  if @masks[index] == 0 { @used.push(index) }
  @size += (mask & ~@masks[index]).count_ones()
  @masks[index] |= mask
}

pub fn RecordSet.clear(edit self) {
  for at, index in @used {
    invariant every k, mask in @masks { mask == 0 or @used[at..].has(k) }

    @masks[index] = 0
  }

  @used.clear()
  @size = 0
}
