// Says which chain owns each record. A chain owns a record if the only way to recover its value is
// to rerun that chain. A record whose value is in the log, or is still its first 0, has no owner.
//
// Recovery consults this for each command before any thread starts, so it has to be much quicker
// than running the command. It therefore handles a block of 64 records at a time, by bit masks.

import ./spans { Span }

pub const nobody = 0

pub const block_size = 64
const whole_block = u64.max_value()

// `common` has a bit for each record of the block that `owner` owns.
type Block { common: u64 = 0, owner: Size = nobody }

pub type Owners {
  blocks: List<Block>,
  // For each block, the records that have some other owner, which is in `exceptions`.
  exceptional: List<u64>,
  exceptions: List<Size>,
} where exceptional.size == blocks.size

pub fn Owners.new(record_count: Size) -> Owners {
  block_count = record_count.ceil_div(block_size)
  Owners {
    blocks: List.filled(block_count, Block {}),
    exceptional: List.filled(block_count, 0),
    exceptions: List.filled(record_count, 0),
  }
}

// Returns an owner that has both records, if their blocks show that at a glance, or else nobody.
pub inline fn Owners.common_owner(self, first: Size, second: Size) -> Size {
  a = @blocks[first / block_size]
  b = @blocks[second / block_size]
  both = (a.common >> (first % block_size)) & (b.common >> (second % block_size))
  if (both & 1) != 0 and a.owner == b.owner { a.owner } else { nobody }
}

pub inline fn Owners.owner_of(self, record: Size) -> Size {
  index = record / block_size
  if (@exceptional[index] & bit_of(record)) != 0 { return @exceptions[record] }
  block = @blocks[index]
  block.owner * Int((block.common & bit_of(record)) != 0)
}

// Like `assign`, for one record.
pub inline fn Owners.assign_one(edit self, record: Size, owner: Size) {
  index = record / block_size
  bit = bit_of(record)
  edit block = @blocks[index]
  others = block.common & ~bit

  // A branch here would be a coin toss, so this picks by a mask. The last line does no harm either
  // way.
  is_common = u64(0) -% u64(Int((others == 0) | (block.owner == owner)))
  block.common = others | (bit & is_common)
  block.owner = if others == 0 { owner } else { block.owner }
  @exceptional[index] = (@exceptional[index] | bit) ^ (bit & is_common)
  @exceptions[record] = owner
}

pub inline fn Owners.release_one(edit self, record: Size) {
  @release_in_block(record / block_size, bit_of(record))
}

pub fn Owners.assign(edit self, span: Span, owner: Size) {
  each_block(span, (index, mask) => @assign_in_block(index, mask, owner))
}

// Like `assign`, but leaves out the records that have no owner.
pub fn Owners.reassign(edit self, span: Span, owner: Size) {
  each_block(span, (index, mask) => {
    owned = mask & (@blocks[index].common | @exceptional[index])
    if owned != 0 { @assign_in_block(index, owned, owner) }
  })
}

pub fn Owners.release(edit self, span: Span) {
  each_block(span, (index, mask) => @release_in_block(index, mask))
}

// Appends the owners of the span's records to a list. An owner may be listed more than once.
pub fn Owners.list_owners(self, span: Span, edit found: List<Size>) {
  var previous: Size = nobody
  each_block(span, (index, mask) => {
    block = @blocks[index]
    if previous != block.owner and (block.common & mask) != 0 {
      found.push(block.owner)
      previous = block.owner
    }

    each_record(index, @exceptional[index] & mask, record => found.push(@exceptions[record]))
  })
}

// Visits each of the span's owned records once, in pieces whose records have the same owner.
pub fn Owners.each_owned_span(self, span: Span, visit: fn(Span, Size)) {
  each_block(span, (index, mask) => {
    block = @blocks[index]
    each_span(index, block.common & mask, piece => visit(piece, block.owner))
    each_record(index, @exceptional[index] & mask, record => {
      visit(Span.single(record), @exceptions[record])
    })
  })
}

inline fn Owners.assign_in_block(edit self, index: Size, mask: u64, owner: Size) {
  @release_in_block(index, mask)
  edit block = @blocks[index]
  if mask == whole_block {
    block = Block { common: mask, owner }
    return
  }

  if block.owner == owner {
    block.common |= mask
    return
  }

  // Of the two owners, the one with fewer records here has them listed one by one.
  var minority = mask, minority_owner = owner
  if mask.count_ones() > block.common.count_ones() {
    swap(edit block.common, edit minority)
    swap(edit block.owner, edit minority_owner)
  }

  @exceptional[index] |= minority
  each_record(index, minority, record => { @exceptions[record] = minority_owner })
}

inline fn Owners.release_in_block(edit self, index: Size, mask: u64) {
  @blocks[index].common &= ~mask
  @exceptional[index] &= ~mask
}

fn bit_of(record: Size) -> u64 { u64(1) << (record % block_size) }

// Visits each block that the span touches, with a mask of the span's records in it.
pub inline fn each_block(span: Span, visit: fn(Size, u64)) {
  var at = span.start
  while at < span.end {
    first_bit = at % block_size
    size = min(block_size - first_bit, span.end - at)
    if size == block_size {
      // With a constant mask, most of what `visit` does is compiled away.
      for index in at / block_size..span.end / block_size { visit(index, whole_block) }
      at = span.end - span.end % block_size
    } else {
      visit(at / block_size, mask_of(first_bit, size))
      at += size
    }
  }
}

inline fn each_record(index: Size, mask: u64, visit: fn(Size)) {
  var left = mask
  while left != 0 {
    visit(index * block_size + left.trailing_zeros())
    left &= left - 1
  }
}

// Visits each stretch of neighboring records in a block's mask.
inline fn each_span(index: Size, mask: u64, visit: fn(Span)) {
  var left = mask
  while left != 0 {
    first_bit = left.trailing_zeros()
    size = (~(left >> first_bit)).trailing_zeros()
    start = index * block_size + first_bit
    visit(Span(start, start + size))
    left &= ~mask_of(first_bit, size)
  }
}

fn mask_of(first_bit: Size, size: Size) -> u64 {
  require size >= 1, first_bit + size <= block_size

  (whole_block >> (block_size - size)) << first_bit
}
