// Says which chain owns each record. A chain owns a record if the only way to recover its value is
// to rerun that chain. A record whose value is in the log, or is still its first 0, has no owner.
//
// Recovery consults this for each command before any thread starts, so it has to be much quicker
// than running the command. It therefore handles a block of 64 records at a time, by bit masks.

import ./spans { Span }

const block_size = 64
const whole_block = u64.max_value()

// Each mask has a bit for each record of the block, and no record is in both.
type Block {
  // The records that `owner` owns.
  common: u64 = 0,
  owner: Size = 0,
  // The records whose owners are in `Owners.exceptions`.
  exceptional: u64 = 0,
}

pub type Owners { blocks: List<Block>, exceptions: List<Size> }

pub fn Owners.new(record_count: Size) -> Owners {
  Owners {
    blocks: List.filled(record_count.ceil_div(block_size), Block {}),
    exceptions: List.filled(record_count, 0),
  }
}

pub fn Owners.assign(edit self, span: Span, owner: Size) {
  each_block(span, (index, mask) => @assign_in_block(index, mask, owner))
}

// Like `assign`, but leaves out the records that have no owner.
pub fn Owners.reassign(edit self, span: Span, owner: Size) {
  each_block(span, (index, mask) => {
    owned = mask & (@blocks[index].common | @blocks[index].exceptional)
    if owned != 0 { @assign_in_block(index, owned, owner) }
  })
}

pub fn Owners.release(edit self, span: Span) {
  each_block(span, (index, mask) => @blocks[index].release(mask))
}

// Visits the owners of the span's records. An owner may be visited more than once.
pub fn Owners.each_owner(self, span: Span, visit: fn(Size)) {
  var previous: Size? = none
  each_block(span, (index, mask) => {
    block = @blocks[index]
    if previous != block.owner and (block.common & mask) != 0 {
      visit(block.owner)
      previous = block.owner
    }

    each_record(index, block.exceptional & mask, record => visit(@exceptions[record]))
  })
}

// Visits each of the span's owned records once, in pieces whose records have the same owner.
pub fn Owners.each_owned_span(self, span: Span, visit: fn(Span, Size)) {
  each_block(span, (index, mask) => {
    block = @blocks[index]
    each_span(index, block.common & mask, piece => visit(piece, block.owner))
    each_record(index, block.exceptional & mask, record => {
      visit(Span.single(record), @exceptions[record])
    })
  })
}

inline fn Owners.assign_in_block(edit self, index: Size, mask: u64, owner: Size) {
  edit block = @blocks[index]
  if mask == whole_block {
    block = Block { common: mask, owner }
    return
  }

  block.release(mask)
  if block.owner == owner {
    block.common |= mask
    return
  }

  // Of the two owners, the one with fewer records here has them listed one by one.
  var minority = mask, minority_owner = owner
  if mask.count_ones() > block.common.count_ones() {
    swap(edit block.common, edit minority)
    swap(edit block.owner, edit minority_owner)
  }

  block.exceptional |= minority
  each_record(index, minority, record => { @exceptions[record] = minority_owner })
}

fn Block.release(edit self, mask: u64) {
  @common &= ~mask
  @exceptional &= ~mask
}

// Visits each block that the span touches, with a mask of the span's records in it.
inline fn each_block(span: Span, visit: fn(Size, u64)) {
  var at = span.start
  while at < span.end {
    first_bit = at % block_size
    size = min(block_size - first_bit, span.end - at)
    if size == block_size {
      // With a constant mask, most of what `visit` does is compiled away.
      for index in at / block_size..span.end / block_size { visit(index, whole_block) }
      at = span.end - span.end % block_size
    } else {
      visit(at / block_size, mask_of(first_bit, size))
      at += size
    }
  }
}

inline fn each_record(index: Size, mask: u64, visit: fn(Size)) {
  var left = mask
  while left != 0 {
    visit(index * block_size + left.trailing_zeros())
    left &= left - 1
  }
}

// Visits each stretch of neighboring records in a block's mask.
inline fn each_span(index: Size, mask: u64, visit: fn(Span)) {
  var left = mask
  while left != 0 {
    first_bit = left.trailing_zeros()
    size = (~(left >> first_bit)).trailing_zeros()
    start = index * block_size + first_bit
    visit(Span(start, start + size))
    left &= ~mask_of(first_bit, size)
  }
}

fn mask_of(first_bit: Size, size: Size) -> u64 {
  require size >= 1, first_bit + size <= block_size

  (whole_block >> (block_size - size)) << first_bit
}
