// Says which chain owns each record. A chain owns a record if the only way to recover its value is
// to rerun that chain. A record whose value is in the log, or is still its first 0, has no owner.
//
// Recovery consults this for each command before any thread starts, so it has to be much quicker
// than running the command. It therefore handles a block of 64 records at a time, by bit masks.

import ./exceptions { Exceptions, PageMask, page_size }
import ./renumberings { Renumbering }
import ./spans { Span }

pub const nobody = 0

pub const block_size = 64
const blocks_per_page = page_size / block_size
const whole_block = u64.max_value()

// `common` has a bit for each record of the block that `owner` owns.
type Block { common: u64 = 0, owner: Size = nobody }

pub type Owners {
  blocks: List<Block>,
  // For each block, the records that have an owner. If it isn't the block's, it's in `exceptions`.
  owned: List<u64>,
  exceptions: Exceptions,
} where owned.size == blocks.size

pub fn Owners.new(record_count: Size) -> Owners {
  block_count = record_count.ceil_div(block_size)
  Owners {
    blocks: List.filled(block_count, Block {}),
    owned: List.filled(block_count, 0),
    exceptions: Exceptions(record_count),
  }
}

// Returns an owner that has both records, if their blocks show that at a glance, or else nobody.
pub inline fn Owners.common_owner(self, first: Size, second: Size) -> Size {
  a = @blocks[first / block_size]
  b = @blocks[second / block_size]
  both = (a.common >> (first % block_size)) & (b.common >> (second % block_size))
  if (both & 1) != 0 and a.owner == b.owner { a.owner } else { nobody }
}

pub inline fn Owners.is_owned(self, record: Size) -> Bool {
  (@owned[record / block_size] & bit_of(record)) != 0
}

pub inline fn Owners.owner_of(self, record: Size) -> Size {
  block = @blocks[record / block_size]
  if (block.common & bit_of(record)) != 0 { return block.owner }
  if @is_owned(record) { @exceptions.get(record) } else { nobody }
}

// Like `assign`, for one record.
pub inline fn Owners.assign_one(edit self, record: Size, owner: Size) {
  bit = bit_of(record)
  @owned[record / block_size] |= bit

  // A branch here would be a coin toss, so even a record that's common is put in the exceptions.
  edit block = @blocks[record / block_size]
  others = block.common & ~bit
  block.owner = if others == 0 { owner } else { block.owner }
  block.common = others | (if block.owner == owner { bit } else { 0 })
  @exceptions.put(record, owner)
}

pub inline fn Owners.release_one(edit self, record: Size) {
  @release_in_block(record / block_size, bit_of(record))
}

pub simd fn Owners.assign(edit self, span: Span, owner: Size) {
  if @sole_inner_owner(span) == owner {
    for edge in edges(span) {
      each_block(edge, (index, mask) => @assign_in_block(index, mask, owner))
    }

    return
  }

  each_block(span, (index, mask) => @assign_in_block(index, mask, owner))
  @forget_exceptions(span)
}

// Like `assign`, but leaves out the records that have no owner.
pub simd fn Owners.reassign(edit self, span: Span, owner: Size) {
  each_block(span, (index, mask) => {
    owned = mask & @owned[index]
    if owned != 0 { @assign_in_block(index, owned, owner) }
  })

  @forget_exceptions(span)
}

pub simd fn Owners.release(edit self, span: Span) {
  each_block(span, (index, mask) => @release_in_block(index, mask))
  @forget_exceptions(span)
}

pub simd fn Owners.renumber(edit self, renumbering: Renumbering) {
  for edit block in @blocks { block.owner = renumbering.new_id_or_zero(block.owner) }
  @exceptions.renumber(renumbering)
}

// Clears each page that the span touches, if it has no exceptions left.
inline fn Owners.forget_exceptions(edit self, span: Span) {
  for page in span.start / page_size..span.end.ceil_div(page_size) {
    if not @exceptions.has_any(page) { continue }
    blocks = @blocks.chunk_up_to(page, blocks_per_page)
    owned = @owned.chunk_up_to(page, blocks_per_page)
    if blocks.size.all_below(k => blocks[k].common == owned[k]) { @exceptions.clear(page) }
  }
}

// Appends the owners of the span's records to a list. It may repeat them, and add nobody.
pub simd fn Owners.list_owners(self, span: Span, edit found: List<Size>) {
  if @sole_inner_owner(span) is some(owner) {
    found.push(owner)
    for edge in edges(span) { @list_by_pages(edge, edit found) }
  } else {
    @list_by_pages(span, edit found)
  }
}

// The owner of all the blocks that lie wholly in a span, if there are some and they have just one.
inline fn Owners.sole_inner_owner(self, span: Span) -> Size? {
  blocks = try @blocks.slice(span.start.ceil_div(block_size), span.end / block_size)
  first = try blocks.first()
  if first.common != whole_block { return none }
  var differences = u64(0)
  for block in blocks {
    differences |= ~block.common | u64(block.owner ^ first.owner)
  }

  if differences == 0 { first.owner } else { none }
}

// The parts of a span before and after the blocks that lie wholly in it.
fn edges(span: Span) -> [Span; 2] {
  [
    Span(span.start, span.start.round_up(block_size)),
    Span(span.end.round_down(block_size), span.end),
  ]
}

simd fn Owners.list_by_pages(self, span: Span, edit found: List<Size>) {
  if span.size() == 0 { return }
  for page in span.start / page_size..span.end.ceil_div(page_size) { @exceptions.prefetch(page) }
  for page in span.start / page_size..span.end.ceil_div(page_size) {
    piece = Span(max(span.start, page * page_size), min(span.end, (page + 1) * page_size))
    var exceptional: PageMask = [0; blocks_per_page]
    if piece.size() == page_size {
      blocks = @blocks.chunk(page, blocks_per_page)
      owned = @owned.chunk(page, blocks_per_page)
      var owners: [Size; blocks_per_page] = [nobody; blocks_per_page], differences = 0
      for k in 0..blocks_per_page {
        owners[k] = if blocks[k].common != 0 { blocks[k].owner } else { nobody }
        exceptional[k] = owned[k] & ~blocks[k].common
      }

      for k in 0..blocks_per_page { differences |= owners[k] ^ owners[0] }
      if differences == 0 { found.push(owners[0]) } else { found.extend(owners) }
    } else {
      each_block(piece, (index, mask) => {
        block = @blocks[index]
        if (block.common & mask) != 0 { found.push(block.owner) }
        exceptional[index % blocks_per_page] = @exceptional(index) & mask
      })
    }

    if exceptional.any(bits => bits != 0) { @exceptions.list_owners(page, exceptional, edit found) }
  }
}

// The first of the span's owners that passes a test, taking each block's before its exceptions.
pub fn Owners.first_owner_where(self, span: Span, test: fn(Size) -> Bool) -> Size? {
  var first: Size? = none
  each_block(span, (index, mask) => {
    if first is not none { return }
    block = @blocks[index]
    if (block.common & mask) != 0 and test(block.owner) { first = block.owner }
    each_record(index, @exceptional(index) & mask, record => {
      if first is none and test(@exceptions.get(record)) { first = @exceptions.get(record) }
    })
  })

  first
}

// Visits the span's owned records in ascending order, in pieces whose records have the same owner.
pub fn Owners.each_owned_span(self, span: Span, visit: fn(Span, Size)) {
  each_block(span, (index, mask) => {
    block = @blocks[index]
    var left = @owned[index] & mask
    while left != 0 {
      first_bit = left.trailing_zeros()
      start = index * block_size + first_bit
      common_size = (~((left & block.common) >> first_bit)).trailing_zeros()
      size = max(common_size, 1)
      visit(
        Span(start, start + size),
        if common_size > 0 { block.owner } else { @exceptions.get(start) },
      )
      left &= ~mask_of(first_bit, size)
    }
  })
}

inline fn Owners.assign_in_block(edit self, index: Size, mask: u64, owner: Size) {
  @owned[index] |= mask
  edit block = @blocks[index]
  if mask == whole_block {
    block = Block { common: mask, owner }
    return
  }

  if block.owner == owner {
    block.common |= mask
    return
  }

  // Of the two owners, the one with fewer records here has them listed one by one.
  block.common &= ~mask
  var minority = mask, minority_owner = owner
  if mask.count_ones() > block.common.count_ones() {
    swap(edit block.common, edit minority)
    swap(edit block.owner, edit minority_owner)
  }

  each_record(index, minority, record => @exceptions.put(record, minority_owner))
}

inline fn Owners.release_in_block(edit self, index: Size, mask: u64) {
  @blocks[index].common &= ~mask
  @owned[index] &= ~mask
}

fn Owners.exceptional(self, index: Size) -> u64 { @owned[index] & ~@blocks[index].common }

fn bit_of(record: Size) -> u64 { u64(1) << (record % block_size) }

// Visits each block that the span touches, with a mask of the span's records in it.
pub inline fn each_block(span: Span, visit: fn(Size, u64)) {
  var at = span.start
  while at < span.end {
    first_bit = at % block_size
    size = min(block_size - first_bit, span.end - at)
    if size == block_size {
      // With a constant mask, most of what `visit` does is compiled away.
      for index in at / block_size..span.end / block_size { visit(index, whole_block) }
      at = span.end - span.end % block_size
    } else {
      visit(at / block_size, mask_of(first_bit, size))
      at += size
    }
  }
}

inline fn each_record(index: Size, mask: u64, visit: fn(Size)) {
  var left = mask
  while left != 0 {
    visit(index * block_size + left.trailing_zeros())
    left &= left - 1
  }
}

fn mask_of(first_bit: Size, size: Size) -> u64 {
  require size >= 1, first_bit + size <= block_size

  (whole_block >> (block_size - size)) << first_bit
}
