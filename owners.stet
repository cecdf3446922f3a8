// Says which chain owns each record. A chain owns a record if the only way to recover its value is
// to rerun that chain. A record whose value is in the log, or is still its first 0, has no owner.
//
// Recovery consults this for each command before any thread starts, so it has to be much quicker
// than running the command. It therefore handles a block of 64 records at a time, by bit masks.

import masks { clear_first_set_bit, first_set_bit }

import ./exceptions { Exceptions, PageMask, is_wanted, max_owner, page_size }
import ./renumberings { Renumbering }
import ./spans { Span }

part proofs/owners

pub const nobody = 0

pub const block_size = 64
const blocks_per_page = page_size / block_size
const whole_block = u64.max_value()

// `common` has a bit for each record of the block that `owner` owns.
type Block { common: u64 = 0, owner: Size = nobody }

pub type Owners {
  blocks: List<Block>,
  // For each block, the records that have an owner. If it isn't the block's, it's in `exceptions`.
  owned: List<u64>,
  exceptions: Exceptions,
} where owned.size == blocks.size
  claim @exceptions.page_count() == @blocks.size.ceil_div(blocks_per_page)
  claim every block in @blocks { block.owner <= max_owner }
  claim every record in 0..@blocks.size * block_size {
    is_consistent(@blocks, @owned, @exceptions, record)
  }
  claim every method { @capacity() == (old self).capacity() }

// The number of records, rounded up to whole blocks.
pub spec fn Owners.capacity(self) -> Int { @blocks.size * block_size }

// What all of this stands for: a plain list of each record's owner.
pub spec fn Owners.owner(self, record: Int) -> Size {
  owner_in(@blocks, @owned, @exceptions, record)
}

pub spec fn Owners.has_owner_in(self, start: Int, end: Int, id: Int) -> Bool {
  any record in start..end { @owner(record) == id }
}

// Whether the records from `start` up to `end` have this owner, and the others are as they were.
pub spec fn Owners.is_assigned(self, before: Owners, start: Int, end: Int, owner: Int) -> Bool {
  every record: Size {
    @owner(record) == if start <= record < end { owner } else { before.owner(record) }
  }
}

spec fn Owners.is_reassigned(self, before: Owners, start: Int, end: Int, owner: Int) -> Bool {
  every record: Size {
    @owner(record)
      == if start <= record < end and before.owner(record) != nobody {
        owner
      } else {
        before.owner(record)
      }
  }
}

// Whether the list has gained just the owners of these records, apart from nobody.
pub spec fn Owners.are_listed(self, found: [Size], before: [Size], start: Int, end: Int) -> Bool {
  every id: Size {
    id == nobody or found.has(id) == (before.has(id) or @has_owner_in(start, end, id))
  }
}

pub fn Owners.new(record_count: Size) -> Owners {
  claim result.capacity() >= record_count and every record: Size { result.owner(record) == nobody }

  block_count = record_count.ceil_div(block_size)
  Owners {
    blocks: List.filled(block_count, Block {}),
    owned: List.filled(block_count, 0),
    exceptions: Exceptions(record_count),
  }
}

// Every record, and the rest of the last block.
pub fn Owners.everything(self) -> Span { Span(0, @blocks.size * block_size) }

// Returns an owner that has both records, if their blocks show that at a glance, or else nobody.
pub inline fn Owners.common_owner(self, first: Size, second: Size) -> Size {
  claim result == nobody or (@owner(first) == result and @owner(second) == result)

  a = @blocks[first / block_size]
  b = @blocks[second / block_size]
  both = (a.common >> (first % block_size)) & (b.common >> (second % block_size))
  if (both & 1) != 0 and a.owner == b.owner { a.owner } else { nobody }
}

pub inline fn Owners.is_owned(self, record: Size) -> Bool {
  claim result == (@owner(record) != nobody)

  (@owned[record / block_size] & bit_of(record)) != 0
}

pub inline fn Owners.owner_of(self, record: Size) -> Size {
  proved require record < @capacity()
  claim result == @owner(record)
  claim never panics

  block = @blocks[record / block_size]
  if (block.common & bit_of(record)) != 0 { return block.owner }
  if @is_owned(record) { @exceptions.get(record) } else { nobody }
}

// Like `assign`, for one record.
pub inline fn Owners.assign_one(edit self, record: Size, owner: Size) {
  proved require record < @capacity()
  proved require nobody < owner <= max_owner
  claim @is_assigned(old self, record, record + 1, owner)
  claim never panics

  bit = bit_of(record)
  @owned[record / block_size] |= bit

  // A branch here would be a coin toss, so even a record that's common is put in the exceptions.
  edit block = @blocks[record / block_size]
  others = block.common & ~bit
  block.owner = if others == 0 { owner } else { block.owner }
  block.common = others | (if block.owner == owner { bit } else { 0 })
  @exceptions.put(record, owner)
}

pub inline fn Owners.release_one(edit self, record: Size) {
  claim @is_assigned(old self, record, record + 1, nobody)

  @release_in_block(record / block_size, bit_of(record))
}

pub simd fn Owners.assign(edit self, span: Span, owner: Size) {
  proved require span.end <= @capacity()
  proved require nobody < owner <= max_owner
  claim @is_assigned(old self, span.start, span.end, owner)
  claim never panics

  if @sole_inner_owner(span) == owner {
    [head, tail] = edges(span)
    @assign_by_blocks(head, owner)
    @assign_by_blocks(tail, owner)
    return
  }

  @assign_by_blocks(span, owner)
  @forget_exceptions(span)
}

inline fn Owners.assign_by_blocks(edit self, span: Span, owner: Size) {
  proved require span.end <= @capacity()
  proved require nobody < owner <= max_owner
  claim @is_assigned(old self, span.start, span.end, owner)
  claim never panics

  each_block(span, (index, mask) => {
    invariant @is_assigned(old self, span.start, min(index * block_size, span.end), owner)

    @assign_in_block(index, mask, owner)
  })
}

// Like `assign`, but leaves out the records that have no owner.
pub simd fn Owners.reassign(edit self, span: Span, owner: Size) {
  proved require span.end <= @capacity()
  proved require nobody < owner <= max_owner
  claim @is_reassigned(old self, span.start, span.end, owner)
  claim never panics

  each_block(span, (index, mask) => {
    invariant @is_reassigned(old self, span.start, min(index * block_size, span.end), owner)

    owned = mask & @owned[index]
    if owned != 0 { @assign_in_block(index, owned, owner) }
  })

  @forget_exceptions(span)
}

pub simd fn Owners.release(edit self, span: Span) {
  proved require span.end <= @capacity()
  claim @is_assigned(old self, span.start, span.end, nobody)
  claim never panics

  each_block(span, (index, mask) => {
    invariant @is_assigned(old self, span.start, min(index * block_size, span.end), nobody)

    @release_in_block(index, mask)
  })

  @forget_exceptions(span)
}

pub simd fn Owners.renumber(edit self, renumbering: Renumbering) {
  proved require every record: Size {
    @owner(record) == nobody or renumbering.new_id_or_zero(@owner(record)) != nobody
  }

  claim every record: Size {
    @owner(record)
      == if (old self).owner(record) == nobody {
        nobody
      } else {
        renumbering.new_id_or_zero((old self).owner(record))
      }
  }

  for edit block in @blocks { block.owner = renumbering.new_id_or_zero(block.owner) }
  @exceptions.renumber(renumbering)
}

// Clears each page that the span touches, if it has no exceptions left.
inline fn Owners.forget_exceptions(edit self, span: Span) {
  proved require span.end <= @capacity()
  claim every record: Size { @owner(record) == (old self).owner(record) }
  claim never panics

  for page in span.start / page_size..span.end.ceil_div(page_size) {
    if not @exceptions.has_any(page) { continue }
    blocks = @blocks.chunk_up_to(page, blocks_per_page)
    owned = @owned.chunk_up_to(page, blocks_per_page)
    if blocks.size.all_below(k => blocks[k].common == owned[k]) { @exceptions.clear(page) }
  }
}

// Appends the owners of the span's records to a list. It may repeat them, and add nobody.
pub simd fn Owners.list_owners(self, span: Span, edit found: List<Size>) {
  proved require span.end <= @capacity()
  claim @are_listed(found, old found, span.start, span.end)
  claim never panics

  if @sole_inner_owner(span) is some(owner) {
    found.push(owner)
    for edge in edges(span) { @list_by_pages(edge, edit found) }
  } else {
    @list_by_pages(span, edit found)
  }
}

// The owner of all the blocks that lie wholly in a span, if there are some and they have just one.
inline fn Owners.sole_inner_owner(self, span: Span) -> Size? {
  spec start = span.start.round_up(block_size)
  spec end = span.end.round_down(block_size)
  claim if result is some(owner) {
    start < end
      and @owner(start) == owner
      and every record in start..end { @owner(record) == owner }
  }

  blocks = try @blocks.slice(span.start.ceil_div(block_size), span.end / block_size)
  first = try blocks.first()
  if first.common != whole_block { return none }
  var differences = u64(0)
  for at, block in blocks {
    invariant if differences == 0 {
      every k in 0..at {
        blocks[k].common == whole_block and blocks[k].owner == first.owner
      }
    }

    differences |= ~block.common | u64(block.owner ^ first.owner)
  }

  if differences == 0 { first.owner } else { none }
}

// The parts of a span before and after the blocks that lie wholly in it.
fn edges(span: Span) -> [Span; 2] {
  [
    Span(span.start, span.start.round_up(block_size)),
    Span(span.end.round_down(block_size), span.end),
  ]
}

simd fn Owners.list_by_pages(self, span: Span, edit found: List<Size>) {
  proved require span.end <= @capacity()
  claim @are_listed(found, old found, span.start, span.end)
  claim never panics

  if span.size() == 0 { return }
  for page in span.start / page_size..span.end.ceil_div(page_size) { @exceptions.prefetch(page) }
  for page in span.start / page_size..span.end.ceil_div(page_size) {
    invariant @are_listed(found, old found, span.start, min(page * page_size, span.end))

    piece = Span(max(span.start, page * page_size), min(span.end, (page + 1) * page_size))
    spec before = found
    exceptional = if piece.size() == page_size {
      @list_common_in_page(page, edit found)
    } else {
      @list_common(piece, page, edit found)
    }

    spec middle = found
    if exceptional.any(bits => bits != 0) { @exceptions.list_owners(page, exceptional, edit found) }
    proof both_kinds_are_listed(self, found, middle, before, piece, page, exceptional)
  }
}

// Lists the blocks' own owners in a piece of a page, and returns a mask of the piece's exceptions.
inline fn Owners.list_common(self, piece: Span, page: Size, edit found: List<Size>) -> PageMask {
  proved require piece.end <= @capacity()
  proved require page * page_size <= piece.start and piece.end <= (page + 1) * page_size
  claim @are_common_listed(found, old found, piece.start, piece.end)
  claim @are_exceptional(result, page, piece.start, piece.end)
  claim never panics

  var exceptional: PageMask = [0; blocks_per_page]
  each_block(piece, (index, mask) => {
    invariant @are_common_listed(found, old found, piece.start, min(index * block_size, piece.end))
    invariant @are_exceptional(exceptional, page, piece.start, min(index * block_size, piece.end))

    block = @blocks[index]
    proof common_owner_is_real(self, piece, index, mask)
    if (block.common & mask) != 0 { found.push(block.owner) }
    exceptional[index - page * blocks_per_page] = @exceptional(index) & mask
  })

  exceptional
}

// Like `list_common`, for a whole page.
inline fn Owners.list_common_in_page(self, page: Size, edit found: List<Size>) -> PageMask {
  claim @are_common_listed(found, old found, page * page_size, (page + 1) * page_size)
  claim @are_exceptional(result, page, page * page_size, (page + 1) * page_size)

  blocks = @blocks.chunk(page, blocks_per_page)
  owned = @owned.chunk(page, blocks_per_page)
  var exceptional: PageMask = [0; blocks_per_page]
  var owners: [Size; blocks_per_page] = [nobody; blocks_per_page], differences = 0
  for k in 0..blocks_per_page {
    owners[k] = if blocks[k].common != 0 { blocks[k].owner } else { nobody }
    exceptional[k] = owned[k] & ~blocks[k].common
  }

  proof page_has_owners(self, page, owners, exceptional)
  for k in 0..blocks_per_page {
    invariant if differences == 0 {
      every j in 0..k { owners[j] == owners[0] }
    }

    differences |= owners[k] ^ owners[0]
  }

  if differences == 0 { found.push(owners[0]) } else { found.extend(owners) }
  exceptional
}

// Lists the span's owners in one of its blocks, with the block's own before its exceptions.
pub inline fn Owners.list_in_order(self, span: Span, index: Size, edit found: List<Size>) {
  proved require span.start < span.end <= @capacity()
    and span.start / block_size <= index <= (span.end - 1) / block_size
  claim every id in found { id != nobody and @has_owner_in(span.start, span.end, id) }
  claim every record in span.start..span.end {
    if record / block_size == index and @owner(record) != nobody { found.has(@owner(record)) }
  }

  claim never panics

  found.clear()
  (block, mask) = (@blocks[index], mask_in(span, index))
  proof common_owner_is_real(self, span, index, mask)
  if (block.common & mask) != 0 { found.push(block.owner) }

  var left = @exceptional(index) & mask
  while left != 0 {
    invariant every k in 0..block_size {
      if has_bit(left, k) { has_bit(@owned[index], k) and has_bit(mask, k) }
    }

    invariant every record in span.start..span.end {
      if record / block_size == index and @owner(record) != nobody {
        found.has(@owner(record)) or is_masked(record, index, left)
      }
    }

    record = index * block_size + first_set_bit(left)
    prove span.has(record) and @owner(record) != nobody
    found.push(@owner_of(record))
    left = clear_first_set_bit(left)
  }
}

// Visits the span's owned records in ascending order, in pieces whose records have the same owner.
pub fn Owners.each_owned_span(self, span: Span, visit: fn(Span, Size)) {
  each_block(span, (index, mask) => {
    block = @blocks[index]
    var left = @owned[index] & mask
    while left != 0 {
      first_bit = left.trailing_zeros()
      start = index * block_size + first_bit
      common_size = (~((left & block.common) >> first_bit)).trailing_zeros()
      size = max(common_size, 1)
      visit(
        Span(start, start + size),
        if common_size > 0 { block.owner } else { @exceptions.get(start) },
      )
      left &= ~mask_of(first_bit, size)
    }
  })
}

inline fn Owners.assign_in_block(edit self, index: Size, mask: u64, owner: Size) {
  proved require index < @blocks.size
  proved require nobody < owner <= max_owner
  claim every record: Size {
    @owner(record) == if is_masked(record, index, mask) { owner } else { (old self).owner(record) }
  }

  claim never panics

  @owned[index] |= mask
  edit block = @blocks[index]
  if mask == whole_block {
    block = Block { common: mask, owner }
    return
  }

  if block.owner == owner {
    block.common |= mask
    return
  }

  // Of the two owners, the one with fewer records here has them listed one by one.
  block.common &= ~mask
  var minority = mask, minority_owner = owner
  if mask.count_ones() > block.common.count_ones() {
    swap(edit block.common, edit minority)
    swap(edit block.owner, edit minority_owner)
  }

  put_each(edit @exceptions, index, minority, minority_owner)
}

inline fn Owners.release_in_block(edit self, index: Size, mask: u64) {
  claim every record: Size {
    @owner(record) == if is_masked(record, index, mask) { nobody } else { (old self).owner(record) }
  }

  @blocks[index].common &= ~mask
  @owned[index] &= ~mask
}

fn Owners.exceptional(self, index: Size) -> u64 { @owned[index] & ~@blocks[index].common }

fn bit_of(record: Size) -> u64 {
  claim every k in 0..block_size { has_bit(result, k) == (k == record % block_size) }

  u64(1) << (record % block_size)
}

// Visits each block that the span touches, with a mask of the span's records in it.
pub inline fn each_block(span: Span, visit: fn(Int, u64)) {
  if span.size() == 0 { return }
  (first, end) = (span.start.ceil_div(block_size), span.end / block_size)
  if span.start % block_size != 0 { visit(first - 1, mask_in(span, first - 1)) }
  if end < first { return }

  // With a constant mask, most of what `visit` does is compiled away.
  for index in first..end { visit(index, whole_block) }
  if span.end % block_size != 0 { visit(end, mask_in(span, end)) }
}

inline fn mask_in(span: Span, index: Size) -> u64 {
  proved require span.start < span.end
    and span.start / block_size <= index <= (span.end - 1) / block_size
  claim never panics
  claim is_mask_in(result, span, index)

  first_bit = max(span.start - index * block_size, 0)
  mask_of(first_bit, min(span.end - index * block_size, block_size) - first_bit)
}

inline fn put_each(edit listed: Exceptions, index: Size, mask: u64, owner: Size) {
  proved require index < (1 << 56) / block_size
  proved require index / blocks_per_page < listed.page_count() and owner <= max_owner
  claim listed.page_count() == (old listed).page_count()
  claim are_put(listed, old listed, index, mask, 0, owner)
  claim never panics

  var left = mask
  while left != 0 {
    listed.put(index * block_size + first_set_bit(left), owner)
    left = clear_first_set_bit(left)
  }
}

fn mask_of(first_bit: Size, size: Size) -> u64 {
  require size >= 1, first_bit + size <= block_size
  claim every k in 0..block_size { has_bit(result, k) == (first_bit <= k < first_bit + size) }

  (whole_block >> (block_size - size)) << first_bit
}
