// How the masks and the exceptions stand for a plain list of owners.

part of owners

spec fn is_common(blocks: [Block], record: Int) -> Bool {
  0 <= record < blocks.size * block_size
    and has_bit(blocks[record / block_size].common, record % block_size)
}

spec fn owner_in(blocks: [Block], owned: [u64], listed: Exceptions, record: Int) -> Size {
  if is_common(blocks, record) { return blocks[record / block_size].owner }
  if is_wanted(owned, record) { listed.owner(record) else nobody } else { nobody }
}

spec fn is_consistent(blocks: [Block], owned: [u64], listed: Exceptions, record: Int) -> Bool {
  is_wanted(owned, record) == (owner_in(blocks, owned, listed, record) != nobody)
    and (is_wanted(owned, record) or not is_common(blocks, record))
}

pub spec fn is_masked(record: Int, index: Int, mask: u64) -> Bool {
  record >= 0 and record / block_size == index and has_bit(mask, record % block_size)
}

spec fn is_mask_in(mask: u64, span: Span, index: Int) -> Bool {
  every k in 0..block_size {
    has_bit(mask, k) == (span.start <= index * block_size + k < span.end)
  }
}

// Whether the mask's records have this owner, apart from those that are `left`.
spec fn are_put(
  listed: Exceptions,
  before: Exceptions,
  index: Int,
  mask: u64,
  left: u64,
  owner: Size,
) -> Bool {
  (every k in 0..block_size { has_bit(mask, k) or not has_bit(left, k) }) and every record: Size {
    if is_masked(record, index, mask) {
      is_masked(record, index, left) or listed.owner(record) == owner
    } else {
      before.owner(record) is none or listed.owner(record) == before.owner(record)
    }
  }
}

spec fn Owners.is_common_in(self, start: Int, end: Int, id: Int) -> Bool {
  any record in start..end { is_common(@blocks, record) and @owner(record) == id }
}

spec fn Owners.are_common_listed(
  self,
  found: [Size],
  before: [Size],
  start: Int,
  end: Int,
) -> Bool {
  every id: Size {
    id == nobody or found.has(id) == (before.has(id) or @is_common_in(start, end, id))
  }
}

spec fn Owners.are_exceptional(self, wanted: [u64], page: Int, start: Int, end: Int) -> Bool {
  every record in page * page_size..(page + 1) * page_size {
    is_wanted(wanted, record % page_size)
      == (start <= record < end and is_wanted(@owned, record) and not is_common(@blocks, record))
  }
}

proof fn common_owner_is_real(owners: Owners, span: Span, index: Int, mask: u64) {
  require 0 <= index < owners.blocks.size, is_mask_in(mask, span, index)

  spec block = owners.blocks[index]
  spec record = index * block_size + first_set_bit(block.common & mask)
  claim if (block.common & mask) != 0 {
    span.has(record)
      and record / block_size == index
      and is_common(owners.blocks, record)
      and owners.owner(record) == block.owner
      and block.owner != nobody
  } else {
    every k in 0..block_size { not (has_bit(block.common, k) and has_bit(mask, k)) }
  }
}

proof fn page_has_owners(owners: Owners, page: Size, listed: [Size], exceptional: [u64]) {
  spec first = page * blocks_per_page

  require first + blocks_per_page <= owners.blocks.size,
    listed.size == blocks_per_page,
    exceptional.size == blocks_per_page
  require every k, id in listed {
    id == if owners.blocks[first + k].common != 0 { owners.blocks[first + k].owner } else { nobody }
  }

  require every k, bits in exceptional { bits == owners.exceptional(first + k) }

  claim owners.are_common_listed(listed, [], page * page_size, (page + 1) * page_size)
  claim owners.are_exceptional(exceptional, page, page * page_size, (page + 1) * page_size)

  span = Span(page * page_size, (page + 1) * page_size)
  prove every k, id in listed {
    id == nobody or owners.is_common_in(span.start, span.end, id)
  } by {
    common_owner_is_real(owners, span, first + k, whole_block)
  }
}

proof fn both_kinds_are_listed(
  owners: Owners,
  found: [Size],
  middle: [Size],
  before: [Size],
  piece: Span,
  page: Size,
  wanted: [u64],
) {
  require page * page_size <= piece.start, piece.end <= (page + 1) * page_size
  require owners.are_common_listed(middle, before, piece.start, piece.end)
  require owners.are_exceptional(wanted, page, piece.start, piece.end)
  require every id: Size {
    found.has(id)
      == (middle.has(id) or any record in page * page_size..(page + 1) * page_size {
        is_wanted(wanted, record % page_size) and owners.exceptions.owner(record) == id
      })
  }

  claim owners.are_listed(found, before, piece.start, piece.end)
}
