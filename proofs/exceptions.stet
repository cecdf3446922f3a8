// Facts about a page's list, in which the latest item for a place counts.

part of exceptions

proof fn later_items_win(earlier: [Int], later: [Int], place: Int) {
  claim latest(earlier + later, place) == (latest(later, place) else latest(earlier, place))
}

proof fn new_item_wins(items: [Int], item: Int) {
  claim every place in 0..page_size {
    latest(items + [item], place)
      == if place == place_of(item) { some(owner_of(item)) } else { latest(items, place) }
  }
}

proof fn last_item_wins(items: [Int], place: Int) {
  claim (latest(items, place) is none) == every item in items { place_of(item) != place }
  claim every at, item in items {
    if place_of(item) == place and (every k in at + 1..items.size { place_of(items[k]) != place }) {
      latest(items, place) == owner_of(item)
    }
  }

  if items.size > 0 { last_item_wins(items[1..], place) }
}

proof fn bit_is_cleared(bits: u64, item: Int) {
  spec bit = place_of(item) % 64
  spec cleared = bits & ~(u64(1) << (item & 63))
  claim (item & 63) == bit and ((bits >> (item & 63)) & 1) == Int(has_bit(bits, bit))
  claim every k in 0..64 { has_bit(cleared, k) == (has_bit(bits, k) and k != bit) }
  claim has_bit(bits, bit) or cleared == bits
}

// Whether the list has gained the owners of just those places that are wanted and no longer left.
spec fn has_picked(found: [Size], before: [Size], page: [Int], wanted: [u64], left: [u64]) -> Bool {
  opaque

  (every place in 0..page_size { is_wanted(wanted, place) or not is_wanted(left, place) })
    and every id: Size {
      found.has(id)
        == (before.has(id) or any place in 0..page_size {
          is_wanted(wanted, place) and not is_wanted(left, place) and listed(page, place) == id
        })
    }
}

proof fn one_more_picked(
  found: [Size],
  before: [Size],
  page: [Int],
  wanted: [u64],
  left: [u64],
  place: Int,
  bits: u64,
  owner: Size,
) {
  require has_picked(found, before, page, wanted, left)
  require place < page_size, is_wanted(left, place), listed(page, place) == owner
  require every k in 0..64 {
    has_bit(bits, k) == (has_bit(left[place / 64], k) and k != place % 64)
  }

  spec fewer = left.with_item_at(place / 64, bits)
  claim has_picked(found + [owner], before, page, wanted, fewer)
}

// The places that are left are the wanted ones that none of these items has.
spec fn are_left(left: [u64], wanted: [u64], passed: [Int]) -> Bool {
  opaque

  every place in 0..page_size {
    is_wanted(left, place) == (is_wanted(wanted, place) and latest(passed, place) is none)
  }
}

proof fn one_more_item(
  found: [Size],
  before: [Size],
  page: [Int],
  wanted: [u64],
  left: PageMask,
  at: Int,
) {
  require 0 <= at < page.size, page.size != page_size
  require has_picked(found, before, page, wanted, left), are_left(left, wanted, page[at + 1..])

  spec place = place_of(page[at])
  spec bits = left[place / 64] & ~(u64(1) << (page[at] & 63))
  spec fewer = left.with_item_at(place / 64, bits)
  spec more = if is_wanted(left, place) { found + [owner_of(page[at])] } else { found }
  claim has_picked(more, before, page, wanted, fewer) and are_left(fewer, wanted, page[at..])

  bit_is_cleared(left[place / 64], page[at])

  if is_wanted(left, place) { later_items_win(page[..at], page[at..], place) }
}

spec fn are_renumbered(items: [Int], before: [Int], renumbering: Renumbering) -> Bool {
  items.size == before.size and every at, item in items {
    place_of(item) == place_of(before[at])
      and owner_of(item) == renumbering.new_id_or_zero(owner_of(before[at]))
  }
}

proof fn latest_is_renumbered(items: [Int], before: [Int], renumbering: Renumbering) {
  require are_renumbered(items, before, renumbering)
  claim every place in 0..page_size {
    if latest(before, place) is some(id) {
      latest(items, place) == renumbering.new_id_or_zero(id)
    } else {
      latest(items, place) is none
    }
  }

  if items.size > 0 { latest_is_renumbered(items[1..], before[1..], renumbering) }
}
