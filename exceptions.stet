// The owners of the records that don't have their block's usual one. Owners knows which records
// those are, so this may go on listing a record that's no longer among them.
//
// A page starts as a short list, with the latest assignment last, so that scattered records touch
// little memory. If that fills up, it becomes a table with a place for each of its records.

must only panic explicitly

import masks { clear_first_set_bit, first_set_bit }

import ./renumberings { Renumbering }

part proofs/exceptions

pub const page_size = 512
const max_list_size = page_size / 8

pub type PageMask = [u64; page_size / 64]

// An item of a list is its owner times `page_size`, plus its record's place in the page.
pub type Exceptions { pages: List<List<Int>> }
  claim every page in @pages { is_list(page) or is_table(page) }

// No list is long enough for an id to pass this, so an item has room for any.
pub const max_owner = 1 << 48

pub spec fn Exceptions.page_count(self) -> Int { @pages.size }

// The owner that's listed for a record.
pub spec fn Exceptions.owner(self, record: Int) -> Size? {
  if record < 0 {
    none
  } else {
    listed(try @pages.get(record / page_size), record % page_size)
  }
}

spec fn is_list(page: [Int]) -> Bool {
  page.size <= max_list_size and every item in page { owner_of(item) <= max_owner }
}

spec fn is_table(page: [Int]) -> Bool {
  page.size == page_size and every owner in page { 0 <= owner <= max_owner }
}

spec fn listed(page: [Int], place: Int) -> Size? {
  if page.size == page_size { Size.of(try page.get(place)) } else { latest(page, place) }
}

spec fn latest(items: [Int], place: Int) -> Size? {
  first = try items.first()
  if latest(items[1..], place) is some(owner) { return owner }
  if place_of(first) == place { owner_of(first) } else { none }
}

pub fn Exceptions.new(record_count: Size) -> Exceptions {
  claim result.page_count() == record_count.ceil_div(page_size)

  Exceptions { pages: List.filled(record_count.ceil_div(page_size), []) }
}

pub inline fn Exceptions.put(edit self, record: Size, owner: Size) {
  proved require record / page_size < @page_count() and owner <= max_owner
  claim @owner(record) == owner and @page_count() == (old self).page_count()
  claim every other: Size {
    if other != record and (old self).owner(other) is some(kept) { @owner(other) == kept }
  }

  claim never panics

  edit page = @pages[record / page_size]
  if page.size < max_list_size {
    item = owner * page_size + record % page_size
    proof new_item_wins(page, item)
    page.push(item)
  } else {
    if page.size == max_list_size { make_table(edit page) }
    page[record % page_size] = owner
  }
}

// The owner that was last put for this record, which has to have had one.
pub inline fn Exceptions.get(self, record: Size) -> Size {
  proved require @owner(record) is not none
  claim @owner(record) == result
  claim never panics

  page = @pages[record / page_size]
  if page.size == page_size { return page[record % page_size] }
  proof last_item_wins(page, record % page_size)
  item = page.last_where(item => place_of(item) == record % page_size)
    else panic("the record has been put")
  owner_of(item)
}

// Appends the owners of some of a page's records to a list. `wanted` has a bit for each of those.
pub inline fn Exceptions.list_owners(self, number: Size, wanted: PageMask, edit found: List<Size>) {
  proved require number < @page_count()
  claim every id: Size {
    found.has(id)
      == ((old found).has(id) or any record in number * page_size..(number + 1) * page_size {
        is_wanted(wanted, record % page_size) and @owner(record) == id
      })
  }

  claim never panics

  page = @pages[number]
  if page.size == page_size {
    pick_from_table(page, wanted, edit found)
  } else {
    pick_from_list(page, wanted, edit found)
  }

  prove every place in 0..page_size { @owner(number * page_size + place) == listed(page, place) }
}

pub spec fn is_wanted(wanted: [u64], place: Int) -> Bool {
  0 <= place and wanted.get(place / 64) is some(bits) and has_bit(bits, place % 64)
}

inline fn pick_from_table(page: [Int], wanted: PageMask, edit found: List<Size>) {
  proved require is_table(page)
  claim has_picked(found, old found, page, wanted, [])
  claim never panics

  var left = copy wanted
  for word in 0..left.size {
    invariant has_picked(found, old found, page, wanted, left)
      and every k in 0..word { left[k] == 0 }

    while left[word] != 0 {
      decreases left[word]

      place = 64 * word + first_set_bit(left[word])
      owner: Size = page[place]
      proof one_more_picked(
        found,
        old found,
        page,
        wanted,
        left,
        place,
        clear_first_set_bit(left[word]),
        owner,
      )
      found.push(owner)
      left[word] = clear_first_set_bit(left[word])
    }
  }
}

// Every item is stored, but it's counted only if it's the latest for a wanted record.
inline fn pick_from_list(page: [Int], wanted: PageMask, edit found: List<Size>) {
  proved require page.size != page_size
  claim has_picked(found, old found, page, wanted, [])

  var left = copy wanted, count = found.size
  found.grow_by(page.size, 0)
  for at, item in reverse page {
    invariant count + at <= found.size and has_picked(found[..count], old found, page, wanted, left)

    spec picked = found[..count]
    proof one_more_item(picked, old found, page, wanted, left, at)

    edit bits = left[place_of(item) / 64]
    found[count] = owner_of(item)
    count += Int((bits >> (item & 63)) & 1)
    bits &= ~(u64(1) << (item & 63))
  }

  found.truncate(count)
}

pub fn Exceptions.prefetch(self, number: Size) {
  proved require number < @page_count()

  if @has_any(number) {
    for at in 0..24 by 8 { @pages[number].prefetch(at) }
  }
}

pub fn Exceptions.has_any(self, number: Size) -> Bool {
  proved require number < @page_count()

  not @pages[number].is_empty()
}

pub inline fn Exceptions.renumber(edit self, renumbering: Renumbering) {
  claim @page_count() == (old self).page_count()
  claim every record: Size {
    if (old self).owner(record) is some(id) { @owner(record) == renumbering.new_id_or_zero(id) }
  }

  for edit page in @pages { renumber_page(edit page, renumbering) }
}

inline fn renumber_page(edit page: [Int], renumbering: Renumbering) {
  proved require is_list(page) or is_table(page)
  claim every place in 0..page_size {
    if listed(old page, place) is some(id) { listed(page, place) == renumbering.new_id_or_zero(id) }
  }

  claim never panics
  claim is_list(page) or is_table(page)

  if page.size == page_size {
    for edit item in page { item = renumbering.new_id_or_zero(item) }
    return
  }

  for edit item in page {
    item = renumbering.new_id_or_zero(owner_of(item)) * page_size + place_of(item)
  }

  proof latest_is_renumbered(page, old page, renumbering)
}

// Forgets a page's records. A list keeps its memory, and a table gives it back.
pub fn Exceptions.clear(edit self, number: Size) {
  proved require number < @page_count()
  claim @page_count() == (old self).page_count()
  claim every record: Size {
    record / page_size == number or @owner(record) == (old self).owner(record)
  }

  if @pages[number].size == page_size { @pages[number] = [] } else { @pages[number].clear() }
}

fn make_table(edit page: List<Int>) {
  proved require is_list(page)
  claim is_table(page)
  claim every place in 0..page_size {
    if latest(old page, place) is some(id) { page[place] == id }
  }

  var table = List.filled(page_size, 0)
  for at, item in page {
    proof new_item_wins(page[..at], item)
    table[place_of(item)] = owner_of(item)
  }

  page = table
}

fn owner_of(item: Int) -> Size { Size(u64.wrap(item) / page_size) }

fn place_of(item: Int) -> Size { item & (page_size - 1) }
