// The owners of the records that don't have their block's usual one. Owners knows which records
// those are, so this may go on listing a record that's no longer among them.
//
// A page starts as a short list, with the latest assignment last, so that scattered records touch
// little memory. If that fills up, it becomes a table with a place for each of its records.

pub const page_size = 512
const max_list_size = page_size / 8

pub type PageMask = [u64; page_size / 64]

// An item of a list is its owner times `page_size`, plus its record's place in the page.
pub type Exceptions { pages: List<List<Int>> }

pub fn Exceptions.new(record_count: Size) -> Exceptions {
  Exceptions { pages: List.filled(record_count.ceil_div(page_size), []) }
}

pub inline fn Exceptions.put(edit self, record: Size, owner: Size) {
  edit page = @pages[record / page_size]
  if page.size < max_list_size {
    page.push(owner * page_size + record % page_size)
  } else {
    if page.size == max_list_size { make_table(edit page) }
    page[record % page_size] = owner
  }
}

// The owner that was last put for this record, which has to have had one.
pub inline fn Exceptions.get(self, record: Size) -> Size {
  page = @pages[record / page_size]
  if page.size == page_size { return page[record % page_size] }
  item = page.last_where(item => place_of(item) == record % page_size)
    else panic("the record has been put")
  owner_of(item)
}

// Appends the owners of some of a page's records to a list. `wanted` has a bit for each of those.
pub inline fn Exceptions.list_owners(self, number: Size, wanted: PageMask, edit found: List<Size>) {
  page = @pages[number]
  var left = copy wanted
  if page.size == page_size {
    for word, edit bits in left {
      while bits != 0 {
        found.push(page[64 * word + bits.trailing_zeros()])
        bits &= bits - 1
      }
    }

    return
  }

  // Every item is stored, but it's counted only if it's the latest for a wanted record.
  var count = found.size
  found.grow_by(page.size, 0)
  for item in reverse page {
    edit bits = left[place_of(item) / 64]
    found[count] = owner_of(item)
    count += Int((bits >> (item & 63)) & 1)
    bits &= ~(u64(1) << (item & 63))
  }

  found.truncate(count)
}

pub fn Exceptions.prefetch(self, number: Size) {
  if @has_any(number) {
    for at in 0..24 by 8 { @pages[number].prefetch(at) }
  }
}

pub fn Exceptions.has_any(self, number: Size) -> Bool { not @pages[number].is_empty() }

pub inline fn Exceptions.renumber(edit self, new_id: fn(Size) -> Size) {
  for edit page in @pages {
    is_table = page.size == page_size
    for edit item in page {
      item = if is_table {
        new_id(item)
      } else {
        new_id(owner_of(item)) * page_size + place_of(item)
      }
    }
  }
}

// Forgets a page's records. A list keeps its memory, and a table gives it back.
pub fn Exceptions.clear(edit self, number: Size) {
  if @pages[number].size == page_size { @pages[number] = [] } else { @pages[number].clear() }
}

fn make_table(edit page: List<Int>) {
  var table = List.filled(page_size, 0)
  for item in page { table[place_of(item)] = owner_of(item) }
  page = table
}

fn owner_of(item: Int) -> Size { Size(u64.wrap(item) / page_size) }

fn place_of(item: Int) -> Size { item & (page_size - 1) }
