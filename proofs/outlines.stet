// How an outline grows as entries are read.

part of outlines

// Whether `try_decode_ends` may accept these words. Until it has, skimmed sizes can't be trusted.
spec fn can_decode(words: [u64], record_count: Size) -> Bool {
  every word in words {
    ends_in(word) is some(ends) and are_within(ends, record_count)
  }
}

spec fn Outline.has_read(
  self,
  log: [u8],
  record_count: Size,
  start: Int,
  end: Int,
  may_skim: Bool,
) -> Bool {
  @is_sound_but_for_transfers(record_count)
    and start <= end <= max(start, log.size)
    and end == start + @entry_sizes.sum()
    and (may_skim or @transfers.is_empty())
    and if can_decode(@transfers, record_count) {
      are_entries(log, record_count, start, end, @entry_sizes)
    }
}

spec fn Outline.has_gained(
  self,
  before: Outline,
  log: [u8],
  record_count: Size,
  start: Int,
  end: Int,
  may_skim: Bool,
) -> Bool {
  if not before.entry_sizes.is_prefix_of(@entry_sizes) { return false }
  sizes = @entry_sizes[before.entry_sizes.size..]
  @is_sound_but_for_transfers(record_count)
    and start < end <= log.size
    and end == start + sizes.sum()
    and before.transfers.is_prefix_of(@transfers)
    and (may_skim or @transfers == before.transfers)
    and if can_decode(@transfers, record_count) {
      are_entries(log, record_count, start, end, sizes)
    }
}

pub proof fn entries_join(
  log: [u8],
  record_count: Size,
  start: Int,
  middle: Int,
  end: Int,
  first: [Int],
  second: [Int],
) {
  require are_entries(log, record_count, start, middle, first),
    are_entries(log, record_count, middle, end, second)
  claim are_entries(log, record_count, start, end, first + second)
}

proof fn reading_goes_on(
  outline: Outline,
  before: Outline,
  log: [u8],
  record_count: Size,
  start: Int,
  at: Int,
  end: Int,
  may_skim: Bool,
) {
  require before.has_read(log, record_count, start, at, may_skim)
  require outline.has_gained(before, log, record_count, at, end, may_skim)
  claim outline.has_read(log, record_count, start, end, may_skim)

  sizes = outline.entry_sizes[before.entry_sizes.size..]
  if can_decode(outline.transfers, record_count) {
    entries_join(log, record_count, start, at, end, before.entry_sizes, sizes)
  }
}

pub proof fn first_items_take_less(items: [Item], count: Int) {
  require 0 <= count <= items.size

  spec first = counts_of(items[..count])
  spec all = counts_of(items)
  claim first.entries <= all.entries
    and first.transfers <= all.transfers
    and first.pairs <= all.pairs
    and first.commands <= all.commands
    and first.spans <= all.spans

  if count < items.size { first_items_take_less(items[..items.size - 1], count) }
}
