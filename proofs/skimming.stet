// Why the tricks on words and masks find what reading one varint at a time would.

part of skimming

pub proof fn ends_split(from: u32, to: u32) {
  claim split(ends_of(from, to)).0 == from and split(ends_of(from, to)).1 == to
}

spec fn is_decoded(ends: Ends, word: u64, highest: u32) -> Bool {
  highest == not_decoded or (ends_in(word) == ends and are_within(ends, highest + 1))
}

proof fn shifting_drops_bytes(log: [u8], at: Int, leader: u32) {
  require 0 <= at <= log.size - 8, starts_short(leader)
  claim 1 <= first_size(leader) <= 4
  claim shifted(leader, log.load_le32(at), log.load_le32(at + 4))
      == log.load_le32(at + first_size(leader)) by {
    cases first_size(leader)
  }

  shifting_drops_bits(leader, log.load_le32(at), log.load_le32(at + 4))
}

proof fn shifting_drops_bits(leader: u32, low: u32, high: u32) {
  require starts_short(leader)
  claim shifted(leader, low, high) == u32.wrap(ends_of(low, high) >> (8 * first_size(leader)))

  varints.spare_bits_are_counted(leader)
  prove if first_size(leader) == 1 { shifted(leader, low, high) == ((low >> 8) | (high <<% 24)) }
  prove if first_size(leader) == 2 { shifted(leader, low, high) == ((low >> 16) | (high <<% 16)) }
  prove if first_size(leader) == 3 { shifted(leader, low, high) == ((low >> 24) | (high <<% 8)) }
  prove if first_size(leader) == 4 { shifted(leader, low, high) == high }
  prove u32.wrap(ends_of(low, high) >> 8) == ((low >> 8) | (high <<% 24))
  prove u32.wrap(ends_of(low, high) >> 16) == ((low >> 16) | (high <<% 16))
  prove u32.wrap(ends_of(low, high) >> 24) == ((low >> 24) | (high <<% 8))
  prove u32.wrap(ends_of(low, high) >> 32) == high
}

spec fn is_loaded(log: [u8], at: Int, first: u32, second: u32, third: u32) -> Bool {
  opaque

  if first == not_decoded { return true }
  0 <= at <= log.size - 13
    and log[at] == tags.transfer
    and first == log.load_le32(at + 1)
    and second == log.load_le32(at + 5)
    and third == log.load_le32(at + 9)
}

spec fn is_transfer_or_none(log: [u8], at: Int, from: u32, to: u32, amount: u32) -> Bool {
  opaque

  from == not_decoded
    or command_at(log, at)?.command == Command.transfer(from, to, i32.wrap(amount))
}

proof fn words_decode(log: [u8], at: Int, low: u32, middle: u32, high: u32) {
  require is_loaded(log, at, low, middle, high)

  spec second = after_first(low, middle)
  spec third = after_first(second, shifted(low, middle, high))
  spec amount = (first_value(third) >> 1) ^ (0 -% (third & 1))
  claim if starts_short(low) and starts_short(second) and starts_short(third) {
    is_transfer_or_none(log, at, first_value(low), first_value(second), amount)
  }

  if starts_short(low) and starts_short(second) and starts_short(third) {
    prove low != not_decoded
    second_at = at + 1 + first_size(low)
    shifting_drops_bytes(log, at + 1, low)
    shifting_drops_bytes(log, at + 5, low)
    shifting_drops_bytes(log, second_at, second)
    varints.word_has_varint(log, at + 1)
    varints.word_has_varint(log, second_at)
    varints.word_has_varint(log, second_at + first_size(second))
    prove i32.wrap(amount) == leb128.from_zigzag(first_value(third)) by bits
  }
}

// The mask has a bit for each byte of the window that ends a varint, from `start` on.
spec fn has_stops(stops: u64, window: [u8], start: Int) -> Bool {
  window.size >= 64 and every k in 0..64 { has_bit(stops, k) == (k >= start and window[k] < 0x80) }
}

proof fn stop_ends_varint(log: [u8], at: Int, start: Int, stops: u64) {
  require 0 <= at <= log.size - 80,
    0 <= start,
    stops != 0,
    has_stops(stops, log[at..at + 80], start)

  spec end = first_set_bit(stops) + 1
  claim start < end and has_stops(clear_first_set_bit(stops), log[at..at + 80], end)
  claim if end - start < leb128.max_size { varints.has_varint(log, at + start) }
  claim if varints.has_varint(log, at + start) { varints.varint_end(log, at + start) == at + end }

  varints.ends_at_first_stop(log, at + start, end - start)
}

proof fn four_stops_end_a_transfer(log: [u8], at: Int, used: Int, stops: u64) {
  spec after_tag = clear_first_set_bit(stops)
  spec after_from = clear_first_set_bit(after_tag)
  spec after_to = clear_first_set_bit(after_from)
  spec end = first_set_bit(after_to) + 1

  require 0 <= at <= log.size - 80, 0 <= used <= 64, has_stops(stops, log[at..at + 80], used)
  require log[at + used] == tags.transfer, after_to != 0
  require first_set_bit(after_to) - first_set_bit(after_from) < leb128.max_size

  claim has_stops(clear_first_set_bit(after_to), log[at..at + 80], end)
  claim is_skimmed(log, at + used, end - used, log[at..at + 80].load_le64(used + 1))

  varints.byte_is_varint(log, at + used)
  stop_ends_varint(log, at, used, stops)
  stop_ends_varint(log, at, first_set_bit(stops) + 1, after_tag)
  stop_ends_varint(log, at, first_set_bit(after_tag) + 1, after_from)
  stop_ends_varint(log, at, first_set_bit(after_from) + 1, after_to)
  word_has_ends(log, at + used + 1)
  prove log[at..at + 80].load_le64(used + 1) == log.load_le64(at + used + 1)
}

proof fn word_has_ends(log: [u8], at: Int) {
  require 0 <= at <= log.size - 8

  spec second = varints.varint_end(log, at)
  claim if ends_in(log.load_le64(at)) is some(ends) {
    varints.has_varint(log, at)
      and varints.varint_at(log, at) == split(ends).0
      and varints.has_varint(log, second)
      and varints.varint_at(log, second) == split(ends).1
  }

  low = log.load_le32(at)
  if ends_in(log.load_le64(at)) is not none {
    shifting_drops_bytes(log, at, low)
    varints.word_has_varint(log, at)
    varints.word_has_varint(log, at + first_size(low))
    ends_split(first_value(low), first_value(log.load_le32(at + first_size(low))))
  }
}

proof fn one_more_skimmed(
  log: [u8],
  start: Int,
  end: Int,
  words: [u64],
  sizes: [Int],
  word: u64,
  size: Int,
) {
  require are_skimmed(log, start, end, words, sizes), is_skimmed(log, end, size, word)
  claim are_skimmed(log, start, end + size, words + [word], sizes + [size])
}

proof fn single_is_run(
  log: [u8],
  start: Int,
  at: Size,
  previous_end: Size,
  record_count: Int,
  single: Single,
) {
  require 0 <= start <= log.size - 32, at <= 14
  require read_single(log[start..start + 32], at, previous_end) == single,
    0 <= single.record < record_count
  claim formats.run_at(log, start + at, previous_end, record_count) is some(run)
    and single.is_run(log, run)
    and run.offset_of(run.end) == start + single.end

  entry = log[start..start + 32]
  gap = log.load_le32(start + at + 1)
  varints.byte_is_varint(log, start + at)
  varints.word_has_varint(log, start + at + 1)
  offset = at + 1 + first_size(gap)
  packing.word_has_value(entry.load_le64(offset), log, start + offset, Int(entry[at] % 8) + 1)
}
