// The first stage of recovery. It checks that a section of the log is well formed, and lists the
// records that its entries touch, without decoding any values.

must only panic explicitly

import ./commands { Command }
import ./entries
import ./formats { entry_end }
import ./record_sets { RecordSet }
import ./skimming { Ends, are_within, ends_in }
import ./spans { Span }
import ./tags

part proofs/outlines

// What the next entries are.
pub type Item =
  | transfers(count: Size)
  // Results for two records each.
  | pairs(count: Size)
  // One entry of any other kind.
  | command
  | results(spans: Size)
  | bare_cut(spans: Size)

// Each item takes what it holds from the front of what's left of one of the other lists.
pub data Outline {
  // The section's bytes in the log.
  start: Size = 0,
  end: Size = 0,
  // Whether it stops early, at an entry that can't be read.
  is_cut_short: Bool = false,
  // How many different records have a value in this section or an earlier one. An Outliner sets it.
  records_logged: Size = 0,
  entry_sizes: List<Int> = [],
  items: List<Item> = [],
  transfers: List<Ends> = [],
  pairs: List<Ends> = [],
  commands: List<Command> = [],
  spans: List<Span> = [],
}

// Whether the log has well-formed entries of these sizes, from `start` up to `end`.
pub spec fn are_entries(log: [u8], record_count: Size, start: Int, end: Int, sizes: [Int]) -> Bool {
  opaque

  end == start + sizes.sum() and every k in 0..sizes.size {
    entry_end(log, start + sizes[..k].sum(), record_count) == start + sizes[..k].sum() + sizes[k]
  }
}

// How much of each list some items take.
pub spec data Counts {
  entries: Int = 0,
  transfers: Int = 0,
  pairs: Int = 0,
  commands: Int = 0,
  spans: Int = 0,
}

pub spec fn counts_of(items: [Item]) -> Counts {
  claim result.transfers >= 0 and result.pairs >= 0 and result.commands >= 0 and result.spans >= 0
  claim result.entries >= 0

  last = items.last() else return Counts {}
  counts = counts_of(items[..items.size - 1])
  match last {
    :transfers(count) => Counts {
      ..counts,
      entries: counts.entries + count,
      transfers: counts.transfers + count,
    }
    :pairs(count) => Counts {
      ..counts,
      entries: counts.entries + count,
      pairs: counts.pairs + count,
    }
    :command => Counts { ..counts, entries: counts.entries + 1, commands: counts.commands + 1 }
    :results(count) | :bare_cut(count) => Counts {
      ..counts,
      entries: counts.entries + 1,
      spans: counts.spans + count,
    }
  }
}

// Whether the items take up the lists exactly, and name only records that the store has.
pub spec fn Outline.is_sound(self, record_count: Size) -> Bool {
  @is_sound_but_for_transfers(record_count)
    and @end == @start + @entry_sizes.sum()
    and every ends in @transfers { are_within(ends, record_count) }
}

spec fn Outline.is_sound_but_for_transfers(self, record_count: Size) -> Bool {
  counts_of(@items) == Counts {
    entries: @entry_sizes.size,
    transfers: @transfers.size,
    pairs: @pairs.size,
    commands: @commands.size,
    spans: @spans.size,
  }
    and (every size in @entry_sizes { size > 0 })
    and (every ends in @pairs { are_within(ends, record_count) })
    and (every command in @commands { command.fits(record_count) })
    and every span in @spans { span.end <= record_count }
}

pub fn Outline.logged_values(self) -> Size {
  var count: Size = 2 * @pairs.size
  for span in @spans {
    count = Size.of(count + span.size()) else panic("each value takes a byte of the log")
  }

  count
}

pub simd fn Outline.add_logged_to(self, edit records: RecordSet) {
  proved require @is_sound(records.capacity())
  claim never panics

  records.add_all(@spans)
  for ends in @pairs {
    (first, second) = skimming.split(ends)
    records.add(first)
    records.add(second)
  }
}

// An outline whose type carries what's known about it, even to another thread.
pub type SoundOutline {
  pub readonly outline: Outline = Outline {},
  pub readonly record_count: Size = 0,
}
  claim @outline.is_sound(@record_count) and @outline.start <= @outline.end <= 1 << 48

pub fn SoundOutline.new() -> SoundOutline { SoundOutline {} }

pub fn SoundOutline.offset_of(self, entry: Size) -> Size {
  proved require entry <= @outline.entry_sizes.size
  claim result <= @outline.end
  claim never panics

  sizes = @outline.entry_sizes
  var offset = @outline.start
  for at in 0..entry {
    invariant offset <= @outline.end and offset + sizes[at..].sum() == @outline.end

    offset += sizes[at]
  }

  offset
}

// Goes through a log from its start.
pub type Outliner { record_count: Size, section_size: Size, at: Size = 0, logged: RecordSet }
  claim @record_count <= @logged.capacity()

pub fn Outliner.new(record_count: Size, section_size: Size) -> Outliner {
  Outliner { record_count, section_size, logged: RecordSet(record_count) }
}

// Returns false if there's nothing left that can be read.
pub fn Outliner.next(edit self, log: [u8], edit next: SoundOutline) -> Bool {
  claim never panics

  if @at >= log.size { return false }
  next.record_count = @record_count
  edit outline = next.outline
  outline.read(log, @record_count, @at, @section_size)
  outline.add_logged_to(edit @logged)
  outline.records_logged = @logged.size
  @at = if outline.is_cut_short { log.size } else { outline.end }
  true
}

// Outlines whole entries from `start` on, until the log ends or they count for at least `size`.
// Each entry counts for one, as do each span and every 256 bytes, so that sections take similar
// times.
pub fn Outline.read(edit self, log: [u8], record_count: Size, start: Size, size: Size = 1 << 56) {
  // Whatever the bytes, it takes only well-formed entries, and is cut short only by a malformed
  // one.
  claim @start == start and are_entries(log, record_count, start, @end, @entry_sizes)
  claim if @is_cut_short {
    entry_end(log, @end, record_count) is none
  } else {
    start < @end or start >= log.size or size == 0
  }

  claim @is_sound(record_count) and start <= @end <= max(start, log.size)
  claim never panics
  claim terminates

  @read_entries(log, record_count, start, size, may_skim: true)
  if not skimming.try_decode_ends(edit @transfers, record_count) {
    @read_entries(log, record_count, start, size, may_skim: false)
  }
}

simd fn Outline.read_entries(
  edit self,
  log: [u8],
  record_count: Size,
  start: Size,
  size: Size,
  may_skim: Bool,
) {
  claim @start == start and @has_read(log, record_count, start, @end, may_skim)
  claim if @is_cut_short {
    entry_end(log, @end, record_count) is none
  } else {
    start < @end or start >= log.size or size == 0
  }

  claim never panics
  claim terminates

  @items.clear()
  @commands.clear()
  @spans.clear()
  @transfers.clear()
  @pairs.clear()
  @entry_sizes.clear()
  @is_cut_short = false

  var at = start
  while at < log.size and @entry_sizes.size + @spans.size + (at - start) / 256 < size {
    decreases max(log.size - at, 0)

    spec before = self
    var end = if may_skim { @read_transfers(log, record_count, at, size - @spans.size) } else { at }
    if end == at { end = @read_pairs(log, record_count, at, size) }
    if end == at {
      end = @read_entry(log, record_count, at) catch _ {
        @is_cut_short = true
        break
      }
    }

    proof reading_goes_on(self, before, log, record_count, start, at, end, may_skim)
    at = end
  }

  @start = start
  @end = at
}

// This and the next two return where they stopped.
inline fn Outline.read_transfers(
  edit self,
  log: [u8],
  _record_count: Size,
  start: Size,
  most: Int,
) -> Size {
  proved require start <= log.size and @is_sound_but_for_transfers(_record_count)
  claim if result == start {
    self == old self
  } else {
    @has_gained(old self, log, _record_count, start, result, true)
  }

  before = @transfers.size
  end = skimming.skim(log, start, most, edit @transfers, edit @entry_sizes)
  if @transfers.size > before { @items.push(:transfers(@transfers.size - before)) }
  end
}

inline fn Outline.read_pairs(
  edit self,
  log: [u8],
  record_count: Size,
  start: Size,
  most: Size,
) -> Size {
  proved require start <= log.size and @is_sound_but_for_transfers(record_count)
  claim if result == start {
    self == old self
  } else {
    @has_gained(old self, log, record_count, start, result, false)
  }

  before = @pairs.size
  var at = start
  spec var sizes: List<Int> = []
  while @entry_sizes.size < most and skimming.read_pair(log, at, record_count) is some((a, b)) {
    invariant @entry_sizes == old @entry_sizes + sizes
      and are_entries(log, record_count, start, at, sizes)
    invariant @pairs.size == before + sizes.size
      and every ends in @pairs { are_within(ends, record_count) }
    decreases log.size - at

    spec sizes = sizes + [b.end + 1]
    @pairs.push(skimming.ends_of(u32(a.record), u32(b.record)))
    @entry_sizes.push(b.end + 1)
    at += b.end + 1
  }

  if @pairs.size > before { @items.push(:pairs(@pairs.size - before)) }
  at
}

inline fn Outline.read_entry(edit self, log: [u8], record_count: Size, start: Size) -> Size {
  proved require @is_sound_but_for_transfers(record_count)
  claim if succeeds {
    @has_gained(old self, log, record_count, start, result, false)
  }

  claim if fails {
    self == old self and entry_end(log, start, record_count) is none
  }

  first_span = @spans.size
  var at = start
  entry = entries.read_entry(log, edit at, record_count, run => {
    invariant (old @spans).is_prefix_of(@spans)
      and every span in @spans { span.end <= record_count }

    if @spans.size > first_span
        and edit @spans.last() is some(last)
        and last.end == run.span.start {
      last = Span(last.start, run.span.end)
    } else {
      @spans.push(run.span)
    }
  }) catch problem {
    @spans.truncate(first_span)
    fail problem
  }

  if entry is some(command) {
    @commands.push(command)
    @items.push(:command)
  } else if log[start] == tags.bare_cut {
    @items.push(:bare_cut(@spans.size - first_span))
  } else {
    @items.push(:results(@spans.size - first_span))
  }

  @entry_sizes.push(at - start)
  at
}
