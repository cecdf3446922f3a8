// The first stage of recovery. It checks that a section of the log is well formed, and lists the
// records that its entries touch, without decoding any values.

import ./commands { Command }
import ./entries
import ./record_sets { RecordSet }
import ./skimming { Ends }
import ./spans { Span }

// What the next entries are.
pub type Item =
  | transfers(count: Size)
  // Results for two records each.
  | pairs(count: Size)
  // One entry of any other kind.
  | command
  | results(spans: Size)

// Each item takes what it holds from the front of what's left of one of the other lists.
pub data Outline {
  // The section's bytes in the log.
  start: Size = 0,
  end: Size = 0,
  // Whether it stops early, at an entry that can't be read.
  is_cut_short: Bool = false,
  // How many different records have a value in this section or an earlier one. An Outliner sets it.
  records_logged: Size = 0,
  entry_sizes: List<Int> = [],
  items: List<Item> = [],
  transfers: List<Ends> = [],
  pairs: List<Ends> = [],
  commands: List<Command> = [],
  spans: List<Span> = [],
}

pub fn Outline.logged_values(self) -> Size { 2 * @pairs.size + @spans.sum(span => span.size()) }

pub simd fn Outline.add_logged_to(self, edit records: RecordSet) {
  records.add_all(@spans)
  for ends in @pairs {
    (first, second) = skimming.split(ends)
    records.add(first)
    records.add(second)
  }
}

// Goes through a log from its start.
pub type Outliner { record_count: Size, section_size: Size, at: Size = 0, logged: RecordSet }

pub fn Outliner.new(record_count: Size, section_size: Size) -> Outliner {
  Outliner { record_count, section_size, logged: RecordSet(record_count) }
}

// Returns false if there's nothing left that can be read.
pub fn Outliner.next(edit self, log: [u8], edit outline: Outline) -> Bool {
  if @at >= log.size { return false }
  outline.read(log, @record_count, @at, @section_size)
  outline.add_logged_to(edit @logged)
  outline.records_logged = @logged.size
  @at = if outline.is_cut_short { log.size } else { outline.end }
  true
}

// Outlines whole entries from `start` on, until the log ends or they count for at least `size`.
// Each entry counts for one, as do each span and every 256 bytes, so that sections take similar
// times.
pub fn Outline.read(edit self, log: [u8], record_count: Size, start: Size, size: Size = 1 << 56) {
  @read_entries(log, record_count, start, size, may_skim: true)
  if not skimming.try_decode_ends(edit @transfers, record_count) {
    @read_entries(log, record_count, start, size, may_skim: false)
  }
}

simd fn Outline.read_entries(
  edit self,
  log: [u8],
  record_count: Size,
  start: Size,
  size: Size,
  may_skim: Bool,
) {
  @items.clear()
  @commands.clear()
  @spans.clear()
  @transfers.clear()
  @pairs.clear()
  @entry_sizes.clear()
  @is_cut_short = false

  var at = start
  while at < log.size and @entry_sizes.size + @spans.size + (at - start) / 256 < size {
    before = @transfers.size
    if may_skim {
      at = skimming.skim(log, at, size - @spans.size, edit @transfers, edit @entry_sizes)
    }

    if @transfers.size > before {
      @items.push(:transfers(@transfers.size - before))
      continue
    }

    earlier_pairs = @pairs.size
    while @entry_sizes.size < size and skimming.read_pair(log, at, record_count) is some((a, b)) {
      @pairs.push(skimming.ends_of(u32(a.record), u32(b.record)))
      @entry_sizes.push(b.end + 1)
      at += b.end + 1
    }

    if @pairs.size > earlier_pairs {
      @items.push(:pairs(@pairs.size - earlier_pairs))
      continue
    }

    end = @read_entry(log, record_count, at) catch _ {
      @is_cut_short = true
      break
    }

    @entry_sizes.push(end - at)
    at = end
  }

  @start = start
  @end = at
}

// Returns where the entry ends.
inline fn Outline.read_entry(edit self, log: [u8], record_count: Size, start: Size) -> Size {
  first_span = @spans.size
  var at = start
  entry = entries.read_entry(log, edit at, record_count, run => {
    if @spans.size > first_span
        and edit @spans.last() is some(last)
        and last.end == run.span.start {
      last = Span(last.start, run.span.end)
    } else {
      @spans.push(run.span)
    }
  })

  if entry is some(command) {
    @commands.push(command)
    @items.push(:command)
  } else {
    @items.push(:results(@spans.size - first_span))
  }

  at
}
