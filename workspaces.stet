// A thread's own copy of some pages of the records. Those are kept in order with no gaps, so a span
// is in one piece if all its pages are here.

import ./commands { Command, Refusal }
import ./entries { Run }
import ./packing
import ./spans { Span }

pub const page_size = 512

// Any record plus this is negative.
const absent = Int.min_value()

pub type Workspace {
  pub values: List<Int>,
  // What to add to the number of a record in each page, to get its place in `values`.
  shifts: List<Int>,
}

// Every record starts at 0.
pub fn Workspace.new(record_count: Size, has_page: [Bool]) -> Workspace {
  var shifts = List.filled(has_page.size, absent), size = 0
  for page, is_here in has_page {
    if not is_here { continue }
    shifts[page] = size - page * page_size
    size += min(page_size, record_count - page * page_size)
  }

  Workspace { values: List.filled(size, 0), shifts }
}

inline fn Workspace.place(self, record: Size) -> Size { record + @shifts[record / page_size] }

fn Workspace.places(self, span: Span) -> Span {
  if span.size() == 0 { return spans.empty }
  Span(@place(span.start), @place(span.end - 1) + 1)
}

pub fn Workspace.records(self, span: Span) -> [Int] {
  places = @places(span)
  @values[places.start..places.end]
}

pub inline fn Workspace.transfer(edit self, from: Size, to: Size, amount: Int) fails Refusal {
  (source, target) = (@place(from), @place(to))
  commands.transfer(edit @values, source, target, amount)
}

pub fn Workspace.run(edit self, command: Command) fails Refusal {
  proved require command.fits(1 << 56)

  moved: Command = match command {
    :fill(span, value) => :fill(@places(span), value)
    :add(span, amount) => :add(@places(span), amount)
    :scale(span, numerator, denominator) => :scale(@places(span), numerator, denominator)
    :duplicate(span, _) => :duplicate(@places(span), @places(command.writes()[0]).start)
    :sort(span) => :sort(@places(span))
    :transfer(from, to, amount) => :transfer(@place(from), @place(to), amount)
    :sum(span, to) => :sum(@places(span), @place(to))
    :digest(span, rounds, to) => :digest(@places(span), rounds, @place(to))
  }

  moved.run(edit @values)
}

// Sets a record, if it's here.
pub inline fn Workspace.set(edit self, record: Size, value: Int) {
  place = record + @shifts[record / page_size]
  if place >= 0 { @values[place] = value }
}

// Sets those of the run's records that are here.
pub inline fn Workspace.apply(edit self, run: Run) {
  var start = run.span.start
  while start < run.span.end {
    size = min(page_size - start % page_size, run.span.end - start)
    place = start + @shifts[start / page_size]
    if place >= 0 {
      bytes = run.values[(start - run.span.start) * run.width..][..size * run.width]
      packing.unpack(bytes, run.width, edit @values[place..place + size])
    }

    start += size
  }
}

// Returns the values of these spans, one after another. They have to be in ascending order.
pub fn Workspace.keep_only(take self, wanted: [Span]) -> List<Int> {
  var workspace = self, kept = 0
  for span in wanted {
    workspace.values.copy_items(workspace.place(span.start), kept, span.size())
    kept += span.size()
  }

  workspace.values.truncate(kept)
  workspace.values.shrink_to_fit()
  take workspace.values
}
