// A thread's own copy of some pages of the records. Those are kept in order with no gaps, so a span
// is in one piece if all its pages are here.

import ./commands { Command, Refusal }
import ./entries { Run }
import ./packing
import ./spans { Span }

part proofs/workspaces

pub const page_size = 512

// Any record plus this is negative.
const absent = Int.min_value()

pub type Workspace {
  pub readonly values: List<Int>,
  // What to add to the number of a record in each page, to get its place in `values`.
  shifts: List<Int>,
  pub readonly record_count: ProofOnly<Size>,
}
  claim is_laid_out(@shifts, @record_count, @values.size)
  claim every method {
    @shifts == old @shifts and @record_count == old @record_count
  }

spec fn is_laid_out(shifts: [Int], record_count: Int, size: Int) -> Bool {
  (every page, shift in shifts {
    shift == absent
      or (-page * page_size <= shift <= 0
        and min((page + 1) * page_size, record_count) + shift <= size)
  })
    and every later, shift in shifts {
      every page in 0..later {
        if shift != absent and shifts[page] != absent {
          later * page_size + shift >= (page + 1) * page_size + shifts[page]
            and (later > page + 1 or shift == shifts[page])
        }
      }
    }
}

pub spec fn Workspace.has(self, record: Int) -> Bool {
  0 <= record < @record_count and @shifts.get(record / page_size) is some(shift) and shift != absent
}

spec fn Workspace.place_of(self, record: Int) -> Int {
  record + (@shifts.get(record / page_size) else absent)
}

// A record's value, if it's here.
pub spec fn Workspace.value(self, record: Int) -> Int? {
  if @has(record) { @values.get(@place_of(record)) } else { none }
}

// Whether it has all of the command's records, and those that it reads are as in `first`.
pub spec fn Workspace.is_ready_for(self, command: Command, first: [Int]) -> Bool {
  first.size == @record_count and command.fits(first.size) and every record in 0..first.size {
    (if command.reads_record(record) { @value(record) == first[record] })
      and if command.writes_record(record) { @has(record) }
  }
}

// Whether the command has written just what it did when it ran on `first`.
pub spec fn Workspace.has_rerun(self, before: Workspace, command: Command, first: [Int]) -> Bool {
  command.fits(first.size) and every record in 0..first.size {
    if command.writes_record(record) {
      @value(record) == command.value_after(first, record)
    } else {
      @value(record) == before.value(record)
    }
  }
}

// Every record starts at 0.
pub fn Workspace.new(record_count: Size, has_page: [Bool]) -> Workspace {
  proved require has_page.size == record_count.ceil_div(page_size)
  claim every record in 0..record_count {
    result.value(record) == if has_page[record / page_size] { some(0) } else { none }
  }

  var shifts = List.filled(has_page.size, absent), size = 0
  for page, is_here in has_page {
    invariant is_laid_out(shifts, record_count, size) and 0 <= size <= page * page_size
    invariant every k, shift in shifts { (shift != absent) == (k < page and has_page[k]) }
    invariant if 0 < page < has_page.size and has_page[page - 1] {
      shifts[page - 1] == size - page * page_size
    }

    if not is_here { continue }
    shifts[page] = size - page * page_size
    size += min(page_size, record_count - page * page_size)
  }

  Workspace { values: List.filled(size, 0), shifts, record_count: proof_only(record_count) }
}

inline fn Workspace.place(self, record: Size) -> Size { record + @shifts[record / page_size] }

fn Workspace.places(self, span: Span) -> Span {
  if span.size() == 0 { return spans.empty }
  Span(@place(span.start), @place(span.end - 1) + 1)
}

pub fn Workspace.records(self, span: Span) -> [Int] {
  places = @places(span)
  @values[places.start..places.end]
}

pub inline fn Workspace.transfer(edit self, from: Size, to: Size, amount: Int) fails Refusal {
  spec command = Command.transfer(from, to, amount)
  claim every first: List<Int> {
    if (old self).is_ready_for(command, first) {
      if succeeds { @has_rerun(old self, command, first) } else { command.overflows(first) }
    }
  }

  (source, target) = (@place(from), @place(to))
  commands.transfer(edit @values, source, target, amount)
}

pub fn Workspace.run(edit self, command: Command) fails Refusal {
  proved require command.fits(1 << 56)
  claim every first: List<Int> {
    if (old self).is_ready_for(command, first) {
      if succeeds { @has_rerun(old self, command, first) } else { command.overflows(first) }
    }
  }

  moved: Command = match command {
    :fill(span, value) => :fill(@places(span), value)
    :add(span, amount) => :add(@places(span), amount)
    :scale(span, numerator, denominator) => :scale(@places(span), numerator, denominator)
    :duplicate(span, _) => :duplicate(@places(span), @places(command.writes()[0]).start)
    :sort(span) => :sort(@places(span))
    :transfer(from, to, amount) => :transfer(@place(from), @place(to), amount)
    :sum(span, to) => :sum(@places(span), @place(to))
    :digest(span, rounds, to) => :digest(@places(span), rounds, @place(to))
  }

  prove every first: List<Int> {
    if @is_ready_for(command, first) { @is_mirror(moved, command, first) }
  } by {
    moving_mirrors(self, moved, command, first)
  }

  moved.run(edit @values)
}

// Sets a record, if it's here.
pub inline fn Workspace.set(edit self, record: Size, value: Int) {
  claim if record < @record_count {
    every other: Size {
      @value(other)
        == if other == record and @has(record) { some(value) } else { (old self).value(other) }
    }
  }

  place = record + @shifts[record / page_size]
  if place >= 0 { @values[place] = value }
}

spec fn Workspace.has_applied(self, before: Workspace, run: Run, end: Int) -> Bool {
  every record: Size {
    if run.span.start <= record < end and @has(record) {
      @value(record) == run.value(record)
    } else {
      @value(record) == before.value(record)
    }
  }
}

// Sets those of the run's records that are here.
pub inline fn Workspace.apply(edit self, run: Run) {
  claim if run.span.end <= @record_count { @has_applied(old self, run, run.span.end) }

  var start = run.span.start
  while start < run.span.end {
    size = min(page_size - start % page_size, run.span.end - start)
    place = start + @shifts[start / page_size]
    if place >= 0 {
      bytes = run.values[(start - run.span.start) * run.width..][..size * run.width]
      packing.unpack(bytes, run.width, edit @values[place..place + size])
      prove every record in start..start + size {
        @values[place + record - start] == run.value(record)
      } by {
        packing.same_bytes_same_value(
          bytes,
          (record - start) * run.width,
          run.values,
          (record - run.span.start) * run.width,
          run.width,
        )
      }
    }

    start += size
  }
}

// Returns the values of these spans, one after another. They have to be in ascending order.
pub fn Workspace.keep_only(take self, wanted: [Span]) -> List<Int> {
  var values = take @values, kept = 0
  for span in wanted {
    values.copy_items(span.start + @shifts[span.start / page_size], kept, span.size())
    kept += span.size()
  }

  values.truncate(kept)
  values.shrink_to_fit()
  values
}

pub fn Workspace.into_values(take self) -> List<Int> { take @values }
