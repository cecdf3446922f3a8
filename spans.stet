// The records from `start` up to, but not including, `end`.
pub data Span { start: Size, end: Size } where start <= end

pub const empty = Span { start: 0, end: 0 }

pub fn Span.new(start: Size, end: Size) -> Span {
  require start <= end

  Span { start, end }
}

pub fn Span.single(record: Size) -> Span { Span { start: record, end: record + 1 } }

pub fn Span.size(self) -> Size { @end - @start }

pub fn Span.has(self, record: Int) -> Bool { @start <= record < @end }

pub spec fn cover(list: [Span], record: Int) -> Bool {
  any span in list { span.has(record) }
}

// Appends a span to a list, or lengthens the last one if it ends where this one starts.
pub fn push_joined(edit list: List<Span>, span: Span) {
  claim every record: Int {
    cover(list, record) == (cover(old list, record) or span.has(record))
  }

  if edit list.last() is some(last) and last.end == span.start {
    last = Span(last.start, span.end)
  } else {
    list.push(span)
  }
}
