// Random commands that always fit their store, and that often touch the same records.

import random { Rng }

import ./commands { Command }
import ./spans { Span }

// Mostly small numbers, but some of every width, and both extremes.
pub fn random_value(edit rng: Rng) -> Int {
  match rng.below(40) {
    0 => Int.min_value()
    1 => Int.max_value()
    2..=9 => Int.wrap(rng.next()) >> rng.below(64)
    else => rng.below(9) - 4
  }
}

pub fn random_span(edit rng: Rng, record_count: Size) -> Span {
  longest = if rng.below(4) == 0 { record_count } else { min(5, record_count) }
  size = rng.below(longest + 1)
  start = rng.below(record_count - size + 1)
  Span(start, start + size)
}

pub fn random_command(edit rng: Rng, record_count: Size) -> Command {
  span = random_span(edit rng, record_count)
  record = rng.below(record_count)
  value = random_value(edit rng)
  match rng.below(8) {
    0 => :fill(span, value)
    1 => :add(span, value)
    2 => :scale(span, value, 1 + rng.below(6))
    3 => :duplicate(span, rng.below(record_count - span.size() + 1))
    4 => :sort(span)
    5 => :transfer(record, rng.below(record_count), value)
    6 => :sum(span, record)
    else => :digest(span, rng.below(40), record)
  }
}
