import random

import ./model
import ./workloads { random_command, random_value }

const most = Int.max_value()
const least = Int.min_value()

fn after(command: Command, take records: List<Int>) -> List<Int> {
  command.run(edit records)
  records
}

test after {
  :fill(Span(1, 3), 7), [1, 2, 3, 4]       => [1, 7, 7, 4]
  :add(Span(0, 2), -5), [1, 2, 3]          => [-4, -3, 3]
  :scale(Span(0, 4), 1, 2), [1, 3, -5, 8]  => [0, 2, -2, 4]
  :duplicate(Span(0, 3), 1), [1, 2, 3, 4]  => [1, 1, 2, 3]
  :sort(Span(0, 3)), [3, -1, 2, 0]         => [-1, 2, 3, 0]
  :transfer(1, 0, 5), [1, 2]               => [6, -3]
  :transfer(0, 0, 5), [least]              => [least]
  :sum(Span(0, 3), 1), [most, most, least] => [most, most - 1, least]
  :sum(Span(0, 0), 0), [9]                 => [0]
  :digest(Span(0, 0), 1, 0), [9]           => [Int.wrap(u64(0xe220_a839_7b1d_cdaf))]
}

test "a result that doesn't fit is refused" {
  expect after(:add(Span(0, 2), 1), [0, most]) fails :overflow
  expect after(:scale(Span(0, 2), -1, 1), [1, least]) fails :overflow
  expect after(:transfer(0, 1, 1), [0, most]) fails :overflow
  expect after(:sum(Span(0, 2), 0), [least, -1]) fails :overflow
}

test "a command fits only a store that has its last record" {
  commands: List<Command> = [
    :fill(Span(2, 5), 0),
    :duplicate(Span(0, 2), 3),
    :duplicate(Span(3, 5), 0),
    :transfer(4, 0, 1),
    :transfer(0, 4, 1),
    :sum(Span(0, 5), 0),
    :digest(Span(0, 1), 0, 4),
  ]

  for command in commands { expect command.fits(5) and not command.fits(4) }
}

test "commands read, write and refuse what the model does" (seed: u64) {
  var rng = random.new(seed)
  for _ in 0..50 {
    records = List.filled_by(1 + rng.below(40), _ => random_value(edit rng))
    command = random_command(edit rng, records.size)
    effect = model.effect_of(command, records)
    expect Set.of(model.records_in(command.reads())) == Set.of(effect.reads.keys())
    expect Set.of(model.records_in(command.writes())) == Set.of(effect.writes.keys())
    if effect.applied_to(records) is some(expected) {
      expect after(command, records) == expected
    } else {
      expect after(command, records) fails :overflow
    }
  }
}
