import random

import ./model { PlainChains }
import ./workloads { random_command, random_span }

fn Chains.needed_costs(self) -> List<Int> { @needed().map(chain => Int(chain.cost)).sorted() }

fn chains_of(commands: [Command], limit: Steps = 1000) -> Chains {
  var chains = Chains(10, limit)
  for command in commands {
    _ = chains.try_add(command) else panic("the limit is too low")
  }

  chains
}

test "a command merges the chains that it reads from, and counts each once" {
  var chains = chains_of([:fill(Span(0, 4), 1), :fill(Span(4, 6), 2), :fill(Span(6, 7), 3)])
  expect chains.needed_costs() == [2, 3, 5]
  _ = chains.try_add(:sum(Span(0, 6), 9))
  expect chains.needed_costs() == [2, 5 + 3 + 7]
}

test "reading the same logged values, or overwriting, joins nothing" {
  chains = chains_of([:sum(Span(0, 3), 8), :duplicate(Span(0, 2), 5), :fill(Span(0, 6), 1)])
  expect chains.needed_costs() == [3, 4, 7]
}

test "a chain may reach the limit but not pass it, and a cut starts a new one" {
  transfer = Command.transfer(0, 1, 5)
  var chains = chains_of([transfer, transfer], limit: 6)
  expect chains.try_add(:sum(Span(0, 1), 2)) is none
  expect chains.needed_costs() == [6]
  chains.cut(Span(0, 1))
  expect chains.try_add(:sum(Span(0, 1), 2)) is not none
  expect chains.needed_costs() == [2, 6]
}

test "a chain whose records have all been overwritten isn't needed" {
  var chains = chains_of([:transfer(0, 1, 5), :fill(Span(0, 1), 7)])
  expect chains.needed_costs() == [2, 3]
  chains.cut(Span(1, 2))
  expect chains.needed_costs() == [2]
}

test "a cost too large for an Int is over the largest limit" {
  ages = Command.digest(Span(0, 1), 1 << 56, 0)
  var chains = chains_of(List.filled(127, ages), limit: Int.max_value())
  expect chains.try_add(ages) is none
}

test "chains agree with the plain version" (seed: u64) {
  var rng = random.new(seed)
  records = List.filled(1 + rng.below(200), 0)
  limit = [0, 10, 100, 1000, 100_000][rng.below(5)]
  var chains = Chains(records.size, limit), plain = PlainChains {}
  for _ in 0..60 {
    if rng.below(5) == 0 {
      span = random_span(edit rng, records.size)
      chains.cut(span)
      for record in span.start..span.end { plain.cut(record) }
    }

    command = random_command(edit rng, records.size)
    effect = model.effect_of(command, records)
    is_within_limit = plain.cost_with(command, effect) <= limit
    expect (chains.try_add(command) is not none) == is_within_limit
    if is_within_limit { plain.add(command, effect) }
    if rng.below(8) == 0 {
      before = chains.needed()
      old_ids = chains.compact()
      renumbered =
        before.filter_map(chain => Chain { ..chain, id: try old_ids.chain_now(chain.id) })
      expect renumbered.size == before.size and chains.needed() == renumbered
    }

    expect chains.needed_costs() == plain.needed_costs()
  }
}

test "the shortcuts for a transfer leave the same chains, with the same ids" (seed: u64) {
  var rng = random.new(seed)
  record_count = 1 + rng.below(200)
  var general = Chains(record_count, [2, 10, 100, 1000][rng.below(4)]), quick = copy general
  for _ in 0..100 {
    if rng.below(5) == 0 {
      span = random_span(edit rng, record_count)
      general.cut(span)
      quick.cut(span)
      command = random_command(edit rng, record_count)
      expect quick.try_add(command) == general.try_add(command)
    }

    (from, to) = (rng.below(record_count), rng.below(record_count))
    chain = quick.try_add_inner_transfer(from, to) else quick.try_add_transfer(from, to)
    expect chain == general.try_add(:transfer(from, to, 1))
    expect quick.needed() == general.needed()
  }
}
