import random { Rng }

import ./commands { Command }
import ./model
import ./spans { Span }

fn random_of_width(edit rng: Rng, bits: Int) -> Int { Int.wrap(rng.next()) >> (63 - bits) }

// Values of about one size, and perhaps an outlier.
fn random_values(edit rng: Rng, bits: Int) -> List<Int> {
  var values = List.filled_by(1 + rng.below(130), _ => random_of_width(edit rng, bits))
  outlier = [Int.min_value(), Int.max_value(), 1 << 55, 0, 0, 0][rng.below(6)]
  values[rng.below(values.size)] = outlier
  values
}

fn modeled(command: Command, values: [Int]) -> List<Int>? {
  model.effect_of(command, values).applied_to(values)
}

fn expect_exact_scale(values: [Int], numerator: Int, denominator: Denominator) {
  expected = modeled(:scale(Span(0, values.size), numerator, denominator), values)
  var after = copy values
  expect try_scale(edit after, numerator, denominator) == (expected is not none)
  expect after == (expected else copy values)
}

test "a scale is exact, or else changes nothing" (seed: u64) {
  var rng = random.new(seed)
  for _ in 0..20 {
    values = random_values(edit rng, rng.below(64))
    numerator = random_of_width(edit rng, rng.below(64))
    expect_exact_scale(values, numerator, 1 + rng.below(1 << rng.below(56)))
  }
}

test "ties and their neighbors round exactly, up to and past the largest that floats take" {
  fractions = [(10_001, 10_000), (1, 2), (-1, 6), (5, 14), (127, 254), (255, 2), (3, 7), (1, 255)]
  for (numerator, denominator) in fractions {
    for bits in 30..56 {
      tie = (1 << bits).round_down(denominator) - denominator / 2
      for sign in [1, -1] {
        values = List.filled_by(66, at => sign * (tie - at / 3 * denominator + at % 3 - 1))
        expect_exact_scale(values, numerator, denominator)
      }
    }
  }
}

// A wrong guess only makes a scale slow, so no other test would notice one.
test "the floats' guesses are confirmed for all values that are small enough" (seed: u64) {
  var rng = random.new(seed)
  for _ in 0..20 {
    numerator = random_of_width(edit rng, rng.below(float_bits))
    denominator = 1 + rng.below(1 << rng.below(float_bits))
    bits = float_bits - numerator.abs().bit_width()
    var values = List.filled_by(2 * row_size, _ => random_of_width(edit rng, bits))
    expect scale_small<row_size>(edit values, numerator, denominator) == values.size
  }
}

test "a scale that overflows at its last value is undone" {
  for (numerator, denominator) in [(-1, 1), (3, 2), (-3, 2), (10_001, 10_000), (1 << 40, 3)] {
    expect_exact_scale(
      List.filled_by(99, at => at - 50) + [Int.min_value()],
      numerator,
      denominator,
    )
  }
}

test "an add or a total is exact, or else refused" (seed: u64) {
  var rng = random.new(seed)
  for _ in 0..20 {
    values = random_values(edit rng, rng.below(64))
    everything = Span(0, values.size)
    expect total(values) == modeled(:sum(everything, 0), values).map(after => after[0])

    amount = random_of_width(edit rng, rng.below(64))
    expected = modeled(:add(everything, amount), values)
    var added = copy values
    expect try_add(edit added, amount) == (expected is not none)
    expect added == (expected else values)
  }
}

test "a scale surely changes just the values that it moves by more than a half" {
  for (numerator, denominator) in [(11, 10), (9, 10), (12, 11), (0, 1), (-1, 1), (7, 7), (1, 2)] {
    for value in -7..=7 {
      for at in [0, 31, 32] {
        var values = List.filled(33, Int.min_value())
        values[at] = value
        moves = 2 * (value * (numerator - denominator)).abs() > denominator
        expect scale_surely_changes(values, numerator, denominator) == moves
      }
    }
  }
}
