// Facts about rounding, and about arithmetic that could wrap.

part of arithmetic

proof fn only_one_is_nearest(whole: Int, numerator: Int, denominator: Int) {
  require denominator >= 1, is_nearest(whole, numerator, denominator)
  claim whole == nearest(numerator, denominator)
}

proof fn rounding_keeps_order(low: Int, high: Int, denominator: Int) {
  require denominator >= 1, low <= high
  claim nearest(low, denominator) <= nearest(high, denominator)
}

proof fn scaling_keeps_between(
  least: Int,
  value: Int,
  greatest: Int,
  numerator: Int,
  denominator: Int,
) {
  require denominator >= 1, least <= value <= greatest
  require fits_int(nearest(least * numerator, denominator))
  require fits_int(nearest(greatest * numerator, denominator))
  claim fits_int(nearest(value * numerator, denominator))

  if numerator >= 0 {
    rounding_keeps_order(least * numerator, value * numerator, denominator)
    rounding_keeps_order(value * numerator, greatest * numerator, denominator)
  } else {
    rounding_keeps_order(greatest * numerator, value * numerator, denominator)
    rounding_keeps_order(value * numerator, least * numerator, denominator)
  }
}

proof fn small_fractions_fit(value: Int, numerator: Int, denominator: Int) {
  require denominator >= 1, fits_int(denominator), fits_int(value)
  claim if -denominator < numerator < denominator {
    fits_int(nearest(value * numerator, denominator))
  }
}

proof fn inverse_undoes(value: Int, numerator: Int, denominator: Int) {
  require denominator >= 1

  spec rounded = nearest(value * numerator, denominator)
  claim if numerator >= denominator { nearest(rounded * denominator, numerator) == value }
  claim if -numerator >= denominator { nearest(rounded * -denominator, -numerator) == value }

  if numerator >= denominator { only_one_is_nearest(value, rounded * denominator, numerator) }
  if -numerator >= denominator {
    only_one_is_nearest(value, rounded * -denominator, -numerator)
  }
}

proof fn shifted_product_is_small(limit: Int, factor: Int) {
  require 0 <= limit <= 1 << 51, 0 <= factor <= 1 << 51
  claim (limit >> factor.bit_width()) * factor <= limit

  mul_monotonic(factor, 1 << factor.bit_width(), limit >> factor.bit_width())
}

proof fn product_is_within(value: Int, bound: Int, factor: Int) {
  require -bound <= value <= bound
  claim -bound * factor.abs() <= value * factor <= bound * factor.abs()
}

// The bounds keep the margin's arithmetic from wrapping.
proof fn margin_confirms(
  value: Int,
  guess: Int,
  numerator: Int,
  denominator: Int,
  bound: Int,
  guess_bound: Int,
) {
  require fits_int(value), -(1 << 51) <= numerator <= 1 << 51, 1 <= denominator <= 1 << 51
  require 0 <= bound <= 1 << 51, bound * numerator.abs() <= 1 << 51
  require -guess_bound <= guess <= guess_bound <= 1 << 51, guess_bound * denominator <= 1 << 51
  claim if margin(value, guess, numerator, denominator, bound) >= 0 {
    guess == nearest(value * numerator, denominator)
  }

  if margin(value, guess, numerator, denominator, bound) >= 0 {
    wrapped = value *% (2 *% numerator) -% guess *% (2 *% denominator)
    either_sign_is_kept(
      bound -% wrapping_abs(value),
      denominator -% (wrapping_abs(wrapped) | (guess & 1)),
    )
    prove -bound <= value <= bound
    product_is_within(value, bound, numerator)
    product_is_within(guess, guess_bound, denominator)
    error = 2 * (value * numerator - guess * denominator)
    prove value *% (2 *% numerator) == 2 * value * numerator
    prove guess *% (2 *% denominator) == 2 * guess * denominator
    prove wrapped == error
    last_bit_adds(wrapping_abs(error), guess)
    only_one_is_nearest(guess, value * numerator, denominator)
  }
}

proof fn last_bit_adds(even: Int, other: Int) {
  require 0 <= even <= 1 << 60, even % 2 == 0, fits_int(other)
  claim (even | (other & 1)) == even + Int(other % 2 != 0)
}

proof fn either_sign_is_kept(a: Int, b: Int) {
  require fits_int(a), fits_int(b)
  claim ((a | b) >= 0) == (a >= 0 and b >= 0)
}

// The lanes of `total` add up to the values so far, unless one of those was out of bounds.
spec fn lanes_hold(sums: [Int], shifted: [u64], values: [Int], bound: u64) -> Bool {
  opaque

  if every lane in shifted { lane < 2 * bound } {
    sums.sum() == values.sum()
      and every sum in sums { -values.size * bound <= sum <= values.size * bound }
  }
}

proof fn lanes_take_one_more(
  sums: [Int],
  shifted: [u64],
  lane: Int,
  values: [Int],
  at: Int,
  bound: u64,
) {
  require 0 <= lane < sums.size, shifted.size == sums.size, 0 <= at < values.size
  require fits_int(sums[lane]), fits_int(values[at]), values.size * bound <= 1 << 62
  require lanes_hold(sums, shifted, values[..at], bound)

  spec next_sums = sums.with_item_at(lane, sums[lane] +% values[at])
  spec next_shifted = shifted.with_item_at(lane, shifted[lane] | (u64.wrap(values[at]) +% bound))
  claim lanes_hold(next_sums, next_shifted, values[..at + 1], bound)

  if every bits in next_shifted { bits < 2 * bound } {
    mul_monotonic(at + 1, values.size, Int(bound))
    prove next_shifted[lane] < 2 * bound
    prove shifted[lane] < 2 * bound and u64.wrap(values[at]) +% bound < 2 * bound
    prove every k in 0..shifted.size { shifted[k] <= next_shifted[k] }
    prove -Int(bound) <= values[at] < bound
    prove -at * bound <= sums[lane] <= at * bound
    prove sums[lane] +% values[at] == sums[lane] + values[at]
  }
}

proof fn far_values_move(value: Int, numerator: Int, denominator: Int, distance: Int, still: Int) {
  require denominator >= 1, distance == (numerator - denominator).abs(), distance >= 1
  require still == denominator / 2 / distance
  claim if value.abs() > still { nearest(value * numerator, denominator) != value }

  if value.abs() > still { mul_monotonic(still + 1, value.abs(), distance) }
}
