// Facts about rounding, and about arithmetic that could wrap.

part of arithmetic

proof fn only_one_is_nearest(whole: Int, numerator: Int, denominator: Int) {
  require denominator >= 1, is_nearest(whole, numerator, denominator)
  claim whole == nearest(numerator, denominator)
}

proof fn scaling_keeps_between(
  least: Int,
  value: Int,
  greatest: Int,
  numerator: Int,
  denominator: Int,
) {
  require denominator >= 1, least <= value <= greatest
  require fits_int(nearest(least * numerator, denominator))
  require fits_int(nearest(greatest * numerator, denominator))
  claim fits_int(nearest(value * numerator, denominator))
}

proof fn small_fractions_fit(value: Int, numerator: Int, denominator: Int) {
  require denominator >= 1, fits_int(denominator), fits_int(value)
  claim if -denominator < numerator < denominator {
    fits_int(nearest(value * numerator, denominator))
  }
}

proof fn inverse_undoes(value: Int, numerator: Int, denominator: Int) {
  require denominator >= 1

  spec rounded = nearest(value * numerator, denominator)
  claim if numerator >= denominator { nearest(rounded * denominator, numerator) == value }
  claim if -numerator >= denominator { nearest(rounded * -denominator, -numerator) == value }
}

// The bounds keep the margin's arithmetic from wrapping.
proof fn margin_confirms(
  value: Int,
  guess: Int,
  numerator: Int,
  denominator: Int,
  bound: Int,
  guess_bound: Int,
) {
  require fits_int(value), -(1 << 51) <= numerator <= 1 << 51, 1 <= denominator <= 1 << 51
  require 0 <= bound <= 1 << 51, bound * numerator.abs() <= 1 << 51
  require -guess_bound <= guess <= guess_bound <= 1 << 51, guess_bound * denominator <= 1 << 51
  claim if margin(value, guess, numerator, denominator, bound) >= 0 {
    guess == nearest(value * numerator, denominator)
  }

  if margin(value, guess, numerator, denominator, bound) >= 0 {
    wrapped = value *% (2 *% numerator) -% guess *% (2 *% denominator)
    either_sign_is_kept(
      bound -% wrapping_abs(value),
      denominator -% (wrapping_abs(wrapped) | (guess & 1)),
    )
    prove -bound <= value <= bound
    only_one_is_nearest(guess, value * numerator, denominator)
  }
}

proof fn either_sign_is_kept(a: Int, b: Int) {
  require fits_int(a), fits_int(b)
  claim ((a | b) >= 0) == (a >= 0 and b >= 0)
}

// The lanes of `total` add up to the values so far, unless one of those was out of bounds.
spec fn lanes_hold(sums: [Int], shifted: [u64], values: [Int], bound: u64) -> Bool {
  opaque

  if every lane in shifted { lane < 2 * bound } {
    sums.sum() == values.sum()
      and every sum in sums { -values.size * bound <= sum <= values.size * bound }
  }
}

proof fn lanes_take_one_more(
  sums: [Int],
  shifted: [u64],
  lane: Int,
  values: [Int],
  at: Int,
  bound: u64,
) {
  require 0 <= lane < sums.size, shifted.size == sums.size, 0 <= at < values.size
  require fits_int(sums[lane]), fits_int(values[at]), values.size * bound <= 1 << 62
  require lanes_hold(sums, shifted, values[..at], bound)

  spec next_sums = sums.with_item_at(lane, sums[lane] +% values[at])
  spec next_shifted = shifted.with_item_at(lane, shifted[lane] | (u64.wrap(values[at]) +% bound))
  claim lanes_hold(next_sums, next_shifted, values[..at + 1], bound)
}

proof fn far_values_move(value: Int, numerator: Int, denominator: Int, distance: Int, still: Int) {
  require denominator >= 1, distance == (numerator - denominator).abs(), distance >= 1
  require still == denominator / 2 / distance
  claim if value.abs() > still { nearest(value * numerator, denominator) != value }
}
