// The loops of the commands that work on many records.
//
// A large span comes from far down the caches, so each of these reads it once if it can. One that
// meets an overflow on the way undoes what it has done, and returns false.

must only panic explicitly

import splitmix

part proofs/arithmetic

pub type Denominator = Int where it >= 1

// The number of values that a vector loop takes at a time.
const row_size = 32

pub spec fn fits_int(number: Int) -> Bool { Int.min_value() <= number <= Int.max_value() }

pub simd fn try_add(edit values: [Int], amount: Int) -> Bool {
  claim result == every value in old values { fits_int(value + amount) }
  claim if result {
    every at, value in old values { values[at] == value + amount }
  }

  claim result or values == old values

  var overflows = 0
  for edit value in values {
    sum = value +% amount

    // A sum has wrapped exactly if its sign differs from those of both its terms.
    prove (((sum ^ value) & (sum ^ amount)) >= 0) == fits_int(value + amount)
    overflows |= (sum ^ value) & (sum ^ amount)
    value = sum
  }

  if overflows >= 0 { return true }
  for edit value in values { value = value -% amount }
  false
}

// The integer that's nearest to a fraction, or the even one at a tie.
pub spec fn nearest(numerator: Int, denominator: Int) -> Int {
  opaque

  require denominator >= 1
  claim is_nearest(result, numerator, denominator)

  below = numerator.floor_div(denominator)
  if is_nearest(below, numerator, denominator) { below } else { below + 1 }
}

pub spec fn is_nearest(whole: Int, numerator: Int, denominator: Int) -> Bool {
  error = 2 * (numerator - whole * denominator)
  -denominator < error < denominator or (-denominator <= error <= denominator and whole % 2 == 0)
}

// The first `count` values have been scaled, and the others are as they were.
spec fn is_scaled_up_to(
  count: Int,
  values: [Int],
  before: [Int],
  numerator: Int,
  denominator: Denominator,
) -> Bool {
  0 <= count <= values.size
    and values.size == before.size
    and (every at in 0..count { values[at] == nearest(before[at] * numerator, denominator) })
    and (every at in count..values.size { values[at] == before[at] })
}

pub fn try_scale(edit values: [Int], numerator: Int, denominator: Denominator) -> Bool {
  claim result or any value in old values { not fits_int(nearest(value * numerator, denominator)) }
  claim if result {
    every at, value in old values { values[at] == nearest(value * numerator, denominator) }
  }

  claim result or values == old values
  claim never panics

  var done = scale_small<row_size>(edit values, numerator, denominator)
  done += scale_small<1>(edit values[done..], numerator, denominator)
  if done == values.size { return true }

  [least, greatest] = extremes(values[done..])
  if scaled(least, numerator, denominator) is none
      or scaled(greatest, numerator, denominator) is none {
    proof small_fractions_fit(least, numerator, denominator)
    proof small_fractions_fit(greatest, numerator, denominator)
    unscale(edit values[..done], numerator, denominator, proof_only((old values)[..done]))
    return false
  }

  prove every at in done..values.size {
    fits_int(nearest((old values)[at] * numerator, denominator))
  } by {
    scaling_keeps_between(least, (old values)[at], greatest, numerator, denominator)
  }

  spec first = done
  while done < values.size {
    invariant done >= first and is_scaled_up_to(done, values, old values, numerator, denominator)

    end = min(done + row_size, values.size)
    for at in done..end {
      invariant is_scaled_up_to(at, values, old values, numerator, denominator)

      values[at] = scaled(values[at], numerator, denominator)
        else panic("the extremes fit, so all that's between them does")
    }

    done = end + scale_small<row_size>(edit values[end..], numerator, denominator)
  }

  true
}

// Only a fraction of magnitude 1 or more can overflow. Its inverse shrinks each rounding error to
// under a half, and so gives the first value back.
fn unscale(
  edit values: [Int],
  numerator: Int,
  denominator: Denominator,
  first: ProofOnly<List<Int>>,
) {
  proved require is_scaled_up_to(values.size, values, first, numerator, denominator)
  proved require numerator >= denominator or numerator <= -denominator
  proved require values.size == 0 or numerator > Int.min_value()
  claim values == first
  claim never panics

  for at, edit value in values {
    invariant every k in at..values.size { values[k] == (old values)[k] }

    proof inverse_undoes(first[at], numerator, denominator)
    value = scaled(value, denominator * numerator.sign(), numerator.abs())
      else panic("the first value fit")
  }
}

inline fn scaled(value: Int, numerator: Int, denominator: Denominator) -> Int? {
  spec exact = nearest(value * numerator, denominator)
  claim if result is some(whole) { whole == exact } else { not fits_int(exact) }

  product = i128(value) * numerator
  below = product.abs() / denominator
  rest = Int(product.abs() - below * denominator)
  magnitude = below + Int(rest + Int(below & 1) > denominator - rest)
  whole = if product < 0 { -magnitude } else { magnitude }
  proof only_one_is_nearest(whole, value * numerator, denominator)
  Int.of(whole)
}

// The floats near 1.5 * 2^52 are the integers, and adding to the bits of one adds to its value.
const integer_grid = 6_755_399_441_055_744.0
const integer_grid_bits: u64 = 0x4338_0000_0000_0000

// Floats give the exact answer if the denominator, and a value times the numerator, are this small.
const float_bits = 49

// Scales whole rows until one has a value that's too large for floats, and returns how many values
// it scaled.
//
// Each product is rounded twice. The first time is to a grid whose step is at most 1 / (2 *
// denominator), which is the nearest that a result can be to a tie without being one. The ratio's
// error is under a quarter of that step, so every tie lands exactly on a half, and nothing else
// does. The second time is to an integer, and floats round half to even.
//
// The prover can't follow that argument, so a row is kept only once integers have confirmed it.
simd fn scale_small<n>(edit values: [Int], numerator: Int, denominator: Denominator) -> Size {
  claim result <= values.size
  claim is_scaled_up_to(result, values, old values, numerator, denominator)
  claim result == 0 or numerator > Int.min_value()

  limit = 1 << float_bits
  if not -limit < numerator < limit or denominator >= limit { return 0 }
  bound = limit >> numerator.abs().bit_width()
  guess_bound = (4 * limit) >> denominator.bit_width()
  ratio = F64(numerator) / F64(denominator)
  fine_grid = integer_grid / F64(2 << denominator.bit_width())
  to_integer_grid = integer_grid - fine_grid + F64(guess_bound)

  // So neither of the products in `margin` wraps.
  prove bound * numerator.abs() <= limit and guess_bound * denominator <= 4 * limit

  var done: Size = 0
  while done + n <= values.size {
    edit row = values[done..done + n]
    var guesses = [0; n], margins = 0
    for k in 0..n {
      invariant every j in 0..k { -guess_bound <= guesses[j] <= guess_bound }

      value = F64.from_bits(u64.wrap(row[k]) +% integer_grid_bits) - integer_grid
      rounded = value.mul_add(ratio, fine_grid) + to_integer_grid
      guesses[k] = (Int.wrap(rounded.bits()) & (2 * guess_bound - 1)) -% guess_bound
    }

    for k in 0..n {
      invariant if margins >= 0 {
        every j in 0..k { guesses[j] == nearest(row[j] * numerator, denominator) }
      }

      proof margin_confirms(row[k], guesses[k], numerator, denominator, bound, guess_bound)
      proof either_sign_is_kept(margins, margin(row[k], guesses[k], numerator, denominator, bound))
      margins |= margin(row[k], guesses[k], numerator, denominator, bound)
    }

    if margins < 0 { break }
    row.copy_from(guesses)
    done += n
  }

  done
}

// This is negative unless the value is within the bound, and the guess is its rounded product.
inline fn margin(value: Int, guess: Int, numerator: Int, denominator: Int, bound: Int) -> Int {
  error = value *% (2 *% numerator) -% guess *% (2 *% denominator)

  // The error is even, so its last bit can count against an odd guess at a tie.
  (bound -% wrapping_abs(value)) | (denominator -% (wrapping_abs(error) | (guess & 1)))
}

inline fn wrapping_abs(number: Int) -> Int {
  if number < 0 { 0 -% number } else { number }
}

// Whether scaling would move every value by more than a half, so that rounding can't bring it back.
pub simd fn scale_surely_changes(values: [Int], numerator: Int, denominator: Denominator) -> Bool {
  claim if result {
    every value in values { nearest(value * numerator, denominator) != value }
  }

  if numerator == denominator { return false }
  distance = u64.wrap(max(numerator, denominator)) -% u64.wrap(min(numerator, denominator))

  // Only a value from -still to still may stay, and adding `still` leaves those the least of all.
  still = u64(denominator) / 2 / distance
  var lanes = [u64.max_value(); row_size], done: Size = 0
  while done + row_size <= values.size {
    invariant done % row_size == 0 and done <= values.size
    invariant every at in 0..done { lanes[at % row_size] <= u64.wrap(values[at]) +% still }

    row = values[done..done + row_size]
    for k in 0..row_size { lanes[k] = min(lanes[k], u64.wrap(row[k]) +% still) }
    done += row_size
  }

  var least = u64.max_value()
  for k in 0..row_size { least = min(least, lanes[k]) }
  for value in values[done..] { least = min(least, u64.wrap(value) +% still) }
  prove every value in values {
    if u64.wrap(value) +% still > 2 * still { nearest(value * numerator, denominator) != value }
  } by {
    far_values_move(value, numerator, denominator, Int(distance), Int(still))
  }

  least > 2 * still
}

// The least and the greatest of the values and zero.
simd fn extremes(values: [Int]) -> [Int; 2] {
  claim every value in values { result[0] <= value <= result[1] }
  claim every extreme in result { extreme == 0 or values.has(extreme) }

  var least = 0, greatest = 0
  for value in values {
    least = min(least, value)
    greatest = max(greatest, value)
  }

  [least, greatest]
}

// Only the final total has to fit, and not those along the way.
pub simd fn total(values: [Int]) -> Int? {
  claim if result is some(sum) { sum == values.sum() } else { not fits_int(values.sum()) }

  // This many values can't overflow if they're all from -bound up to bound.
  bound = u64(1) << (62 - values.size.bit_width())
  prove values.size * bound <= 1 << 62

  var sums = [0; 8], shifted = [u64(0); 8], done: Size = 0
  while done + row_size <= values.size {
    row = values[done..done + row_size]
    for part in 0..row_size / 8 {
      invariant lanes_hold(sums, shifted, values[..done + 8 * part], bound)

      for k in 0..8 {
        invariant lanes_hold(sums, shifted, values[..done + 8 * part + k], bound)

        proof lanes_take_one_more(sums, shifted, k, values, done + 8 * part + k, bound)
        sums[k] = sums[k] +% row[8 * part + k]
        shifted[k] |= u64.wrap(row[8 * part + k]) +% bound
      }
    }

    done += row_size
  }

  if shifted.any(lane => lane >= 2 * bound) { return Int.of(wide_total(values)) }
  Int.of(wide_total(values[done..]) + wide_total(sums))
}

fn wide_total(values: [Int]) -> i128 {
  claim result == values.sum()

  var sum = i128(0)
  for value in values { sum += value }
  sum
}

// SplitMix64's hash of the values, as `digest` should find it before its further rounds.
pub spec fn hash_of(values: [Int]) -> u64 {
  last = values.last() else return 0
  splitmix.mix((hash_of(values[..values.size - 1]) +% splitmix.increment) ^ u64.wrap(last))
}

pub spec fn remixed(hash: u64, rounds: Int) -> u64 {
  if rounds <= 0 {
    hash
  } else {
    splitmix.mix(remixed(hash, rounds - 1) +% splitmix.increment)
  }
}

// Each step waits for the one before, so only the length of that path counts.
pub simd fn digest(values: [Int], rounds: Size) -> Int {
  claim result == Int.wrap(remixed(hash_of(values), rounds))

  var hash = u64(0)
  for at, value in values {
    invariant hash == hash_of(values[..at])

    // This is splitmix.mix(sum ^ value), with the value's part of the first shift off the path.
    sum = hash +% splitmix.increment
    hash = (sum ^ (u64.wrap(value) ^ (u64.wrap(value) >> 30))) ^ (sum >> 30)
    prove hash == (sum ^ u64.wrap(value)) ^ ((sum ^ u64.wrap(value)) >> 30)
    hash = hash *% 0xbf58_476d_1ce4_e5b9
    hash = (hash ^ (hash >> 27)) *% 0x94d0_49bb_1331_11eb
    hash ^= hash >> 31
  }

  for round in 0..rounds {
    invariant hash == remixed(hash_of(values), round)

    hash = splitmix.mix(hash +% splitmix.increment)
  }

  Int.wrap(hash)
}
