// The loops of the commands that work on many records.
//
// A large span comes from far down the caches, so each of these reads it once if it can. One that
// meets an overflow on the way undoes what it has done, and returns false.

import splitmix

pub type Denominator = Int where it >= 1

// The number of values that a vector loop takes at a time.
const row_size = 32

pub simd fn try_add(edit values: [Int], amount: Int) -> Bool {
  var overflows = 0
  for edit value in values {
    sum = value +% amount

    // A sum has wrapped exactly if its sign differs from those of both its terms.
    overflows |= (sum ^ value) & (sum ^ amount)
    value = sum
  }

  if overflows >= 0 { return true }
  for edit value in values { value = value -% amount }
  false
}

pub fn try_scale(edit values: [Int], numerator: Int, denominator: Denominator) -> Bool {
  var done = scale_small<row_size>(edit values, numerator, denominator)
  done += scale_small<1>(edit values[done..], numerator, denominator)
  if done == values.size { return true }

  if extremes(values[done..]).any(value => scaled(value, numerator, denominator) is none) {
    // Only a fraction of magnitude 1 or more can overflow. Its inverse shrinks each rounding error
    // to under a half, and so gives the first value back.
    for edit value in values[..done] {
      value = scaled(value * numerator.sign(), denominator, numerator.abs())
        else panic("the first value fit")
    }

    return false
  }

  while done < values.size {
    end = min(done + row_size, values.size)
    for edit value in values[done..end] {
      value = scaled(value, numerator, denominator)
        else panic("the extremes fit, so all that's between them does")
    }

    done = end + scale_small<row_size>(edit values[end..], numerator, denominator)
  }

  true
}

fn scaled(value: Int, numerator: Int, denominator: Denominator) -> Int? {
  value.mul_div(numerator, denominator, :half_even)
}

// The floats near 1.5 * 2^52 are the integers, and adding to the bits of one adds to its value.
const integer_grid = 6_755_399_441_055_744.0
const integer_grid_bits: u64 = 0x4338_0000_0000_0000

// Floats give the exact answer if the denominator, and a value times the numerator, are this small.
const float_bits = 49

// Scales whole rows until one has a value that's too large for floats, and returns how many values
// it scaled.
//
// Each product is rounded twice. The first time is to a grid whose step is at most 1 / (2 *
// denominator), which is the nearest that a result can be to a tie without being one. The ratio's
// error is under a quarter of that step, so every tie lands exactly on a half, and nothing else
// does. The second time is to an integer, and floats round half to even.
simd fn scale_small<n>(edit values: [Int], numerator: Int, denominator: Denominator) -> Size {
  limit = 1 << float_bits
  if not -limit < numerator < limit or denominator >= limit { return 0 }
  bound = u64(limit >> numerator.abs().bit_width())
  ratio = F64(numerator) / F64(denominator)
  fine_grid = integer_grid / F64(2 << denominator.bit_width())

  var done: Size = 0
  while done + n <= values.size {
    edit row = values[done..done + n]

    // A value is from -bound up to bound exactly if this sum is under twice that power of 2.
    var shifted = u64(0)
    for k in 0..n { shifted |= u64.wrap(row[k]) +% bound }
    if shifted >= 2 * bound { break }

    for k in 0..n {
      value = F64.from_bits(u64.wrap(row[k]) +% integer_grid_bits) - integer_grid
      rounded = value.mul_add(ratio, fine_grid) + (integer_grid - fine_grid)
      row[k] = Int.wrap(rounded.bits() -% integer_grid_bits)
    }

    done += n
  }

  done
}

// Whether scaling would move every value by more than a half, so that rounding can't bring it back.
pub simd fn scale_surely_changes(values: [Int], numerator: Int, denominator: Denominator) -> Bool {
  if numerator == denominator { return false }
  distance = u64.wrap(max(numerator, denominator)) -% u64.wrap(min(numerator, denominator))

  // Only a value from -still to still may stay, and adding `still` leaves those the least of all.
  still = u64(denominator) / 2 / distance
  var lanes = [u64.max_value(); row_size], done: Size = 0
  while done + row_size <= values.size {
    row = values[done..done + row_size]
    for k in 0..row_size { lanes[k] = min(lanes[k], u64.wrap(row[k]) +% still) }
    done += row_size
  }

  var least = u64.max_value()
  for k in 0..row_size { least = min(least, lanes[k]) }
  for value in values[done..] { least = min(least, u64.wrap(value) +% still) }
  least > 2 * still
}

// The least and the greatest of the values and zero.
simd fn extremes(values: [Int]) -> [Int; 2] {
  var least = 0, greatest = 0
  for value in values {
    least = min(least, value)
    greatest = max(greatest, value)
  }

  [least, greatest]
}

// Only the final total has to fit, and not those along the way.
pub simd fn total(values: [Int]) -> Int? {
  // This many values can't overflow if they're all from -bound up to bound.
  bound = u64(1) << (62 - values.size.bit_width())
  var sums = [0; 8], shifted = [u64(0); 8], done: Size = 0
  while done + row_size <= values.size {
    row = values[done..done + row_size]
    for part in 0..row_size / 8 {
      for k in 0..8 {
        sums[k] = sums[k] +% row[8 * part + k]
        shifted[k] |= u64.wrap(row[8 * part + k]) +% bound
      }
    }

    done += row_size
  }

  if shifted.any(lane => lane >= 2 * bound) { return Int.of(wide_total(values)) }
  Int.of(wide_total(values[done..]) + sums.sum())
}

fn wide_total(values: [Int]) -> i128 {
  var sum = i128(0)
  for value in values { sum += value }
  sum
}

// Each step waits for the one before, so only the length of that path counts.
pub simd fn digest(values: [Int], rounds: Size) -> Int {
  var hash = u64(0)
  for value in values {
    // This is splitmix.mix(sum ^ value), with the value's part of the first shift off the path.
    sum = hash +% splitmix.increment
    hash = (sum ^ (u64.wrap(value) ^ (u64.wrap(value) >> 30))) ^ (sum >> 30)
    hash = hash *% 0xbf58_476d_1ce4_e5b9
    hash = (hash ^ (hash >> 27)) *% 0x94d0_49bb_1331_11eb
    hash ^= hash >> 31
  }

  for _ in 0..rounds { hash = splitmix.mix(hash +% splitmix.increment) }
  Int.wrap(hash)
}
