// Finds where a polynomial overflows. Its coefficients are listed from the constant term up.
//
// It's evaluated by Horner's rule, as in `(c2 * x + c1) * x + c0`, and it overflows at an x if any
// of those products or sums is outside the range of a signed 64-bit integer.

import u128

must not panic

// The exact value that Horner's rule has reached once it has added the coefficient at `index`. At
// index 0, that's the value of the whole polynomial.
pub spec fn horner(coefficients: [Int], x: Int, index: Int) -> Int {
  decreases coefficients.size - index

  if not (0 <= index < coefficients.size) { return 0 }
  horner(coefficients, x, index + 1) * x + coefficients[index]
}

pub spec fn fits_64_bits(n: Int) -> Bool { -(1 << 63) <= n < 1 << 63 }

pub spec fn step_fits(coefficients: [Int], x: Int, index: Int) -> Bool {
  fits_64_bits(horner(coefficients, x, index + 1) * x)
    and fits_64_bits(horner(coefficients, x, index))
}

pub spec fn is_safe_at(coefficients: [Int], x: Int) -> Bool {
  every index in 0..coefficients.size { step_fits(coefficients, x, index) }
}

// Returns the lowest x from `low` to `high` at which the polynomial overflows.
//
// Trying the two ends would miss a peak between them, and trying every x could take centuries.
// Bounds over the whole range are quick, but may be too loose. So this clears a stretch at a time,
// and halves a stretch that it can't clear, down to a single x, where the bounds are exact.
pub fn first_overflow(coefficients: [Int], low: Int, high: Int) -> Int? {
  require low <= high
  claim if result is some(x) { low <= x <= high and not is_safe_at(coefficients, x) }
  claim every x in low..=high {
    is_safe_at(coefficients, x) or (result is some(first) and first <= x)
  }

  // Zeros for the highest powers can't overflow, and would slow every stretch.
  terms = coefficients[..(coefficients.find_last_where(c => c != 0) else -1) + 1]
  prove every x in low..=high { is_safe_at(terms, x) == is_safe_at(coefficients, x) } by {
    padding_changes_nothing(coefficients, terms.size, x)
  }

  var start = low, end = high
  loop {
    // The stretch from `start` to `end` is the one to clear next, and all below it is safe.
    invariant low <= start <= end <= high
    invariant every x in low..start { is_safe_at(coefficients, x) }
    decreases (high - start, end - start)

    length = i128(end) - start + 1
    if is_surely_safe(terms, Interval { low: start, high: end }) {
      if end == high { return none }
      start = end + 1
      end = Int(min(i128(end) + 2 * length, i128(high)))
    } else {
      if start == end { return start }
      end = Int(i128(start) + length / 2 - 1)
    }
  }
}

proof fn padding_changes_nothing(coefficients: [Int], count: Int, x: Int) {
  require 0 <= count <= coefficients.size
  require every index in count..coefficients.size { coefficients[index] == 0 }
  claim is_safe_at(coefficients[..count], x) == is_safe_at(coefficients, x)

  prove every index in 0..=coefficients.size {
    horner(coefficients[..count], x, index) == horner(coefficients, x, index)
  }
}

data Interval { low: Int, high: Int }

// Runs Horner's rule on a lower and an upper bound.
fn is_surely_safe(coefficients: [Int], xs: Interval) -> Bool {
  claim if result {
    every x in xs.low..=xs.high { is_safe_at(coefficients, x) }
  }

  claim if xs.low == xs.high { result == is_safe_at(coefficients, xs.low) }

  var bounds = Interval { low: 0, high: 0 }
  for index in reverse 0..coefficients.size {
    invariant every x in xs.low..=xs.high {
      bounds.low <= horner(coefficients, x, index) <= bounds.high
    }

    invariant every x in xs.low..=xs.high {
      every done in index..coefficients.size { step_fits(coefficients, x, done) }
    }

    invariant if xs.low == xs.high { bounds.low == bounds.high }

    bounds = bounds.multiply_add(xs, coefficients[index]) else return false
  }

  true
}

// Returns bounds on `n * x + addend` for every n in this interval and every x in `xs`, or none if
// the product or the sum can overflow.
fn Interval.multiply_add(self, xs: Interval, addend: Int) -> Interval? {
  claim if result is some(bounds) {
    every n in @low..=@high {
      every x in xs.low..=xs.high {
        fits_64_bits(n * x) and bounds.low <= n * x + addend <= bounds.high
      }
    }
  }

  // A product is at its least and its greatest where both factors are at an end.
  a = try product(@low, xs.low)
  b = try product(@low, xs.high)
  c = try product(@high, xs.low)
  d = try product(@high, xs.high)
  Interval {
    low: try min(min(a, b), min(c, d)).checked_add(addend),
    high: try max(max(a, b), max(c, d)).checked_add(addend),
  }
}

// Multiplies in 128 bits, and returns the product if it fits in 64.
fn product(a: Int, b: Int) -> Int? {
  claim if result is some(n) { n == a * b } else { not fits_64_bits(a * b) }

  wide = u128.mul_wide(magnitude(a), magnitude(b))
  if wide.high != 0 { return none }
  Int.of(if (a < 0) == (b < 0) { i128(wide.low) } else { -i128(wide.low) })
}

fn magnitude(n: Int) -> u64 { u64(i128(n).abs()) }
