import random
import ../test/plain

const most = Int.max_value()
const least = Int.min_value()

test "a product may reach either end of the range, but not pass it" {
  expect product(1 << 62, -2) == least
  expect product(1 << 62, 2) is none
  expect product(least, 1) == least
  expect product(least, -1) is none
  expect product(-most, -1) == most
  expect product(1 << 32, 1 << 32) is none
  expect product(least, 0) == 0
}

test "a line overflows at exactly the first value that doesn't fit" {
  expect first_overflow([0, 1], least, most) is none
  expect first_overflow([1, 1], least, most) == most
  expect first_overflow([0, -1], least, most) == least
  expect first_overflow([0, 1000], 0, most) == most / 1000 + 1
  expect first_overflow([most - 255, 1], 0, 255) is none
  expect first_overflow([most - 254, 1], 0, 255) == 255
}

test "a step that overflows counts, even if the final value would fit" {
  expect first_overflow([least, 1 << 62], 0, 3) == 2
  expect first_overflow([least, most, 1], 0, 1) == 1
}

test "a peak between the ends is found, and one that just fits is allowed" {
  // x * (2p - x) is greatest at p. The loose bounds make this about the slowest kind of search.
  peak = each(100, 3_000_000_000)
  expect first_overflow([most - peak * peak, 2 * peak, -1], 0, 2 * peak) is none
  expect first_overflow([most - peak * peak + 1, 2 * peak, -1], 0, 2 * peak) == peak
}

test "high degrees, and zeros for the highest powers, do no harm" {
  expect first_overflow([0, 1, 0, 0, 0], least, most) is none
  expect first_overflow(List.filled(1000, 1), -1, 1) is none
  expect first_overflow(List.filled(1000, 1), -1, 2) == 2
}

fn first_overflow_by_trial(coefficients: [Int], low: Int, high: Int) -> Int? {
  for x in low..=high {
    if plain.evaluate(coefficients, x) is none { return x }
  }

  none
}

test "the search agrees with trying every value" (coefficients: List<Int>, low: i8, length: u8) {
  high = Int(low) + length
  expect first_overflow(coefficients, low, high) == first_overflow_by_trial(coefficients, low, high)
}

// Generated coefficients seldom come near the limit, so these are sized to.
test "the search agrees with trying every value, near the limit" {
  var rng = random.new(1), safe = 0, inside = 0
  for _ in 0..1000 {
    coefficients = List.filled_by(1 + rng.below(6), power => {
      ((rng.below(1 << 62) - (1 << 61)) * 4) >> (6 * power)
    })

    found = first_overflow(coefficients, -64, 63)
    expect found == first_overflow_by_trial(coefficients, -64, 63)
    if found is none { safe += 1 } else if found != -64 { inside += 1 }
  }

  expect safe > 100 and inside > 100
}

test "zeros for the highest powers don't slow the search" {
  peak = 1 << 31
  padded = [most - peak * peak, 2 * peak, -1] + List.filled(100_000, 0)
  expect first_overflow(padded, 0, 2 * peak) is none
}

// The coefficients of top - (peak - x)^degree, which is flatter at its peak the higher the degree.
fn flat_peak(top: Int, peak: Int, degree: Int) -> List<Int> {
  var coefficients: List<Int> = [-1]
  for _ in 0..degree {
    by_peak = coefficients.map(c => c * peak) + [0]
    by_x = [0] + coefficients
    coefficients = List.filled_by(by_peak.size, power => by_peak[power] - by_x[power])
  }

  coefficients[0] += top
  coefficients
}

// What fails here, if the search is slow, is stet's limit on a test's steps.
test "a peak at the limit is checked promptly, whatever its degree and padding" {
  var rng = random.new(1)
  for degree in 1..=8 {
    for padding in [0, rng.below(100), rng.below(100_000)] {
      peak = (1 << (62 / degree)) - rng.below(1 << (62 / degree - 1))
      var coefficients = flat_peak(most, peak, degree) + List.filled(padding, 0)
      expect first_overflow(coefficients, 0, peak) is none
      coefficients[0] += 1
      expect first_overflow(coefficients, 0, peak) == peak
    }
  }
}
