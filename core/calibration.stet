// Converts plain numbers to engineering units.

import ./polynomial { horner, is_safe_at, step_fits }

must not panic

// A polynomial over a power of two, which overflows for no number from `low` to `high`.
pub type Calibration {
  pub readonly coefficients: List<Int>,
  pub readonly low: Int,
  pub readonly high: Int,
  shift: Shift,
}
  claim every number in @low..=@high { is_safe_at(@coefficients, number) }

type Shift = Int where 0 <= it <= 62

pub data Overflow { number: Int }

pub fn Calibration.new(coefficients: [Int], denominator: Int, low: Int, high: Int) -> Calibration
    fails Overflow {
  require denominator.is_power_of_two(), low <= high
  claim succeeds == every number in low..=high { is_safe_at(coefficients, number) }
  claim if succeeds {
    result.coefficients == coefficients
      and result.denominator() == denominator
      and result.low == low
      and result.high == high
  }

  claim if fails Overflow { number } {
    low <= number <= high
      and not is_safe_at(coefficients, number)
      and every lower in low..number { is_safe_at(coefficients, lower) }
  }

  if polynomial.first_overflow(coefficients, low, high) is some(number) { fail Overflow { number } }
  Calibration { coefficients, low, high, shift: denominator.trailing_zeros() }
}

pub fn Calibration.denominator(self) -> Int { 1 << @shift }

// Whether `value` is the whole number that's nearest to the fraction. Of two that are equally near,
// it has to be the one that's further from zero.
pub spec fn is_rounded(value: Int, numerator: Int, denominator: Int) -> Bool {
  twice_error = 2 * (value * denominator - numerator)
  if numerator >= 0 {
    -denominator < twice_error <= denominator
  } else {
    -denominator <= twice_error < denominator
  }
}

pub inline fn Calibration.apply(self, number: Int) -> Int {
  proved require @low <= number <= @high
  claim is_rounded(result, horner(@coefficients, number, 0), @denominator())

  // Most calibrations are straight lines, which are quicker without the loop.
  if @coefficients is [intercept, slope] {
    prove step_fits(@coefficients, number, 0)
    return divide_rounding(slope * number + intercept, @shift)
  }

  var numerator = 0
  for index in reverse 0..@coefficients.size {
    invariant numerator == horner(@coefficients, number, index)

    prove step_fits(@coefficients, number, index)
    numerator = numerator * number + @coefficients[index]
  }

  divide_rounding(numerator, @shift)
}

// Adding a half before the shift could overflow, so this rounds down and then looks at what's left.
inline fn divide_rounding(numerator: Int, shift: Shift) -> Int {
  claim is_rounded(result, numerator, 1 << shift)

  denominator = 1 << shift
  remainder = numerator & (denominator - 1)
  (numerator >> shift) + Int(2 * remainder + Int(numerator >= 0) > denominator)
}
