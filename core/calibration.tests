import ../test/plain

test "halves round away from zero" {
  quarters = Calibration([0, 1], 4, -7, 7)
  expect [0, 1, 2, 3, 4, 5, 6, 7].map(number => quarters.apply(number)) == [0, 0, 1, 1, 1, 1, 2, 2]
  expect [-1, -2, -3, -4, -5, -6, -7].map(number => quarters.apply(number))
    == [0, -1, -1, -1, -1, -2, -2]
}

test "the polynomial is rounded once, as a whole" {
  // Each of the three terms is a quarter, which alone would round to nothing.
  expect Calibration([1, 1, 1], 4, 0, 1).apply(1) == 1
  expect Calibration([7, -3, 2], 2, -10, 10).apply(-10) == 119
}

test "rounding doesn't overflow at the ends of the range" {
  expect divide_rounding(Int.max_value(), 0) == Int.max_value()
  expect divide_rounding(Int.min_value(), 0) == Int.min_value()
  expect divide_rounding(Int.max_value(), 1) == 1 << 62
  expect divide_rounding(Int.min_value() + 1, 1) == -(1 << 62)
  expect divide_rounding(Int.max_value(), 62) == 2
  expect divide_rounding(Int.min_value(), 62) == -2
}

test "rounding agrees with the plain version" (numerator: Int, shift: Shift) {
  expect divide_rounding(numerator, shift) == plain.round(numerator, 1 << shift)
}

test "rounding agrees with the plain version around each half" {
  for shift in 1..=62 {
    for halves in [-3, -1, 1, 3] {
      for nudge in -1..=1 {
        numerator = halves * (1 << (shift - 1)) + nudge
        expect divide_rounding(numerator, shift) == plain.round(numerator, 1 << shift)
      }
    }
  }
}

test "a calibration that could overflow can't be made" {
  expect Calibration([0, 1 << 56], 1, 0, 255) fails Overflow { number: 128 }
  expect Calibration([0, 1 << 56], 1, -128, 127).apply(-128) == Int.min_value()
}
