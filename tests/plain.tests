// Slow and obvious versions of what the package does, which share no code with it.

pub fn bit(frame: [u8], position: Int) -> Int { Int(frame[position / 8] >> (7 - position % 8)) % 2 }

pub fn read(frame: [u8], offset: Int, width: Int, is_signed: Bool) -> Int {
  // In two's complement, the first bit has a negative weight.
  var raw = if is_signed { -bit(frame, offset) } else { bit(frame, offset) }
  for position in offset + 1..offset + width { raw = 2 * raw + bit(frame, position) }
  raw
}

// Returns the polynomial's value by Horner's rule, or none if a step overflows.
pub fn evaluate(coefficients: [Int], x: Int) -> Int? {
  var value = 0
  for coefficient in reverse coefficients {
    value = try (try value.checked_mul(x)).checked_add(coefficient)
  }

  value
}

pub fn round(numerator: Int, denominator: Int) -> Int {
  magnitude = (2 * i128(numerator).abs() + denominator) / (2 * i128(denominator))
  Int(if numerator < 0 { -magnitude } else { magnitude })
}
