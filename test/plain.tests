// Slow and obvious versions of what the package does, which share no code with it.

import ../core/slot { Order, Sign }

// Returns the byte that has the bit at this position, and the bit's weight in that byte.
pub fn locate(order: Order, position: Int) -> (Int, Int) {
  weights = if order == :big {
    [128, 64, 32, 16, 8, 4, 2, 1]
  } else {
    [1, 2, 4, 8, 16, 32, 64, 128]
  }

  (position / 8, weights[position % 8])
}

pub fn bit(frame: [u8], order: Order, position: Int) -> Int {
  (byte, weight) = locate(order, position)
  Int(frame[byte]) / weight % 2
}

pub fn bits_of(order: Order, offset: Int, width: Int) -> Set<(Int, Int)> {
  Set.of(List.filled_by(width, i => locate(order, offset + i)))
}

pub fn read_number(frame: [u8], order: Order, offset: Int, width: Int, sign: Sign) -> Int {
  var digits = List.filled_by(width, i => bit(frame, order, offset + i))
  if order == :little { digits.reverse() }

  // In two's complement, the most significant bit has a negative weight, and as a sign it has none.
  var number = match sign {
    :unsigned => digits[0]
    :twos_complement => -digits[0]
    :sign_magnitude => 0
  }

  for digit in digits[1..] { number = 2 * number + digit }
  if sign == :sign_magnitude and digits[0] == 1 { -number } else { number }
}

// A raw value is the number, unless that's a zero with a bit set.
pub fn read(frame: [u8], order: Order, offset: Int, width: Int, sign: Sign) -> Int {
  number = read_number(frame, order, offset, width, sign)
  has_set_bit = List.filled_by(width, i => bit(frame, order, offset + i)).has(1)
  if number == 0 and has_set_bit { Int.min_value() } else { number }
}

// Returns the polynomial's value by Horner's rule, or none if a step overflows.
pub fn evaluate(coefficients: [Int], x: Int) -> Int? {
  var value = 0
  for coefficient in reverse coefficients {
    value = try (try value.checked_mul(x)).checked_add(coefficient)
  }

  value
}

pub fn round(numerator: Int, denominator: Int) -> Int {
  magnitude = (2 * i128(numerator).abs() + denominator) / (2 * i128(denominator))
  Int(if numerator < 0 { -magnitude } else { magnitude })
}
