// Rules about several calls. This file is only here for its proofs, and callers can't import it.
//
// Each `pub` function is a rule. What they share is at the end.

import ./core/calibration { is_rounded }
import ./core/occupancy { in_other_order }
import ./core/polynomial { horner }
import ./core/slot { Width, bit_at, has_bits, number_of, pattern_of, place_of }
import ./beacon { Field, FieldError, Layout, Order, Record, negative_zero }

// ## Bad input

// A call's own claims excuse whatever it `require`s. These two make each call with anything that an
// operator or a radio could supply, so that a new `require` can't turn bad input into a panic.
pub fn load_anything(text: Str, frame_size: Size, fields: [Field]) {
  claim never panics

  _ = Layout.parse(text) catch _ {}
  _ = Layout(frame_size, fields) catch _ {}
}

pub fn use_with_anything(layout: Layout, name: Str, raw: Int, edit frame: [u8]) {
  claim never panics

  var record = layout.new_record()
  layout.unpack(frame, edit record) catch _ {}
  if layout.index_of(name) is some(index) {
    layout.pack(index, raw, edit frame) catch _ {}
  }
}

// ## Unpacking

// A field's raw value, plain number and calibrated value depend on no bits but its own.
pub fn unpack_two(layout: Layout, index: Int, a: [u8], b: [u8]) -> Bool {
  require 0 <= index < layout.fields.size, a.size == layout.frame_size, b.size == layout.frame_size
  spec field = layout.fields[index]
  proved require every position in field.offset..field.offset + field.width {
    bit_at(a, field.order, position) == bit_at(b, field.order, position)
  }

  claim succeeds and result

  var first = layout.new_record(), second = layout.new_record()
  layout.unpack(a, edit first)
  layout.unpack(b, edit second)
  proof same_bits_same_raw(field, a, first.raw[index], b, second.raw[index])
  reads_the_same(first, second, index)
}

// Nothing of an earlier frame shows up in a later one's readings.
pub fn unpack_into_used(layout: Layout, index: Int, frame: [u8], edit used: Record) -> Bool {
  require 0 <= index < layout.fields.size, frame.size == layout.frame_size
  require used.raw.size == layout.fields.size
  spec field = layout.fields[index]
  claim succeeds and result

  var fresh = layout.new_record()
  layout.unpack(frame, edit fresh)
  layout.unpack(frame, edit used)
  proof same_bits_same_raw(field, frame, fresh.raw[index], frame, used.raw[index])
  reads_the_same(fresh, used, index)
}

// Whatever the frame, what a program does its arithmetic on is no further from zero than the
// field's bits can count, and getting it doesn't touch the heap.
pub fn unpack_number(layout: Layout, index: Int, frame: [u8], edit record: Record) -> Int {
  require 0 <= index < layout.fields.size, record.raw.size == layout.fields.size
  spec field = layout.fields[index]
  claim never allocates
  claim never frees
  claim if succeeds { result.abs() < 1 << field.width }

  layout.unpack(frame, edit record)
  record.numbers[index]
}

// ## Calibrating

// `unpack` is proved to meet `has_value`, which uses Horner's rule as the code does. This checks it
// against the polynomial as an operator reads it: no whole number is nearer than the reading.
pub proof fn value_is_nearest(field: Field, raw: Int, value: Int, other: Int) {
  require field.has_value(raw, value)

  spec number = number_of(raw, field.sign())
  spec exact = sum_of_terms(field.coefficients, number, 0)
  claim (value * field.denominator - exact).abs() <= (other * field.denominator - exact).abs()

  horner_is_sum_of_terms(field.coefficients, number, 0)
}

// Rounding has no bias: a reading below zero is the mirror image of one above it.
pub proof fn rounding_is_symmetric(numerator: Int, denominator: Int, above: Int, below: Int) {
  require denominator > 0
  require is_rounded(above, numerator, denominator), is_rounded(below, -numerator, denominator)
  claim below == -above
}

// ## Packing

// Packing an unpacked raw value is never refused, and gives the original bits, whatever `target`
// held before. Its other bits stay as they were.
pub fn unpack_then_pack(layout: Layout, index: Int, original: [u8], edit target: [u8]) {
  require 0 <= index < layout.fields.size
  require original.size == layout.frame_size, target.size == layout.frame_size
  spec field = layout.fields[index]
  claim never panics
  claim succeeds
  claim every position in 0..8 * layout.frame_size {
    bit_at(target, field.order, position)
      == if field.offset <= position < field.offset + field.width {
        bit_at(original, field.order, position)
      } else {
        bit_at(old target, field.order, position)
      }
  }

  var record = layout.new_record()
  layout.unpack(original, edit record)
  layout.pack(index, record.raw[index], edit target)
}

// What a simulator packs is what a station unpacks.
pub fn pack_then_unpack(layout: Layout, index: Int, raw: Int, edit frame: [u8]) -> Int {
  require 0 <= index < layout.fields.size, frame.size == layout.frame_size
  spec field = layout.fields[index]
  claim succeeds == field.permits(raw)
  claim if succeeds { result == raw }

  var record = layout.new_record()
  layout.pack(index, raw, edit frame)
  layout.unpack(frame, edit record)
  proof same_bits_same_raw(field, frame, record.raw[index], frame, raw)
  record.raw[index]
}

// ## Orders

// Fields that all have the same order are never refused for sharing bits, however they overlap.
pub fn load_in_one_order(frame_size: Size, fields: [Field], order: Order) {
  require fields.all(field => field.order == order)
  claim if fails FieldError { problem, .. } { problem is not :shares_bits(_) }

  _ = Layout(frame_size, fields)
}

// What `Layout.new` takes for a shared bit really is one bit of the frame.
pub proof fn orders_count_the_same_bits(frame: [u8], position: Int) {
  require position >= 0
  claim bit_at(frame, :big, position) == bit_at(frame, :little, in_other_order(position))
  claim bit_at(frame, :little, position) == bit_at(frame, :big, in_other_order(position))
  claim in_other_order(in_other_order(position)) == position
}

// Packing a field never changes the reading of one that has the other order, whichever comes first.
pub fn pack_beside(layout: Layout, index: Int, other: Int, raw: Int, edit frame: [u8]) -> Bool {
  require 0 <= index < layout.fields.size, 0 <= other < layout.fields.size
  require layout.fields[index].order != layout.fields[other].order
  spec packed = layout.fields[index]
  spec field = layout.fields[other]
  claim if succeeds { result }

  var before = layout.new_record(), after = layout.new_record()
  layout.unpack(frame, edit before)
  layout.pack(index, raw, edit frame)
  layout.unpack(frame, edit after)
  prove every position in field.offset..field.offset + field.width {
    bit_at(frame, field.order, position) == bit_at(old frame, field.order, position)
  } by {
    orders_count_the_same_bits(frame, position)

    // The packed field doesn't have this bit, so packing leaves it alone.
    prove not (packed.offset <= in_other_order(position) < packed.offset + packed.width)
  }

  proof same_bits_same_raw(field, old frame, before.raw[other], frame, after.raw[other])
  reads_the_same(before, after, other)
}

// ## Signs

// The rule for a sign-magnitude field as an operator reads it, with no raw value in between.
// `magnitude` is the number that the bits after the most significant one make.
pub fn unpack_sign_magnitude(layout: Layout, index: Int, frame: [u8], magnitude: Int) -> Record {
  require 0 <= index < layout.fields.size, frame.size == layout.frame_size
  require layout.fields[index].is_sign_magnitude
  spec field = layout.fields[index]
  spec sign_at = if field.order == :big { field.offset } else { field.offset + field.width - 1 }
  spec magnitude_at = if field.order == :big { field.offset + 1 } else { field.offset }
  proved require 0 <= magnitude < 1 << (field.width - 1)
  proved require has_bits(frame, field.order, magnitude_at, field.width - 1, magnitude)
  spec is_negative = bit_at(frame, field.order, sign_at) == 1
  spec number = if is_negative { -magnitude } else { magnitude }
  claim succeeds and result.raw.size == layout.fields.size and result.numbers[index] == number
  claim succeeds
    and is_rounded(
      result.values[index],
      sum_of_terms(field.coefficients, number, 0),
      field.denominator,
    )

  var record = layout.new_record()
  layout.unpack(frame, edit record)
  spec raw = if is_negative and magnitude == 0 { negative_zero } else { number }
  spec sent = pattern_of(raw, field.width, :sign_magnitude)
  proof pattern_has_sign_and_magnitude(sent, field.width, is_negative, magnitude)

  proof same_bits_same_raw(field, frame, record.raw[index], frame, raw)
  proof horner_is_sum_of_terms(field.coefficients, number, 0)
  record
}

// A field that isn't sign-magnitude has no negative zero. Its raw value is its bits, unsigned or in
// two's complement, and is also the plain number that's calibrated.
pub proof fn other_fields_are_plain(field: Field, frame: [u8], raw: Int, value: Int) {
  require not field.is_sign_magnitude, 1 <= field.width <= 64

  spec lowest = if field.is_signed { -(1 << (field.width - 1)) } else { 0 }
  claim field.permits(raw) == (lowest <= raw < lowest + (1 << field.width))
  claim field.has_raw(frame, raw)
    == (field.permits(raw) and has_bits(frame, field.order, field.offset, field.width, raw))
  claim number_of(raw, field.sign()) == raw
  claim field.has_value(raw, value)
    == is_rounded(value, horner(field.coefficients, raw, 0), field.denominator)
}

// ## Terms that the rules are stated in

fn reads_the_same(a: Record, b: Record, index: Int) -> Bool {
  require 0 <= index < a.raw.size, index < b.raw.size

  a.raw[index] == b.raw[index]
    and a.numbers[index] == b.numbers[index]
    and a.values[index] == b.values[index]
}

// Adds up c0 + c1 * x + c2 * x * x + …, beginning with the term at `first`.
spec fn sum_of_terms(coefficients: [Int], x: Int, first: Int) -> Int {
  decreases coefficients.size - first

  if not (0 <= first < coefficients.size) { return 0 }
  coefficients[first] * power(x, first) + sum_of_terms(coefficients, x, first + 1)
}

spec fn power(x: Int, exponent: Int) -> Int {
  if exponent <= 0 { 1 } else { x * power(x, exponent - 1) }
}

// ## Lemmas, which only help to prove the rules

proof fn same_bits_same_raw(field: Field, a: [u8], raw_a: Int, b: [u8], raw_b: Int) {
  require field.sign() != :unsigned or field.width < 64
  require field.has_raw(a, raw_a), field.has_raw(b, raw_b)
  require every position in field.offset..field.offset + field.width {
    bit_at(a, field.order, position) == bit_at(b, field.order, position)
  }

  claim raw_a == raw_b

  spec sent_a = pattern_of(raw_a, field.width, field.sign())
  spec sent_b = pattern_of(raw_b, field.width, field.sign())
  prove every k in 0..field.width {
    has_bit(u64.wrap(sent_a), k) == has_bit(u64.wrap(sent_b), k)
  } by {
    spec position = field.offset + place_of(field.order, field.width, k)
    prove bit_at(a, field.order, position) == Int(has_bit(u64.wrap(sent_a), k))
  }

  slot.bits_decide_raw(raw_a, raw_b, field.width, field.sign())
}

proof fn pattern_has_sign_and_magnitude(
  pattern: Int,
  width: Width,
  is_negative: Bool,
  magnitude: Int,
) {
  require 0 <= magnitude < 1 << (width - 1)
  require pattern == if is_negative { magnitude - (1 << (width - 1)) } else { magnitude }
  claim has_bit(u64.wrap(pattern), width - 1) == is_negative
  claim every k in 0..64 {
    if k < width - 1 {
      has_bit(u64.wrap(pattern), k) == has_bit(u64.wrap(magnitude), k)
    }
  }
}

proof fn horner_is_sum_of_terms(coefficients: [Int], x: Int, first: Int) {
  require first >= 0
  decreases coefficients.size - first
  claim horner(coefficients, x, first) * power(x, first) == sum_of_terms(coefficients, x, first)

  if first < coefficients.size { horner_is_sum_of_terms(coefficients, x, first + 1) }
}
