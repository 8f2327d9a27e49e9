// Which layouts are accepted, and which problem is reported for the others.

import ../beacon { Field, FieldError, Layout, Order, WrongFrameSize }
import ./helpers { error_from, error_in, level, problem_with, unpacked, with_line }

// ## Width and place

test "a layout with no fields loads and unpacks" {
  size = each(0, 1, 12)
  layout = Layout.parse("frame {size} bytes{each("", "\n", "\n\n# Nothing yet\n")}")
  expect layout.frame_size == size and layout.fields.is_empty()
  expect layout.index_of("frame") is none

  var record = layout.new_record()
  layout.unpack(List.filled(size, u8(0xff)), edit record)
  expect record.raw.is_empty() and record.values.is_empty()
  expect layout.unpack(List.filled(size + 1, u8(0)), edit record) fails WrongFrameSize { .. }
}

test "a width has to fit a signed 64-bit integer" {
  field = Field { ..level, order: each(Order.all) }
  expect problem_with(Field { ..field, width: each(1, 63) }) is none
  expect problem_with(Field { ..field, width: 64, is_signed: true }) is none
  expect problem_with(Field { ..field, width: each(-1, 0, 64, Int.max_value()) }) == :bad_width
  expect problem_with(Field { ..field, width: 65, is_signed: true }, 9) == :bad_width
}

test "a field has to be inside the frame" {
  field = Field { ..level, order: each(Order.all) }
  expect problem_with(Field { ..field, offset: 56 }) is none
  expect problem_with(Field { ..field, offset: each(-1, 57, Int.max_value()) }) == :outside_frame
  expect problem_with(field, 0) == :outside_frame
}

// ## Coefficients and denominator

test "a calibration needs coefficients and a power of two" {
  expect problem_with(Field { ..level, coefficients: [] }) == :too_few_coefficients
  expect problem_with(Field { ..level, denominator: 1 << 62 }) is none
  denominator = each(0, -2, 3, 1000, Int.min_value())
  expect problem_with(Field { ..level, denominator }) == :bad_denominator
}

test "one coefficient is refused, whatever its value and its denominator" (
  coefficient: Int,
  denominator: Int,
) {
  field = Field { ..level, coefficients: [coefficient], denominator }
  expect problem_with(field) == :too_few_coefficients
}

const leak = Field { name: "leak", offset: 0, width: 1 }

test "a flag with one coefficient or none is refused" {
  too_few: List<List<Int>> = [[1], [0], []]
  field = Field { ..leak, coefficients: each(too_few) }
  expect error_from(() => Layout(1, [field]))
    == "field leak: it needs at least two coefficients, the constant term first"
}

test "a constant is written with a zero after it" {
  layout = Layout(1, [Field { ..leak, coefficients: [7, 0] }])
  var record = layout.new_record()
  layout.unpack([each(0x00, 0xff)], edit record)
  expect record.values == [7]
}

test "a scale is refused without its constant term" {
  expect error_in("frame 2 bytes\nbattery_mv 0 12 unsigned 6600 / 4096")
    == "field battery_mv: it needs at least two coefficients, the constant term first"

  layout = Layout.parse("frame 2 bytes\nbattery_mv 0 12 unsigned 0 6600 / 4096")
  var record = layout.new_record()
  layout.unpack([0x80, 0x00], edit record)
  expect record.raw == [2048] and record.values == [3300]
}

test "a fraction alone has too few coefficients" {
  expect error_in(with_line("t 0 16 unsigned 1/4"))
    == "field t: it needs at least two coefficients, the constant term first"
}

test "a list may have any coefficients over a denominator" {
  field = Field { name: "t", offset: 0, width: 16, coefficients: [-40, 1], denominator: 2 }
  expect unpacked(Layout(2, [field]), [0x00, 0x64]).values == [30]
}

// ## Overflow

test "every plain number that the width permits has to be safe" {
  cube = Field { ..level, order: each(Order.all), coefficients: [0, 0, 0, 1] }
  expect problem_with(Field { ..cube, width: 21 }) is none
  expect problem_with(Field { ..cube, width: 22 }) == :overflow(1 << 21)

  // The lowest signed value is further from zero than the highest.
  signed = Field { ..cube, width: 22, is_signed: true }
  expect problem_with(signed) is none
  expect problem_with(Field { ..signed, coefficients: [0, 0, 0, -1] }) == :overflow(-(1 << 21))
}

test "a large denominator doesn't excuse a numerator that overflows" {
  field = Field { ..level, coefficients: [0, 1 << 62], denominator: 1 << 62 }
  expect problem_with(field) == :overflow(2)
}

// ## The error

test "a field that's read is still checked" {
  (line, reason) = each(
    ("a 0 0 signed 0 1", "the width must be from 1 to 63 bits, or to 64 if the field is signed"),
    ("a 1 32 signed 0 1", "some of its bits are outside the frame"),
    ("a 0 8 signed / 4", "it needs at least two coefficients, the constant term first"),
    ("a 0 8 signed 0 1 / 10", "the denominator must be a power of two"),
    ("a 0 32 unsigned 0 0 1", "calibrating the raw value 3037000500 would overflow 64 bits"),
    ("a 0 1 signed 0 1\na 1 1 signed 0 1", "an earlier field has the same name"),
  )

  expect error_in("frame 4 bytes\n{line}") == "field a: {reason}"
}

test "the error names the first field that fails" {
  depth = Field { name: "depth", offset: 8, width: 8, coefficients: [0, 1 << 56] }
  error = FieldError { name: "depth", problem: :overflow(128) }
  expect Layout(2, [level, depth, level]) fails FieldError {
    name: "depth",
    problem: :overflow(128),
  }

  expect Layout(2, [level, level, depth]) fails FieldError {
    name: "level",
    problem: :duplicate_name,
  }

  expect "{error}" == "field depth: calibrating the raw value 128 would overflow 64 bits"
}

test "a field with several problems is reported for just the first" {
  var field = Field { name: "level", offset: -1, width: 0, coefficients: [], denominator: 3 }
  expect Layout(8, [level, field]) fails FieldError { name: "level", problem: :duplicate_name }
  expect problem_with(field) == :bad_width
  field.width = 8
  expect problem_with(field) == :outside_frame
  field.offset = 0
  expect problem_with(field) == :too_few_coefficients
  field.coefficients = [1]
  expect problem_with(field) == :too_few_coefficients
  field.coefficients = [0, 1 << 62]
  expect problem_with(field) == :bad_denominator
  field.denominator = 4
  expect problem_with(field) == :overflow(2)
}

test "a single coefficient is reported after the field's place, and ahead of its denominator" {
  line = "a 0 12 unsigned 5 / 3"
  expect error_in("frame 1 byte\n{line}") == "field a: some of its bits are outside the frame"
  expect error_in("frame 2 bytes\n{line}")
    == "field a: it needs at least two coefficients, the constant term first"
}
