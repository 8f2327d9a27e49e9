const level = Field { name: "level", offset: 0, width: 8 }

// Returns what's wrong with a layout that has just this field.
fn problem_with(field: Field, frame_size: Size = 8) -> Problem? {
  _ = Layout(frame_size, [field]) catch e { return e.problem }
  none
}

test "a field is found by its name" {
  layout = Layout(2, [level, Field { ..level, name: "flow", offset: 8 }])
  expect layout.index_of("flow") == 1
  expect layout.index_of("Flow") is none
}

test "a width has to fit a signed 64-bit integer" {
  expect problem_with(Field { ..level, width: each(1, 63) }) is none
  expect problem_with(Field { ..level, width: 64, is_signed: true }) is none
  expect problem_with(Field { ..level, width: each(-1, 0, 64, Int.max_value()) }) == :bad_width
  expect problem_with(Field { ..level, width: 65, is_signed: true }, 9) == :bad_width
}

test "a field has to be inside the frame" {
  expect problem_with(Field { ..level, offset: 56 }) is none
  expect problem_with(Field { ..level, offset: each(-1, 57, Int.max_value()) }) == :outside_frame
  expect problem_with(level, 0) == :outside_frame
}

test "a calibration needs coefficients and a power of two" {
  expect problem_with(Field { ..level, coefficients: [] }) == :no_coefficients
  expect problem_with(Field { ..level, denominator: 1 << 62 }) is none
  denominator = each(0, -2, 3, 1000, Int.min_value())
  expect problem_with(Field { ..level, denominator }) == :bad_denominator
}

test "every raw value that the width permits has to be safe" {
  cube = Field { ..level, coefficients: [0, 0, 0, 1] }
  expect problem_with(Field { ..cube, width: 21 }) is none
  expect problem_with(Field { ..cube, width: 22 }) == :overflow(1 << 21)

  // The lowest signed value is further from zero than the highest.
  signed = Field { ..cube, width: 22, is_signed: true }
  expect problem_with(signed) is none
  expect problem_with(Field { ..signed, coefficients: [0, 0, 0, -1] }) == :overflow(-(1 << 21))
}

test "a large denominator doesn't excuse a numerator that overflows" {
  field = Field { ..level, coefficients: [0, 1 << 62], denominator: 1 << 62 }
  expect problem_with(field) == :overflow(2)
}

test "the error names the first field that fails" {
  depth = Field { name: "depth", offset: 8, width: 8, coefficients: [0, 1 << 56] }
  error = FieldError { name: "depth", problem: :overflow(128) }
  expect Layout(2, [level, depth, level]) fails FieldError {
    name: "depth",
    problem: :overflow(128),
  }

  expect Layout(2, [level, level, depth]) fails FieldError {
    name: "level",
    problem: :duplicate_name,
  }

  expect "{error}" == "field depth: calibrating the raw value 128 would overflow 64 bits"
}
