// Fields that are sent as a sign and a magnitude.

import ../beacon { Field, FieldError, Layout, Order, RawOutOfRange, WrongFrameSize, negative_zero }
import ./helpers { buoy, error_in, first_value, level, problem_with, unpacked }

const air = Field { name: "air_dc", offset: 0, width: 8, is_sign_magnitude: true }

// ## Loading

test "a field of a list may be a sign and a magnitude, whatever is_signed says" {
  layout = Layout(4, [
    Field { name: "humidity", offset: 0, width: 16 },
    Field { ..air, offset: 16, width: 16, is_signed: each(false, true) },
  ])

  expect layout.fields.map(field => field.is_sign_magnitude) == [false, true]

  var record = layout.new_record()
  layout.unpack([0x02, 0x8c, 0x80, 0x65], edit record)
  expect record.raw == [652, -101] and record.values == [652, -101]
  layout.unpack([0x02, 0x8c, 0x01, 0x5f], edit record)
  expect record.raw == [652, 351] and record.values == [652, 351]
}

test "a sign-magnitude field is read from a text as from a list" {
  layout =
    Layout.parse("frame 4 bytes\nhumidity 0 16 unsigned 0 1\nair_dc 16 16 sign-magnitude 0 1")
  expect layout.fields == [
    Field { name: "humidity", offset: 0, width: 16 },
    Field { name: "air_dc", offset: 16, width: 16, is_sign_magnitude: true },
  ]

  expect unpacked(layout, [0x02, 0x8c, 0x80, 0x65]).values == [652, -101]
  expect unpacked(layout, [0x02, 0x8c, 0x01, 0x5f]).values == [652, 351]
}

test "a sign and a magnitude may be as wide as a signed field" {
  field = Field { ..air, order: each(Order.all) }
  expect problem_with(Field { ..field, width: each(1, 2, 63, 64) }) is none
  expect problem_with(Field { ..field, width: each(-1, 0, 65) }, 9) == :bad_width
}

test "a sign-magnitude field is refused for its width or a shared bit, like any other" {
  expect Layout.parse("frame 9 bytes\nw 0 65 sign-magnitude 0 1") fails FieldError {
    name: "w",
    problem: :bad_width,
  }

  expect error_in("frame 1 byte\nhi 0 4 unsigned 0 1\nlo 4 4 sign-magnitude little 0 1")
    == "field lo: it shares bits with hi, which has the other order"
}

test "a sign and a magnitude of 8 bits are checked for overflow from -127 to 127" {
  expect problem_with(Field { ..air, coefficients: [Int.min_value() + 127, 1] }) is none
  expect problem_with(Field { ..air, coefficients: [Int.max_value() - 127, 1] }) is none
  expect problem_with(Field { ..air, coefficients: [Int.min_value() + 126, 1] }) == :overflow(-127)
  expect problem_with(Field { ..air, coefficients: [Int.max_value() - 126, 1] }) == :overflow(127)
}

test "a sign-magnitude field of 64 bits overflows only for a number that it can stand for" {
  above = "frame 8 bytes\nw 0 64"
  expect first_value("{above} sign-magnitude 0 -1", [0xff; 8]) == 9223372036854775807
  expect first_value("{above} sign-magnitude -1 1", [0xff; 8]) == Int.min_value()

  (ending, number) = each(
    ("signed 0 -1", Int.min_value()),
    ("sign-magnitude -2 1", -Int.max_value()),
    ("sign-magnitude 1 1", Int.max_value()),
  )

  expect error_in("{above} {ending}")
    == "field w: calibrating the raw value {number} would overflow 64 bits"
}

// ## Unpacking and packing

test "a sign-magnitude field's value is rounded as usual" {
  (byte, value) = each((0x01, 13), (0x81, -13), (0x7f, 1588), (0xff, -1588))
  expect first_value("frame 1 byte\nt 0 8 sign-magnitude 0 25 / 2", [u8(byte)]) == value
}

test "a little field's sign bit comes last, and the sign is applied before the polynomial" {
  text = "frame 2 bytes little\nt 2 12 sign-magnitude 100 3 1"
  expect first_value(text, [0x17, 0xe0]) == 110
  expect first_value(text, [0x17, 0xc0]) == 140
  expect first_value("frame 2 bytes\nt 0 16 sign-magnitude little 0 1", [0x65, 0x80]) == -101
}

test "every byte that's a sign and a magnitude is packed as it came" {
  layout = Layout(1, [Field { ..air, order: each(Order.all) }])
  var record = layout.new_record()
  for byte in 0..256 {
    var packed = [~u8(byte)]
    layout.unpack([u8(byte)], edit record)
    layout.pack(0, record.raw[0], edit packed)
    expect record.values == [if byte < 128 { byte } else { 128 - byte }]
    expect packed == [u8(byte)]
  }
}

test "packing refuses a magnitude that doesn't fit" {
  (width, raw) = each((8, 128), (8, -128), (8, Int.min_value() + 1), (1, 1), (1, -1))
  layout = Layout(1, [Field { ..air, width }])
  var frame = [u8(0x55)]
  expect layout.pack(0, raw, edit frame) fails RawOutOfRange { name: "air_dc", raw }
  expect frame == [0x55]
}

// ## Negative zero

test "a negative zero is calibrated as 0, and packed as it came" {
  width = each(1, 2, 8, 63, 64)
  layout = Layout(8, [Field { ..air, width, coefficients: [-1, 1] }])
  frame: [u8; 8] = [0x80, 0, 0, 0, 0, 0, 0, 0]
  var record = layout.new_record(), packed = [u8(0); 8]
  layout.unpack(frame, edit record)
  expect record.raw == [negative_zero] and record.values == [-1]

  layout.pack(0, record.raw[0], edit packed)
  expect packed == frame
  layout.pack(0, 0, edit packed)
  expect packed == [0; 8]
}

test "a negative zero counts as 0 in arithmetic, and still packs as it came" {
  layout = Layout.parse("frame 2 bytes\nt 0 16 sign-magnitude 7 2")
  var record = layout.new_record(), packed = [u8(0); 2]
  layout.unpack([0x80, 0x00], edit record)
  expect record.numbers[0] + 5 == 5 and record.numbers[0].abs() == 0
  expect record.values == [7] and record.raw == [-9223372036854775808]
  layout.pack(0, record.raw[0], edit packed)
  expect packed == [0x80, 0x00]

  layout.unpack([0x80, 0x65], edit record)
  expect record.numbers == [-101] and record.values == [-195]
  expect layout.unpack([0x80], edit record) fails WrongFrameSize { .. }
  expect record.numbers == [-101]
}

test "a sign with no magnitude is one zero or the other, and so is safe with any scale" {
  layout = Layout.parse("frame 1 byte little\ns 7 1 sign-magnitude 3 9223372036854775807 / 2")
  (byte, raw) = each((0x80, -9223372036854775808), (0x7f, 0))
  record = unpacked(layout, [u8(byte)])
  expect record.raw == [raw] and record.numbers == [0] and record.values == [2]

  var frame = [u8(0xff)]
  layout.pack(0, 0, edit frame)
  expect frame == [0x7f]
  expect layout.pack(0, 1, edit frame) fails RawOutOfRange { name: "s", raw: 1 }
}

test "in two's complement, the lowest number is never taken for a negative zero" {
  layout = Layout(8, [Field { ..level, width: 64, is_signed: true }])
  var record = layout.new_record(), frame = [u8(0); 4]
  layout.unpack([0x80, 0, 0, 0, 0, 0, 0, 0], edit record)
  expect record.values == [Int.min_value()]
  expect buoy().pack(each(0, 1), negative_zero, edit frame) fails RawOutOfRange { .. }
}

test "the same 64 bits are the lowest number in two's complement, and 0 as a sign and a magnitude" {
  (sign, number) = each(("signed", Int.min_value()), ("sign-magnitude", 0))
  layout = Layout.parse("frame 8 bytes\nw 0 64 {sign} 0 1")
  var record = layout.new_record()
  expect record.numbers == [0]
  layout.unpack([0x80, 0, 0, 0, 0, 0, 0, 0], edit record)
  expect record.numbers == [number]
}
