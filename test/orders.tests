// The `big` and `little` orders, and layouts that have both.

import ../beacon { Field, FieldError, Layout }
import ./helpers { error_in, unpacked }

// ## A field's order

test "each field of a list has its own order, which is big unless it's given" {
  layout = Layout(4, [
    Field { name: "a", offset: 0, width: 16, order: :little },
    Field { name: "b", offset: 16, width: 16, is_signed: true },
  ])

  expect layout.fields.map(field => field.order) == [:little, :big]

  var record = layout.new_record(), packed = [u8(0); 4]
  layout.unpack([0x34, 0x12, 0xff, 0xfe], edit record)
  expect record.raw == [4660, -2]

  for index, raw in record.raw { layout.pack(index, raw, edit packed) }
  expect packed == [0x34, 0x12, 0xff, 0xfe]
}

test "the frame's order is that of every field that gives none" {
  layout = Layout.parse("""
    frame 5 bytes little
    sequence    0   10  unsigned  0 1
    battery_mv  10  12  unsigned  0 6600 / 4096
    water_cc    22  12  signed    0 25 / 8
    leak        34  1   unsigned  0 1
    """)

  expect layout.fields.all(field => field.order == :little)

  record = unpacked(layout, [0x29, 0xf4, 0x23, 0xff, 0x07])
  expect record.raw == [41, 2301, -4, 1] and record.values == [41, 3708, -13, 1]

  var zeros = [u8(0); 5], ones = [u8(0xff); 5]
  for index, raw in record.raw { layout.pack(index, raw, edit zeros) }
  layout.pack(1, 0, edit ones)
  expect zeros == [0x29, 0xf4, 0x23, 0xff, 0x07]
  expect ones == [0xff, 0x03, 0xc0, 0xff, 0xff]
}

test "a field may give its own order, which isn't passed on to the next" {
  layout = Layout.parse(
    each(
      "frame 4 bytes little\na 0 16 unsigned 0 1\nb 16 16 signed big 0 1",
      "frame 4 bytes\na 0 16 unsigned little 0 1\nb 16 16 signed 0 1",
    )
  )

  expect layout.fields.map(field => field.order) == [:little, :big]
  expect unpacked(layout, [0x34, 0x12, 0xff, 0xfe]).values == [4660, -2]
}

test "a little field of 64 bits may reach into a ninth byte, but not out of the frame" {
  layout = Layout.parse("frame 9 bytes little\nw 4 64 signed 0 1")
  expect unpacked(layout, [0x1f, 0x32, 0x54, 0x76, 0x98, 0xba, 0xdc, 0xfe, 0x5f]).values
    == [-5124095576030431]
  expect unpacked(layout, [0x0f, 0, 0, 0, 0, 0, 0, 0, 0xf8]).values == [Int.min_value()]
  expect error_in("frame 9 bytes little\nw 8 64 signed 0 1") == "no error"
  expect error_in("frame 9 bytes little\nw 9 64 signed 0 1")
    == "field w: some of its bits are outside the frame"
}

test "a little field's calibration is checked, and its order isn't a coefficient" {
  expect error_in("frame 3 bytes little\ndepth_mm 0 24 unsigned 0 0 0 1 / 1024")
    == "field depth_mm: calibrating the raw value 2097152 would overflow 64 bits"
  expect error_in("frame 1 byte\na 0 8 unsigned little {each("5", "/ 4")}")
    == "field a: it needs at least two coefficients, the constant term first"
}

// ## Shared bits

const hi = Field { name: "hi", offset: 0, width: 4 }
const lo = Field { name: "lo", offset: 0, width: 4, order: :little }

test "fields of the two orders may share a byte" {
  layout = Layout(1, [hi, lo])
  var record = layout.new_record(), frame = [u8(0xa5)]
  layout.unpack(frame, edit record)
  expect record.raw == [10, 5]
  layout.pack(1, 12, edit frame)
  expect frame == [0xac]
}

test "the two orders may share a byte, but not a bit" {
  above = "frame 1 byte\nhi 0 4 unsigned 0 1\n"
  layout = Layout.parse("{above}lo 0 4 unsigned little 0 1")
  var frame = [u8(0xa5)]
  expect unpacked(layout, frame).values == [10, 5]
  layout.pack(1, 12, edit frame)
  expect frame == [0xac]
  expect error_in("{above}lo 4 4 unsigned little 0 1")
    == "field lo: it shares bits with hi, which has the other order"
}

test "fields of the two orders can't share a bit, and the later one is refused" {
  slipped = Field { ..lo, offset: 4 }
  expect Layout(1, [hi, slipped]) fails FieldError { name: "lo", problem: :shares_bits("hi") }
  expect Layout(1, [slipped, hi]) fails FieldError { name: "hi", problem: :shares_bits("lo") }
  expect "{FieldError { name: "lo", problem: :shares_bits("hi") }}"
    == "field lo: it shares bits with hi, which has the other order"
}

test "only fields of the same order may overlap" {
  above = "frame 2 bytes\nstatus 0 16 unsigned little 0 1\nmode 0 4 unsigned little 0 1\n"
  layout = Layout.parse("{above}leak 3 1 unsigned little 0 1")
  expect unpacked(layout, [0x09, 0x80]).values == [32777, 9, 1]
  expect error_in("{above}leak 4 1 unsigned 1")
    == "field leak: it shares bits with status, which has the other order"
  expect error_in("{above}leak 12 8 unsigned 0 1")
    == "field leak: some of its bits are outside the frame"
}

test "of several fields that share bits, the first in the list is named" {
  earlier = [
    Field { name: "apart", offset: 0, width: 8 },
    Field { name: "second_word", offset: 64, width: 8 },
    Field { name: "first_word", offset: 56, width: 8 },
    Field { name: "again", offset: 64, width: 8 },
  ]

  expect Layout(9, earlier + [Field { ..lo, offset: 56, width: 16 }]) fails FieldError {
    name: "lo",
    problem: :shares_bits("second_word"),
  }
}

test "a shared bit is reported after the field's place, and ahead of its coefficients" {
  var field = Field { ..lo, name: "hi", offset: 4, width: 65, coefficients: [1], denominator: 3 }
  expect Layout(1, [hi, field]) fails FieldError { problem: :duplicate_name, .. }
  field.name = "lo"
  expect Layout(1, [hi, field]) fails FieldError { problem: :bad_width, .. }
  field.width = 5
  expect Layout(1, [hi, field]) fails FieldError { problem: :outside_frame, .. }
  field.width = 4
  expect Layout(1, [hi, field]) fails FieldError { problem: :shares_bits("hi"), .. }
  field.offset = 0
  expect Layout(1, [hi, field]) fails FieldError { problem: :too_few_coefficients, .. }
}

test "a shared bit is found at the end of the largest frame" {
  size: Size = 1 << 56
  last = Field { ..hi, offset: 8 * size - 4 }
  expect Layout(size, [last, Field { ..lo, offset: 8 * size - 4 }]).fields.size == 2
  expect Layout(size, [last, Field { ..lo, offset: 8 * size - 5 }]) fails FieldError {
    name: "lo",
    problem: :shares_bits("hi"),
  }
}
