// Unpacks bit-packed telemetry frames into preallocated records, and calibrates their fields.
//
// Each field has its own order, and is unsigned, in two's complement, or a sign and a magnitude.

pub module

part core/rules

import ./core/decoder { Decoder, slot_for }
import ./core/layout_text { Draft, describes_layout, is_to_blame }
import ./core/names { code_of, first_invisible, is_visible, show_invisible }
import ./core/occupancy { Occupancy }
import ./core/slot { Sign, differs_only_in, number_of }

must not panic

// In `:big` order, bit 0 is the most significant bit of a frame's first byte, and a field's most
// significant bit comes first. In `:little` order, both are the least significant.
pub type Order = slot.Order

// The raw value of a sign-magnitude field, of any width, whose sign bit is set and whose magnitude
// is 0. Its plain number is 0, but it's kept apart from 0 so that `pack` can restore the sign bit.
pub const negative_zero: Int = slot.negative_zero

// A field as an operator describes it. `offset` and `width` count bits, in the field's own order.
// With the coefficients `[c0, c1, c2]`, its value is `(c0 + c1 * n + c2 * n * n) / denominator`,
// where `n` is the plain number that its bits stand for.
//
// `is_signed` means two's complement. With `is_sign_magnitude`, the most significant bit is a sign
// and the others are a magnitude, whatever `is_signed` says.
pub data Field {
  name: Text,
  offset: Int,
  width: Int,
  is_signed: Bool = false,
  is_sign_magnitude: Bool = false,
  order: Order = :big,
  coefficients: List<Int> = [0, 1],
  denominator: Int = 1,
}

internal fn Field.sign(self) -> Sign {
  if @is_sign_magnitude {
    :sign_magnitude
  } else if @is_signed {
    :twos_complement
  } else {
    :unsigned
  }
}

// `invisible_character` has the first one in the field's name. `shares_bits` names the first of the
// earlier fields that have the other order and one of this field's bits. `overflow` has the lowest
// plain number that can't be calibrated.
pub type Problem =
  | invisible_character(Char)
  | duplicate_name
  | bad_width
  | outside_frame
  | shares_bits(Text)
  | too_few_coefficients
  | bad_denominator
  | overflow(Int)

pub data FieldError { name: Text, problem: Problem }

FieldError is Shown {
  fn text(self) -> Text {
    claim is_visible(result)

    reason = match @problem {
      :invisible_character(char) => "its name has the invisible character {code_of(char)}"
      :duplicate_name => "an earlier field has the same name"
      :bad_width => "the width must be from 1 to 63 bits, or to 64 if the field is signed"
      :outside_frame => "some of its bits are outside the frame"
      :shares_bits(other) => "it shares bits with {other}, which has the other order"
      :too_few_coefficients => "it needs at least two coefficients, the constant term first"
      :bad_denominator => "the denominator must be a power of two"
      :overflow(number) => "calibrating the raw value {number} would overflow 64 bits"
    }

    show_invisible("field {@name}: {reason}")
  }
}

// A line of a layout's text that can't be read. If the fault is in a field's columns, `name` is
// that field's.
pub data SyntaxError { line_number: Int, name: Text?, reason: Text }

SyntaxError is Shown {
  fn text(self) -> Text {
    claim is_visible(result)

    field = if @name is some(name) { "field {name}: " } else { "" }
    show_invisible("line {@line_number}: {field}{@reason}")
  }
}

// Fields that have been checked, for frames of `frame_size` bytes.
pub type Layout {
  pub readonly frame_size: Size,
  pub readonly fields: List<Field>,
  decoders: List<Decoder>,
} where decoders.size == fields.size
  claim every index, field in @fields { @decoders[index].is_for(field, @frame_size) }
  claim every index in 0..@fields.size { not repeats_name(@fields, index) }
  claim every field in @fields { field.coefficients.size >= 2 and is_visible(field.name) }
  claim every index in 0..@fields.size { not clashes_with_earlier(@fields, index) }

// One frame's fields, each at its index in the layout's `fields`. `raw` has their raw counts, for
// `pack`. `numbers` has the plain numbers that their bits stand for, for arithmetic, and differs
// from `raw` only in having 0 for a `negative_zero`. `values` has their calibrated values.
pub type Record {
  pub readonly raw: List<Int>,
  pub readonly numbers: List<Int>,
  pub readonly values: List<Int>,
} where raw.size == numbers.size and raw.size == values.size

// The sizes are in bytes.
pub data WrongFrameSize { expected: Size, actual: Size }

WrongFrameSize is Shown {
  fn text(self) -> Text {
    claim is_visible(result)

    "the frame has {@actual.with_noun("byte")}, but should have {@expected}"
  }
}

pub data RawOutOfRange { name: Text, raw: Int }

RawOutOfRange is Shown {
  fn text(self) -> Text {
    claim is_visible(result)

    show_invisible("field {@name}: it can't hold the raw value {@raw}")
  }
}

// Checks the fields one by one, and fails at the first that can't be used safely.
pub fn Layout.new(frame_size: Size, fields: [Field]) -> Layout fails FieldError {
  claim terminates
  claim succeeds == every index in 0..fields.size { is_acceptable(fields, index, frame_size) }
  claim if succeeds { result.frame_size == frame_size and result.fields == fields }
  claim if fails FieldError { name, problem } { is_first_fault(fields, frame_size, name, problem) }

  var decoders = List<Decoder>(), names = Set<Text>(), occupancy = Occupancy()
  for index, field in fields {
    invariant decoders.size == index and occupancy.slots.size == index
    invariant every done in 0..index { occupancy.slots[done] == decoders[done].slot }
    invariant every done in 0..index {
      is_acceptable(fields, done, frame_size) and decoders[done].is_for(fields[done], frame_size)
    }

    invariant every name: Text {
      names.has(name) == any done in 0..index { fields[done].name == name }
    }

    {
      if first_invisible(field.name) is some(char) { fail Problem.invisible_character(char) }
      if names.has(field.name) { fail Problem.duplicate_name }
      names.add(field.name)

      place = slot_for(field, frame_size)
      if occupancy.first_clash(place) is some(earlier) {
        fail Problem.shares_bits(fields[earlier].name)
      }

      occupancy.add(place)
      decoders.push(Decoder(field, place))
    } catch problem {
      fail FieldError { name: field.name, problem }
    }
  }

  Layout { frame_size, fields, decoders }
}

// Reads a layout from text such as this, and checks it as `new` does.
//
//     frame 3 bytes
//     # name      offset  width  sign      c0 c1 … / denominator
//     battery_mv  0       12     unsigned  0 6600 / 4096
//     water_cc    12      12     signed    0 25 / 8
//
// The first line may end with `big` or `little`, which is the order of every field that doesn't
// give its own after its sign.
pub fn Layout.parse(text: Str) -> Layout fails SyntaxError | FieldError {
  spec lines = text.trim_prefix("\u{feff}").lines()
  claim terminates
  claim if succeeds { describes_layout(lines, result.frame_size, result.fields) }

  // A line that can't be read is reported ahead of any unsafe field.
  claim (fails SyntaxError { .. })
    == every draft: Draft { not describes_layout(lines, draft.frame_size, draft.fields) }

  claim if fails SyntaxError { line_number, name, .. } { is_to_blame(lines, line_number, name) }

  // Any other text is accepted or rejected just as `new` would its fields.
  claim every draft: Draft {
    if describes_layout(lines, draft.frame_size, draft.fields) {
      succeeds == every index in 0..draft.fields.size {
        is_acceptable(draft.fields, index, draft.frame_size)
      }
    }
  }

  claim if fails FieldError { name, problem } {
    any draft: Draft {
      describes_layout(lines, draft.frame_size, draft.fields)
        and is_first_fault(draft.fields, draft.frame_size, name, problem)
    }
  }

  draft = layout_text.parse(text)
  Layout(draft.frame_size, draft.fields)
}

// Returns a field's position in `fields`. Look it up once, before the receiving loop.
pub fn Layout.index_of(self, name: Str) -> Int? {
  claim if result is some(found) { 0 <= found < @fields.size }
  claim every index, field in @fields { (result == index) == (field.name == name) }

  @fields.find_where(field => field.name == name)
}

// Allocates a record for `unpack` to fill, as often as you like. It starts out as zeros.
pub fn Layout.new_record(self) -> Record {
  claim result.raw.size == @fields.size
  claim every index in 0..@fields.size {
    result.raw[index] == 0 and result.numbers[index] == 0 and result.values[index] == 0
  }

  zeros = List.filled(@fields.size, 0)
  Record { raw: zeros, numbers: zeros, values: zeros }
}

// Fills a record from this layout's `new_record` with the frame's raw counts, plain numbers and
// calibrated values.
pub fn Layout.unpack(self, frame: [u8], edit record: Record) fails WrongFrameSize {
  require record.raw.size == @fields.size
  claim never allocates
  claim never frees
  claim never panics
  claim terminates
  claim succeeds == (frame.size == @frame_size)
  claim record.raw.size == @fields.size
  claim if fails { identical(record, old record) }
  claim if fails WrongFrameSize { expected, actual } {
    expected == @frame_size and actual == frame.size
  }

  claim if succeeds {
    every index, field in @fields {
      field.has_raw(frame, record.raw[index])
        and record.numbers[index] == number_of(record.raw[index], field.sign())
        and field.has_value(record.raw[index], record.values[index])
    }
  }

  @check_size(frame)
  for index, decoder in @decoders {
    reading = decoder.slot.read(frame)
    record.raw[index] = reading.raw
    record.numbers[index] = reading.number
    record.values[index] = decoder.calibration.apply(reading.number)
  }
}

// Writes a raw count into the bits of the field at `index`, and leaves the frame's other bits
// alone.
pub fn Layout.pack(self, index: Int, raw: Int, edit frame: [u8])
    fails WrongFrameSize | RawOutOfRange {
  require 0 <= index < @fields.size
  spec field = @fields[index]
  claim succeeds == (frame.size == @frame_size and field.permits(raw))
  claim if fails { frame == old frame }
  claim (fails WrongFrameSize { .. }) == (frame.size != @frame_size)
  claim if fails WrongFrameSize { expected, actual } {
    expected == @frame_size and actual == frame.size
  }

  claim if fails RawOutOfRange { name, raw: refused } { name == field.name and refused == raw }
  claim if succeeds {
    field.has_raw(frame, raw)
      and differs_only_in(old frame, frame, field.order, field.offset, field.width)
  }

  @check_size(frame)
  slot = @decoders[index].slot
  if not slot.can_hold(raw) { fail RawOutOfRange { name: @fields[index].name, raw } }

  slot.write(raw, edit frame)
}

// A frame that's too long is refused too, since it's likely to have been sent with another layout.
inline fn Layout.check_size(self, frame: [u8]) fails WrongFrameSize {
  if frame.size != @frame_size {
    fail WrongFrameSize { expected: @frame_size, actual: frame.size }
  }
}
