// Compares the package with the plain version, on random layouts and frames.

import random
import ../beacon { Field, FieldError, Layout, Order }
import ./helpers { problem_with }
import ./plain

// The field is inside the frame, but may overflow.
fn random_field_in_frame(edit rng: random.Rng, name: Str, order: Order, frame_size: Size) -> Field {
  width = 1 + rng.below(min(8 * frame_size, 64))
  Field {
    name,
    offset: rng.below(8 * frame_size - width + 1),
    width,
    is_signed: width == 64 or rng.below(2) == 0,
    is_sign_magnitude: rng.below(3) == 0,
    order,
    coefficients: List.filled_by(2 + rng.below(4), power => {
      (rng.below(1 << 62) - (1 << 61)) >> min(power * width + rng.below(8), 61)
    }),
    denominator: 1 << rng.below(63),
  }
}

test "random layouts unpack as the plain version does" {
  order = each(Order.all)
  var rng = random.new(1), accepted = 0
  for _ in 0..200 {
    size = 1 + rng.below(24)
    fields = List
      .filled_by(8, i => random_field_in_frame(edit rng, "f{i}", order, size))
      .filter(field => problem_with(field, size) is none)

    accepted += fields.size
    layout = Layout(size, fields)
    var record = layout.new_record()
    noise = List.filled_by(size, _ => u8(rng.below(256)))
    for frame in [noise, noise.map(byte => ~byte), List.filled(size, u8(0xff))] {
      layout.unpack(frame, edit record)
      for index, field in fields {
        raw = plain.read(frame, field.order, field.offset, field.width, field.sign())
        number = plain.read_number(frame, field.order, field.offset, field.width, field.sign())
        numerator = plain.evaluate(field.coefficients, number) else panic("{field} overflows")
        expect record.raw[index] == raw
        expect record.numbers[index] == number
        expect record.values[index] == plain.round(numerator, field.denominator)
      }
    }
  }

  expect accepted > 500
}

// Grows a layout one field at a time, and leaves out each field that's refused.
test "random layouts in mixed orders are refused and unpacked as the plain version says" {
  var rng = random.new(1), refused = 0, mixed = 0
  for _ in 0..100 {
    size = 1 + rng.below(40)
    var fields = List<Field>()
    for number in 0..12 {
      field = Field {
        ..random_field_in_frame(edit rng, "f{number}", Order.all[rng.below(2)], size),
        coefficients: [0, 1],
      }

      bits = plain.bits_of(field.order, field.offset, field.width)
      clash = fields.first_where(other => {
        other.order != field.order
          and bits.has_any(plain.bits_of(other.order, other.offset, other.width))
      })

      if clash is some(other) {
        refused += 1
        expect Layout(size, fields + [field]) fails FieldError {
          name: field.name,
          problem: :shares_bits(other.name),
        }
      } else {
        fields.push(field)
      }
    }

    if fields.any(field => field.order != fields[0].order) { mixed += 1 }
    layout = Layout(size, fields)
    frame = List.filled_by(size, _ => u8(rng.below(256)))
    var record = layout.new_record()
    layout.unpack(frame, edit record)
    expect record.raw == fields.map(field => {
      plain.read(frame, field.order, field.offset, field.width, field.sign())
    })
  }

  expect refused > 200 and mixed > 50
}
