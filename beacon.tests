import random
import sim
import tasks
import ./test/helpers { buoy, error_from, level, problem_with }
import ./test/plain

test "a field is found by its name" {
  layout = Layout(2, [level, Field { ..level, name: "flow", offset: 8 }])
  expect layout.index_of("flow") == 1
  expect layout.index_of("Flow") is none
}

test "a name has to match in full, and in case" {
  names = ["temp_max", "air_temp", "Temp", "temp", "tem"]
  layout = Layout(1, names.map(name => Field { ..level, name }))
  for index, name in names { expect layout.index_of(name) == index }
  expect layout.index_of(each("", "te", "temp_", "temp ", "TEMP", "temp_max_2")) is none
}

test "a new record holds zeros, even where a raw zero calibrates to something else" {
  record = buoy().new_record()
  expect record.raw == [0, 0, 0] and record.numbers == [0, 0, 0] and record.values == [0, 0, 0]
}

test "a frame, worked by hand" {
  layout = buoy()
  var record = layout.new_record()
  layout.unpack([0b1000_0000, 0b0000_1111, 0b1111_1000, 0b0001_0101], edit record)
  expect record.raw == [2048, -4, 10]
  expect record.values == [3300, -13, 31]

  // Nothing is left over from the frame before.
  layout.unpack([0, 0, 0, 0], edit record)
  expect record.raw == [0, 0, 0] and record.values == [0, 0, 1]
}

test "a frame of the wrong size is refused, and the record is kept" {
  layout = buoy()
  var record = layout.new_record()
  layout.unpack([0x80, 0, 0, 0], edit record)
  frame = List.filled(each(0, 3, 5), u8(0xff))
  expect layout.unpack(frame, edit record) fails WrongFrameSize { expected: 4, actual: frame.size }
  expect record.raw == [2048, 0, 0] and record.values == [3300, 0, 1]
}

test "fields may overlap, and come in any order" {
  layout = Layout(1, [Field { name: "last_flag", offset: 7, width: 1 }, level])
  var record = layout.new_record()
  layout.unpack([0x81], edit record)
  expect record.values == [1, 0x81]
}

// Grows a layout one field at a time, and leaves out each field that's refused.
test "random layouts in mixed orders are refused and unpacked as the plain version says" {
  var rng = random.new(1), refused = 0, mixed = 0
  for _ in 0..100 {
    size = 1 + rng.below(40)
    var fields = List<Field>()
    for number in 0..12 {
      field = Field {
        ..random_field(edit rng, "f{number}", Order.all[rng.below(2)], size),
        coefficients: [0, 1],
      }

      bits = plain.bits_of(field.order, field.offset, field.width)
      clash = fields.first_where(other => {
        other.order != field.order
          and bits.has_any(plain.bits_of(other.order, other.offset, other.width))
      })

      if clash is some(other) {
        refused += 1
        expect Layout(size, fields + [field]) fails FieldError {
          name: field.name,
          problem: :shares_bits(other.name),
        }
      } else {
        fields.push(field)
      }
    }

    if fields.any(field => field.order != fields[0].order) { mixed += 1 }
    layout = Layout(size, fields)
    frame = List.filled_by(size, _ => u8(rng.below(256)))
    var record = layout.new_record()
    layout.unpack(frame, edit record)
    expect record.raw == fields.map(field => {
      plain.read(frame, field.order, field.offset, field.width, field.sign())
    })
  }

  expect refused > 200 and mixed > 50
}

// The field is inside the frame, but may overflow.
fn random_field(edit rng: random.Rng, name: Str, order: Order, frame_size: Size) -> Field {
  width = 1 + rng.below(min(8 * frame_size, 64))
  Field {
    name,
    offset: rng.below(8 * frame_size - width + 1),
    width,
    is_signed: width == 64 or rng.below(2) == 0,
    is_sign_magnitude: rng.below(3) == 0,
    order,
    coefficients: List.filled_by(2 + rng.below(4), power => {
      (rng.below(1 << 62) - (1 << 61)) >> min(power * width + rng.below(8), 61)
    }),
    denominator: 1 << rng.below(63),
  }
}

test "random layouts unpack as the plain version does" {
  order = each(Order.all)
  var rng = random.new(1), accepted = 0
  for _ in 0..200 {
    size = 1 + rng.below(24)
    fields = List
      .filled_by(8, i => random_field(edit rng, "f{i}", order, size))
      .filter(field => problem_with(field, size) is none)

    accepted += fields.size
    layout = Layout(size, fields)
    var record = layout.new_record()
    noise = List.filled_by(size, _ => u8(rng.below(256)))
    for frame in [noise, noise.map(byte => ~byte), List.filled(size, u8(0xff))] {
      layout.unpack(frame, edit record)
      for index, field in fields {
        raw = plain.read(frame, field.order, field.offset, field.width, field.sign())
        number = plain.read_number(frame, field.order, field.offset, field.width, field.sign())
        numerator = plain.evaluate(field.coefficients, number) else panic("{field} overflows")
        expect record.raw[index] == raw
        expect record.numbers[index] == number
        expect record.values[index] == plain.round(numerator, field.denominator)
      }
    }
  }

  expect accepted > 500
}

test "packing a record gives back its frame, apart from the bit that no field has" (
  frame: [u8; 4],
) {
  layout = buoy()
  var record = layout.new_record(), packed = [u8(0); 4]
  layout.unpack(frame, edit record)
  for index, raw in record.raw { layout.pack(index, raw, edit packed) }
  expect packed == [frame[0], frame[1], frame[2], frame[3] & 0xfe]
}

test "packing refuses a raw value that doesn't fit, and changes nothing" {
  (index, last, beyond) = each((0, 0, -1), (0, 4095, 4096), (1, -1024, -1025), (1, 1023, 1024))
  layout = buoy()
  var frame = [u8(0x55); 4], record = layout.new_record()
  expect layout.pack(index, beyond, edit frame) fails RawOutOfRange { .. }
  expect frame == [0x55; 4]

  layout.pack(index, last, edit frame)
  layout.unpack(frame, edit record)
  expect record.raw[index] == last
}

test "packing refuses a frame of the wrong size" {
  var frame = List.filled(each(3, 5), u8(0))
  expect buoy().pack(0, 1, edit frame) fails WrongFrameSize { expected: 4, .. }
}

fn error_from_packing(index: Int, raw: Int, frame_size: Size) -> Text {
  var frame = List.filled(frame_size, u8(0))
  error_from(() => buoy().pack(index, raw, edit frame))
}

test error_from_packing {
  0, 4096, 4  => "field battery: it can't hold the raw value 4096"
  1, -1025, 4 => "field water: it can't hold the raw value -1025"
  2, 256, 4   => "field wave: it can't hold the raw value 256"
  2, 255, 4   => "no error"
  0, 1, 0     => "the frame has 0 bytes, but should have 4"
  0, 1, 1     => "the frame has 1 byte, but should have 4"
  0, 1, 5     => "the frame has 5 bytes, but should have 4"

  // If both are wrong, the frame's size is reported.
  0, 4096, 3  => "the frame has 3 bytes, but should have 4"
}

test "unpacking into a record for another number of fields panics" {
  sim.allow_panics(1)
  other = Layout(4, List.filled_by(each(0, 2, 4), i => Field { ..level, name: "f{i}" }))
  expect tasks.isolated(() => {
    var record = other.new_record()
    buoy().unpack([0, 0, 0, 0], edit record)
  }) fails tasks.StopReport { reason: :panic, .. }
}

test "packing at an index that no field has panics" {
  sim.allow_panics(1)
  index = each(-1, 3)
  expect tasks.isolated(() => error_from_packing(index, 0, 4)) fails tasks.StopReport {
    reason: :panic,
    ..,
  }
}
