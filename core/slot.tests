import random
import ../test/plain

test "fields, worked by hand" {
  frame: [u8; 3] = [0b1010_1111, 0b0000_0001, 0b1000_0000]
  expect Slot(:big, 0, 1, :unsigned, 3).read(frame).raw == 1
  expect Slot(:big, 0, 1, :twos_complement, 3).read(frame).raw == -1
  expect Slot(:big, 0, 4, :unsigned, 3).read(frame).raw == 10
  expect Slot(:big, 0, 4, :twos_complement, 3).read(frame).raw == -6
  expect Slot(:big, 4, 12, :unsigned, 3).read(frame).raw == 0xf01
  expect Slot(:big, 15, 9, :twos_complement, 3).read(frame).raw == -128
}

test "little fields, worked by hand" {
  frame: [u8; 3] = [0b1010_1110, 0b1000_0001, 0b1000_0000]
  expect Slot(:little, 0, 1, :unsigned, 3).read(frame).raw == 0
  expect Slot(:little, 1, 1, :twos_complement, 3).read(frame).raw == -1
  expect Slot(:little, 0, 4, :unsigned, 3).read(frame).raw == 14
  expect Slot(:little, 0, 4, :twos_complement, 3).read(frame).raw == -2
  expect Slot(:little, 4, 12, :unsigned, 3).read(frame).raw == 0x81a
  expect Slot(:little, 15, 9, :twos_complement, 3).read(frame).raw == -255
}

test "a sign and a magnitude, worked by hand" {
  frame: [u8; 3] = [0b1010_1110, 0b1000_0001, 0b1000_0000]
  expect Slot(:big, 0, 4, :sign_magnitude, 3).read(frame).raw == -2
  expect Slot(:big, 1, 4, :sign_magnitude, 3).read(frame).raw == 5
  expect Slot(:big, 8, 4, :sign_magnitude, 3).read(frame).raw == negative_zero
  expect Slot(:little, 0, 4, :sign_magnitude, 3).read(frame).raw == -6
  expect Slot(:little, 1, 4, :sign_magnitude, 3).read(frame).raw == 7
  expect Slot(:little, 8, 16, :sign_magnitude, 3).read(frame).raw == -129
}

test "a sign and a magnitude reach as far below zero as above it" {
  (width, highest) = each((1, 0), (2, 1), (8, 127), (64, Int.max_value()))
  slot = Slot(:big, 0, width, :sign_magnitude, 8)
  expect slot.min_number() == -highest and slot.max_number() == highest
}

test "the ranges of the narrowest and widest fields" {
  range = [
    (1, Sign.unsigned),
    (1, :twos_complement),
    (12, :unsigned),
    (12, :twos_complement),
    (63, :unsigned),
    (64, :twos_complement),
  ]
    .map(((width, sign)) => Slot(:big, 0, width, sign, 8))
    .map(slot => (slot.min_number(), slot.max_number()))

  expect range == [
    (0, 1),
    (-1, 0),
    (0, 4095),
    (-2048, 2047),
    (0, Int.max_value()),
    (Int.min_value(), Int.max_value()),
  ]
}

// Calls visit with every field that fits in a frame of this size.
fn every_slot(order: Order, frame_size: Size, visit: fn(Int, Slot)) {
  for width in 1..=64 {
    for offset in 0..=8 * frame_size - width {
      for sign in Sign.all {
        if sign == :unsigned and width == 64 { continue }
        visit(offset, Slot(order, offset, width, sign, frame_size))
      }
    }
  }
}

fn noise(size: Size, seed: Int) -> List<u8> {
  var rng = random.new(seed)
  List.filled_by(size, _ => u8(rng.below(256)))
}

test "every offset and width reads what the plain version does" {
  order = each(Order.all)
  for size in [1, 2, 3, 4, 5, 6, 7, 8, 9, 10, 17] {
    frame = noise(size, size)
    for sample in [frame, frame.map(byte => ~byte)] {
      every_slot(order, size, (offset, slot) => {
        expect slot.read(sample).raw == plain.read(sample, order, offset, slot.width, slot.sign)
      })
    }
  }
}

test "writing, worked by hand" {
  var frame: [u8; 3] = [0xff, 0x00, 0xff]
  Slot(:big, 4, 16, :unsigned, 3).write(0x1234, edit frame)
  expect frame == [0xf1, 0x23, 0x4f]
  Slot(:big, 0, 4, :twos_complement, 3).write(-6, edit frame)
  expect frame == [0xa1, 0x23, 0x4f]
}

test "writing little fields, worked by hand" {
  var frame: [u8; 3] = [0xff, 0x00, 0xff]
  Slot(:little, 4, 16, :unsigned, 3).write(0x1234, edit frame)
  expect frame == [0x4f, 0x23, 0xf1]
  Slot(:little, 0, 4, :twos_complement, 3).write(-6, edit frame)
  expect frame == [0x4a, 0x23, 0xf1]
}

test "writing what was read restores the field's bits, and no others" {
  order = each(Order.all)
  original = noise(10, 1)
  every_slot(order, original.size, (offset, slot) => {
    // Every bit starts out wrong.
    var frame = original.map(byte => ~byte)
    slot.write(slot.read(original).raw, edit frame)
    for position in 0..8 * frame.size {
      is_restored = plain.bit(frame, order, position) == plain.bit(original, order, position)
      expect is_restored == (offset <= position < offset + slot.width)
    }
  })
}

// Noise seldom has a zero magnitude, unless the field is narrow.
test "a negative zero is read and written at every offset and width, and stands for 0" {
  order = each(Order.all)
  every_slot(order, 10, (offset, slot) => {
    if slot.sign != :sign_magnitude { return }

    (byte, weight) =
      plain.locate(order, if order == :big { offset } else { offset + slot.width - 1 })
    var sign_alone = [u8(0); 10], written = [u8(0); 10]
    sign_alone[byte] = u8(weight)
    expect slot.read(sign_alone) == Reading { raw: negative_zero, number: 0 }
    slot.write(negative_zero, edit written)
    expect written == sign_alone
  })
}
