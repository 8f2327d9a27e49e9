// Takes a very large layout through the built package, as an importer would. It loads 100,000
// fields from text, unpacks a frame, and packs the frame again, in each order and each way of
// sending a negative number.

import beacon { Layout, Order, negative_zero }
import random

const field_count = 100_000

// This is odd, so that fields begin at every position in a byte.
const width = 13

fn round_trip(order: Order, sign: Str) {
  frame_size = field_count * width / 8
  var text = "frame {frame_size} bytes {order.name}\n"
  for index in 0..field_count {
    text.add("f{index} {index * width} {width} {sign} {index} 3\n")
  }

  layout = Layout.parse(text)
  if layout.index_of("f{field_count - 1}") != field_count - 1 { panic("the last field is missing") }

  var rng = random.new(1), record = layout.new_record(), packed = List.filled(frame_size, u8(0))
  frame = List.filled_by(frame_size, _ => u8(rng.below(256)))
  layout.unpack(frame, edit record)
  for index, raw in record.raw {
    number = if sign == "sign-magnitude" and raw == negative_zero { 0 } else { raw }
    if record.numbers[index] != number { panic("f{index} has the wrong plain number") }
    if record.values[index] != index + 3 * number { panic("f{index} has the wrong value") }
    layout.pack(index, raw, edit packed)
  }

  if sign == "sign-magnitude" and not record.raw.has(negative_zero) {
    panic("the frame should have a negative zero to try")
  }

  if packed != frame { panic("packing didn't give the frame back") }
}

fn main() {
  for order in Order.all {
    for sign in ["signed", "sign-magnitude"] { round_trip(order, sign) }
  }
}
