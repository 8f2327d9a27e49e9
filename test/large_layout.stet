// Takes a very large layout through the built package, as an importer would. It loads 100,000
// fields from text, unpacks a frame, and packs the frame again, in each order.

import beacon { Layout, Order }
import random

const field_count = 100_000

// This is odd, so that fields begin at every position in a byte.
const width = 13

fn round_trip(order: Order) {
  frame_size = field_count * width / 8
  var text = "frame {frame_size} bytes {order.name}\n"
  for index in 0..field_count {
    text.add("f{index} {index * width} {width} signed {index} 3\n")
  }

  layout = Layout.parse(text)
  if layout.index_of("f{field_count - 1}") != field_count - 1 { panic("the last field is missing") }

  var rng = random.new(1), record = layout.new_record(), packed = List.filled(frame_size, u8(0))
  frame = List.filled_by(frame_size, _ => u8(rng.below(256)))
  layout.unpack(frame, edit record)
  for index, raw in record.raw {
    if record.values[index] != index + 3 * raw { panic("f{index} has the wrong value") }
    layout.pack(index, raw, edit packed)
  }

  if packed != frame { panic("packing didn't give the frame back") }
}

fn main() {
  for order in Order.all { round_trip(order) }
}
