// Times unpacking the demo's frames in each order and as sign-magnitude fields, and loading layouts
// that are hard to check.

import beacon { Field, Layout, Order }
import random

const layout_text: Str = embed "../demo/buoy.layout"
const frame_count = 100_000
const rounds = 200

fn time_unpacking(order: Order, is_sign_magnitude: Bool = false) {
  demo = Layout.parse(layout_text)
  layout =
    Layout(demo.frame_size, demo.fields.map(field => Field { ..field, order, is_sign_magnitude }))
  var rng = random.new(1), record = layout.new_record(), checksum = 0
  archive = List.filled_by(frame_count * layout.frame_size, _ => u8(rng.below(256)))

  start = Clock.monotonic()
  for _ in 0..rounds {
    for frame in archive.chunks(layout.frame_size) {
      layout.unpack(frame, edit record)
      checksum = checksum +% record.values[2]
    }
  }

  nanos = (Clock.monotonic() - start).float_seconds() * 1e9 / F64(frame_count * rounds)
  kind = if is_sign_magnitude { "sign-magnitude" } else { order.name }
  title = "{layout.fields.size} {kind} fields"
  Console.print("unpack {title}: {nanos.to_fixed(1)} ns (checksum {checksum})")
}

fn time_loading(title: Str, fields: [Field]) {
  start = Clock.monotonic()
  _ = Layout(8, fields)
  Console.print("load {title}: {Clock.monotonic() - start}")
}

fn main() {
  for order in Order.all { time_unpacking(order) }
  time_unpacking(:big, is_sign_magnitude: true)

  // This parabola just touches the largest 64-bit integer, in the middle of the field's range.
  peak = 1 << 31
  coefficients: List<Int> = [Int.max_value() - peak * peak, 2 * peak, -1]
  time_loading("a peak at the limit", [Field { name: "peak", offset: 0, width: 32, coefficients }])
  time_loading("100,000 fields", List.filled_by(100_000, i => Field {
    name: "f{i}",
    offset: 0,
    width: 16,
  }))
}
