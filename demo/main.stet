// A ground station's receiving loop, with a few recorded frames in place of a radio.

import beacon { Layout }
import codec

const layout_text: Str = embed "buoy.layout"

// The third frame was cut short.
const recording: List<Text> = [
  "0a63f55ea9a68d113d527828",
  "0aa3e95da99ccd11435277f0",
  "0ae3e15d",
  "0b20e55be98b0d114f52779c",
]

fn report() -> List<Text> {
  layout = Layout.parse(layout_text)
  leak = layout.index_of("leak") else panic("buoy.layout has a field named leak")
  var record = layout.new_record(), lines = List<Text>()

  for hex in recording {
    frame = codec.from_hex(hex) else panic("the recording is in hexadecimal")
    layout.unpack(frame, edit record) catch e {
      lines.push("dropped: {e}")
      continue
    }

    var readings = List<Text>()
    for index, field in layout.fields { readings.push("{field.name}={record.values[index]}") }
    lines.push(readings.join(" "))
    if record.values[leak] == 1 { lines.push("the buoy is taking on water") }
  }

  // The cube of a 24-bit count doesn't fit in 64 bits.
  _ = Layout.parse("frame 3 bytes\ndepth_mm 0 24 unsigned 0 0 0 1 / 1024") catch e {
    lines.push("another layout was rejected: {e}")
  }

  lines
}

fn main() {
  for line in report() { Console.print(line) }
}
