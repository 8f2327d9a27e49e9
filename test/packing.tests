// Writing raw values into a frame.

import sim
import tasks
import ../beacon { Layout, RawOutOfRange, WrongFrameSize }
import ./helpers { buoy, error_from, unpacked }

test "packing a record gives back its frame, apart from the bit that no field has" (
  frame: [u8; 4],
) {
  layout = buoy()
  var record = layout.new_record(), packed = [u8(0); 4]
  layout.unpack(frame, edit record)
  for index, raw in record.raw { layout.pack(index, raw, edit packed) }
  expect packed == [frame[0], frame[1], frame[2], frame[3] & 0xfe]
}

test "packing a field can change the reading of one that overlaps it" {
  layout = Layout.parse("frame 2 bytes\na 0 12 unsigned 0 1\nb 8 8 unsigned 0 1")
  var frame = [u8(0); 2]
  layout.pack(0, 4095, edit frame)
  expect frame == [0xff, 0xf0]
  layout.pack(1, 0, edit frame)
  expect frame == [0xff, 0x00] and unpacked(layout, frame).values[0] == 4080
}

test "packing refuses a raw value that doesn't fit, and changes nothing" {
  (index, last, beyond) = each((0, 0, -1), (0, 4095, 4096), (1, -1024, -1025), (1, 1023, 1024))
  layout = buoy()
  var frame = [u8(0x55); 4], record = layout.new_record()
  expect layout.pack(index, beyond, edit frame) fails RawOutOfRange { .. }
  expect frame == [0x55; 4]

  layout.pack(index, last, edit frame)
  layout.unpack(frame, edit record)
  expect record.raw[index] == last
}

test "packing refuses a frame of the wrong size" {
  var frame = List.filled(each(3, 5), u8(0))
  expect buoy().pack(0, 1, edit frame) fails WrongFrameSize { expected: 4, .. }
}

fn error_from_packing(index: Int, raw: Int, frame_size: Size) -> Text {
  var frame = List.filled(frame_size, u8(0))
  error_from(() => buoy().pack(index, raw, edit frame))
}

test error_from_packing {
  0, 4096, 4  => "field battery: it can't hold the raw value 4096"
  1, -1025, 4 => "field water: it can't hold the raw value -1025"
  2, 256, 4   => "field wave: it can't hold the raw value 256"
  2, 255, 4   => "no error"
  0, 1, 0     => "the frame has 0 bytes, but should have 4"
  0, 1, 1     => "the frame has 1 byte, but should have 4"
  0, 1, 5     => "the frame has 5 bytes, but should have 4"

  // If both are wrong, the frame's size is reported.
  0, 4096, 3  => "the frame has 3 bytes, but should have 4"
}

test "packing at an index that no field has panics" {
  sim.allow_panics(1)
  index = each(-1, 3)
  expect tasks.isolated(() => error_from_packing(index, 0, 4)) fails tasks.StopReport {
    reason: :panic,
    ..,
  }
}
