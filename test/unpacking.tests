// Finding a field, and filling a record from a frame.

import sim
import tasks
import ../beacon { Field, Layout, WrongFrameSize }
import ./helpers { buoy, level }

// ## Finding a field

test "a field is found by its name" {
  layout = Layout(2, [level, Field { ..level, name: "flow", offset: 8 }])
  expect layout.index_of("flow") == 1
  expect layout.index_of("Flow") is none
}

test "a name has to match in full, and in case" {
  names = ["temp_max", "air_temp", "Temp", "temp", "tem"]
  layout = Layout(1, names.map(name => Field { ..level, name }))
  for index, name in names { expect layout.index_of(name) == index }
  expect layout.index_of(each("", "te", "temp_", "temp ", "TEMP", "temp_max_2")) is none
}

test "names that differ only in case are two fields" {
  layout = Layout.parse("frame 1 byte\nLeak 0 1 unsigned 0 1\nleak 1 1 unsigned 0 1")
  expect layout.index_of("Leak") == 0 and layout.index_of("leak") == 1
}

// ## Filling a record

test "a new record holds zeros, even where a raw zero calibrates to something else" {
  record = buoy().new_record()
  expect record.raw == [0, 0, 0] and record.numbers == [0, 0, 0] and record.values == [0, 0, 0]
}

test "a frame, worked by hand" {
  layout = buoy()
  var record = layout.new_record()
  layout.unpack([0b1000_0000, 0b0000_1111, 0b1111_1000, 0b0001_0101], edit record)
  expect record.raw == [2048, -4, 10]
  expect record.values == [3300, -13, 31]

  // Nothing is left over from the frame before.
  layout.unpack([0, 0, 0, 0], edit record)
  expect record.raw == [0, 0, 0] and record.values == [0, 0, 1]
}

test "a frame of the wrong size is refused, and the record is kept" {
  layout = buoy()
  var record = layout.new_record()
  layout.unpack([0x80, 0, 0, 0], edit record)
  frame = List.filled(each(0, 3, 5), u8(0xff))
  expect layout.unpack(frame, edit record) fails WrongFrameSize { expected: 4, actual: frame.size }
  expect record.raw == [2048, 0, 0] and record.values == [3300, 0, 1]
}

test "fields may overlap, and be listed in any sequence" {
  layout = Layout(1, [Field { name: "last_flag", offset: 7, width: 1 }, level])
  var record = layout.new_record()
  layout.unpack([0x81], edit record)
  expect record.values == [1, 0x81]
}

test "another layout's record is filled in this one's sequence, if it has as many fields" {
  first = Layout.parse("frame 2 bytes\nmv 0 8 unsigned 0 20\ncc 8 8 signed 0 1")
  second = Layout.parse("frame 2 bytes\ncc 0 8 signed 0 1\nmv 8 8 unsigned 0 20")
  var record = first.new_record()
  second.unpack([0x05, 0xc8], edit record)
  expect record.values == [5, 4000]
}

test "unpacking into a record for another number of fields panics" {
  sim.allow_panics(1)
  other = Layout(4, List.filled_by(each(0, 2, 4), i => Field { ..level, name: "f{i}" }))
  expect tasks.isolated(() => {
    var record = other.new_record()
    buoy().unpack([0, 0, 0, 0], edit record)
  }) fails tasks.StopReport { reason: :panic, .. }
}
