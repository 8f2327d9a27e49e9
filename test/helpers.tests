// The fields, layouts and shorthands that several files of tests use.

import ../beacon { Field, Layout, Problem, Record }

pub const level = Field { name: "level", offset: 0, width: 8 }

pub fn buoy() -> Layout {
  Layout(4, [
    Field { name: "battery", offset: 0, width: 12, coefficients: [0, 6600], denominator: 4096 },
    Field {
      name: "water",
      offset: 12,
      width: 11,
      is_signed: true,
      coefficients: [0, 25],
      denominator: 8,
    },
    Field { name: "wave", offset: 23, width: 8, coefficients: [4, 2, 1], denominator: 4 },
  ])
}

// A layout for two bytes whose only field is on line 2.
pub fn with_line(line: Str) -> Text { "frame 2 bytes\n{line}" }

// Returns the message that a caller would see.
pub fn error_from<T, E: Shown>(call: fn() -> T fails E) -> Text {
  _ = call() catch e { return "{e}" }
  "no error"
}

pub fn error_in(text: Str) -> Text { error_from(() => Layout.parse(text)) }

// Returns what's wrong with a layout that has just this field.
pub fn problem_with(field: Field, frame_size: Size = 8) -> Problem? {
  _ = Layout(frame_size, [field]) catch e { return e.problem }
  none
}

pub fn unpacked(layout: Layout, frame: [u8]) -> Record {
  var record = layout.new_record()
  layout.unpack(frame, edit record)
  record
}

pub fn first_value(text: Str, frame: [u8]) -> Int { unpacked(Layout.parse(text), frame).values[0] }
