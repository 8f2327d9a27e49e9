// Reads the text that an operator writes. README.md describes it.

import ../beacon { Field, SyntaxError }

must not panic

// A layout as it was written, before its fields are checked.
pub data Draft { frame_size: Size, fields: List<Field> }

pub fn parse(text: Str) -> Draft fails SyntaxError {
  var frame_size: Size? = none, fields = List<Field>()

  // Some editors begin a file with a byte order mark.
  for index, whole_line in text.trim_prefix("\u{feff}").lines() {
    (line, _comment) = whole_line.cut('#')
    if line.is_blank() { continue }
    if frame_size is none {
      frame_size = parse_frame_size(line) else fail missing_frame_size(index + 1)
    } else {
      fields.push(parse_field(line, index + 1))
    }
  }

  Draft { frame_size: frame_size else fail missing_frame_size(1), fields }
}

fn parse_frame_size(line: Str) -> Size? {
  ["frame", count, "bytes" | "byte"] = line.words().list() else return none
  Size.of(try count.to_int())
}

fn missing_frame_size(line_number: Int) -> SyntaxError {
  SyntaxError {
    line_number,
    name: none,
    reason: "a layout must begin with a line like `frame 12 bytes`",
  }
}

fn parse_field(line: Str, line_number: Int) -> Field fails SyntaxError {
  // The columns are split first, so that a name such as wind_m/s isn't taken for a fraction.
  columns = line.words_n(5)
  parse_columns(columns) catch e {
    fail SyntaxError { line_number, name: columns.first(), reason: e.reason }
  }
}

data BadColumn { reason: Text }

fn parse_columns(columns: [Str]) -> Field fails BadColumn {
  [name, offset, width, sign, fraction] = columns else fail BadColumn {
    reason: "expected an offset, a width, `signed` or `unsigned`, and coefficients",
  }

  if sign is not ("signed" | "unsigned") {
    fail BadColumn { reason: "expected `signed` or `unsigned`, but found `{sign}`" }
  }

  (numerator, denominator) = fraction.cut('/')
  Field {
    name,
    offset: parse_number(offset, "offset"),
    width: parse_number(width, "width"),
    is_signed: sign == "signed",
    coefficients: numerator.words().map(word => parse_number(word, "coefficient")),
    denominator: if denominator is some(word) {
      parse_number(word.trim(), "denominator")
    } else {
      1
    },
  }
}

fn parse_number(word: Str, role: Str) -> Int fails BadColumn {
  word.to_int() else fail BadColumn { reason: "the {role} `{word}` isn't a signed 64-bit integer" }
}
