// Reads the text that an operator writes. README.md describes it.

import ../beacon { Field, SyntaxError }

must not panic

// A layout as it was written, before its fields are checked.
pub data Draft { frame_size: Size, fields: List<Field> }

pub fn parse(text: Str) -> Draft fails SyntaxError {
  spec lines = text.trim_prefix("\u{feff}").lines()
  claim if succeeds { describes_layout(lines, result.frame_size, result.fields) }

  // The text can't be read in any other way.
  claim if succeeds {
    every draft: Draft {
      if describes_layout(lines, draft.frame_size, draft.fields) { draft == result }
    }
  }

  claim if fails {
    every draft: Draft { not describes_layout(lines, draft.frame_size, draft.fields) }
  }

  claim if fails SyntaxError { line_number, name, .. } { is_to_blame(lines, line_number, name) }

  var frame_size: Size? = none, fields = List<Field>()

  // Some editors begin a file with a byte order mark.
  for index, whole_line in text.trim_prefix("\u{feff}").lines() {
    invariant if frame_size is some(size) {
      describes_layout(lines[..index], size, fields)
    } else {
      fields.size == 0 and lines[..index].filter(each => has_content(each)).size == 0
    }

    invariant every earlier in lines[..index] { not has_stray_break(earlier) }

    if has_stray_break(whole_line) {
      fail SyntaxError {
        line_number: index + 1,
        name: none,
        reason: "it has a line break that isn't LF or CR LF",
      }
    }

    (line, _comment) = whole_line.cut('#')
    if line.is_blank() { continue }
    if frame_size is none {
      frame_size = parse_frame_size(line) else fail missing_frame_size(index + 1)
    } else {
      fields.push(parse_field(line, index + 1))
    }
  }

  Draft { frame_size: frame_size else fail missing_frame_size(1), fields }
}

// Editors disagree on whether these end a line. To guess that one doesn't would let a comment hide
// the field after it, and to guess that it does could load a field that was commented out.
const stray_breaks: List<Text> = ["\r", "\u{b}", "\u{c}", "\u{85}", "\u{2028}", "\u{2029}"]

// A carriage return or a form feed at either end of a line is only a space, and hides nothing.
fn has_stray_break(line: Str) -> Bool {
  inside = line.trim()
  stray_breaks.any(stray => inside.contains(stray))
}

fn parse_frame_size(line: Str) -> Size? {
  claim every size: Size { (result == size) == describes_frame(line, size) }

  ["frame", count, "bytes" | "byte"] = line.words().list() else return none
  Size.of(try count.to_int())
}

fn missing_frame_size(line_number: Int) -> SyntaxError {
  SyntaxError {
    line_number,
    name: none,
    reason: "a layout must begin with a line like `frame 12 bytes`",
  }
}

fn parse_field(line: Str, line_number: Int) -> Field fails SyntaxError {
  claim if succeeds { describes_field(line.words_n(5), result) }
  claim if fails {
    every field: Field { not describes_field(line.words_n(5), field) }
  }

  claim if fails SyntaxError { line_number: reported, name, .. } {
    reported == line_number and name == line.words_n(5).first()
  }

  // The columns are split first, so that a name such as wind_m/s isn't taken for a fraction.
  columns = line.words_n(5)
  parse_columns(columns) catch e {
    fail SyntaxError { line_number, name: columns.first(), reason: e.reason }
  }
}

data BadColumn { reason: Text }

fn parse_columns(columns: [Str]) -> Field fails BadColumn {
  claim if succeeds { describes_field(columns, result) }
  claim if fails {
    every field: Field { not describes_field(columns, field) }
  }

  [name, offset, width, sign, fraction] = columns else fail BadColumn {
    reason: "expected an offset, a width, `signed` or `unsigned`, and coefficients",
  }

  if sign is not ("signed" | "unsigned") {
    fail BadColumn { reason: "expected `signed` or `unsigned`, but found `{sign}`" }
  }

  (numerator, denominator) = fraction.cut('/')
  Field {
    name,
    offset: parse_number(offset, "offset"),
    width: parse_number(width, "width"),
    is_signed: sign == "signed",
    coefficients: numerator.words().map(word => parse_number(word, "coefficient")),
    denominator: if denominator is some(word) {
      parse_number(word.trim(), "denominator")
    } else {
      1
    },
  }
}

fn parse_number(word: Str, role: Str) -> Int fails BadColumn {
  word.to_int() else fail BadColumn { reason: "the {role} `{word}` isn't a signed 64-bit integer" }
}

// Whether no line has a stray break, and those that have content give this frame size, and then
// just these fields, in order.
pub spec fn describes_layout(lines: [Str], frame_size: Size, fields: [Field]) -> Bool {
  content = lines.filter(line => has_content(line))
  content.size == fields.size + 1
    and (every line in lines { not has_stray_break(line) })
    and describes_frame(content[0].cut('#').0, frame_size)
    and every index, field in fields {
      describes_field(content[index + 1].cut('#').0.words_n(5), field)
    }
}

// Whether this is the first line that can't be read, and `name` is its field's. A text that says
// nothing is blamed on line 1.
pub spec fn is_to_blame(lines: [Str], line_number: Int, name: Text?) -> Bool {
  if says_nothing(lines) { return line_number == 1 and name is none }
  if not (1 <= line_number <= lines.size) { return false }

  above = lines[..line_number - 1]
  line = lines[line_number - 1]
  words = line.cut('#').0
  is_first = says_nothing(above)
  (is_first or any draft: Draft { describes_layout(above, draft.frame_size, draft.fields) })
    and if has_stray_break(line) {
      name is none
    } else if is_first {
      has_content(line) and name is none and every size: Size { not describes_frame(words, size) }
    } else {
      has_content(line)
        and name == words.words_n(5).first()
        and every field: Field { not describes_field(words.words_n(5), field) }
    }
}

spec fn says_nothing(lines: [Str]) -> Bool {
  every line in lines { not has_content(line) and not has_stray_break(line) }
}

spec fn has_content(line: Str) -> Bool { not line.cut('#').0.is_blank() }

spec fn describes_frame(line: Str, frame_size: Size) -> Bool {
  words = line.words().list()
  words.size == 3
    and words[0] == "frame"
    and parsed_int(words[1]) == frame_size
    and (words[2] == "bytes" or words[2] == "byte")
}

spec fn describes_field(columns: [Str], field: Field) -> Bool {
  if columns.size != 5 { return false }
  (numerator, denominator) = columns[4].cut('/')
  coefficients = numerator.words().list()
  columns[0] == field.name
    and parsed_int(columns[1]) == field.offset
    and parsed_int(columns[2]) == field.width
    and columns[3] == (if field.is_signed { "signed" } else { "unsigned" })
    and field.order == :big
    and coefficients.size == field.coefficients.size
    and (every power, word in coefficients { parsed_int(word) == field.coefficients[power] })
    and if denominator is some(word) {
      parsed_int(word.trim()) == field.denominator
    } else {
      field.denominator == 1
    }
}
