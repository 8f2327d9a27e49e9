// Reads the text that an operator writes. README.md describes it.

import ../beacon { Field, Order, SyntaxError }
import ./names { show_invisible }

must not panic

// A layout as it was written, before its fields are checked.
pub data Draft { frame_size: Size, fields: List<Field> }

// The first line. `order` is that of every field that gives none.
data FrameLine { size: Size, order: Order }

pub fn parse(text: Str) -> Draft fails SyntaxError {
  spec lines = text.trim_prefix("\u{feff}").lines()
  claim if succeeds { describes_layout(lines, result.frame_size, result.fields) }

  // The text can't be read in any other way.
  claim if succeeds {
    every draft: Draft {
      if describes_layout(lines, draft.frame_size, draft.fields) { draft == result }
    }
  }

  claim if fails {
    every draft: Draft { not describes_layout(lines, draft.frame_size, draft.fields) }
  }

  claim if fails SyntaxError { line_number, name, .. } { is_to_blame(lines, line_number, name) }

  var frame: FrameLine? = none, fields = List<Field>()

  // Some editors begin a file with a byte order mark.
  for index, whole_line in text.trim_prefix("\u{feff}").lines() {
    invariant if frame is some(first) {
      describes_layout(lines[..index], first.size, fields)
        and first.order == order_of_frame(without_comment(with_content(lines[..index])[0]))
    } else {
      fields.size == 0 and with_content(lines[..index]).size == 0
    }

    invariant every earlier in lines[..index] { not has_stray_break(earlier) }

    if has_stray_break(whole_line) {
      fail SyntaxError {
        line_number: index + 1,
        name: none,
        reason: "it has a line break that isn't LF or CR LF",
      }
    }

    (line, _comment) = whole_line.cut('#')
    if line.is_blank() { continue }
    if frame is some(first) {
      prove with_content(lines).get(fields.size + 1) == whole_line
      fields.push(parse_field(line, first.order) catch e {
        fail SyntaxError {
          line_number: index + 1,
          name: line.words().first(),
          reason: show_invisible(e.reason),
        }
      })
    } else {
      frame = parse_frame(line) else fail missing_frame_size(index + 1)
    }
  }

  frame_size = frame?.size else fail missing_frame_size(1)
  prove every draft: Draft {
    if describes_layout(lines, draft.frame_size, draft.fields) { draft.fields == fields }
  } by {
    lines_decide_fields(lines, draft.frame_size, draft.fields, frame_size, fields)
  }

  Draft { frame_size, fields }
}

// Editors disagree on whether these end a line. To guess that one doesn't would let a comment hide
// the field after it, and to guess that it does could load a field that was commented out.
const stray_breaks: List<Text> = ["\r", "\u{b}", "\u{c}", "\u{85}", "\u{2028}", "\u{2029}"]

// A carriage return or a form feed at either end of a line is only a space, and hides nothing.
fn has_stray_break(line: Str) -> Bool {
  inside = line.trim()
  stray_breaks.any(stray => inside.contains(stray))
}

fn parse_frame(line: Str) -> FrameLine? {
  claim every size: Size { (result?.size == size) == describes_frame(line, size) }
  claim if result is some(frame) { frame.order == order_of_frame(line) }

  words = line.words().list()
  ["frame", count, "bytes" | "byte", ..] = words else return none
  order = match words[3..] {
    [] => Order.big
    [word] => try Order.from_name(word)
    else => return none
  }

  FrameLine { size: try Size.of(try count.to_int()), order }
}

fn missing_frame_size(line_number: Int) -> SyntaxError {
  SyntaxError {
    line_number,
    name: none,
    reason: "a layout must begin with a line like `frame 12 bytes`",
  }
}

data BadColumn { reason: Text }

const missing_columns = BadColumn {
  reason: "expected an offset, a width, `signed`, `unsigned` or `sign-magnitude`, and coefficients",
}

fn parse_field(line: Str, frame_order: Order) -> Field fails BadColumn {
  claim if succeeds { describes_field(line, frame_order, result) }
  claim if fails { describes_no_field(line) }

  // The columns are split first, so that a name such as wind_m/s isn't taken for a fraction.
  [name, offset, width, sign, ending] = line.words_n(5) else fail missing_columns
  (order, fraction) = split_order(ending)
  if sign is not ("signed" | "unsigned" | "sign-magnitude") {
    fail BadColumn {
      reason: "expected `signed`, `unsigned` or `sign-magnitude`, but found `{sign}`",
    }
  }

  (numerator, denominator) = fraction.cut('/')
  var field = Field {
    name,
    offset: parse_number(offset, "offset"),
    width: parse_number(width, "width"),
    is_signed: sign == "signed",
    is_sign_magnitude: sign == "sign-magnitude",
    order: order else frame_order,
    coefficients: parse_coefficients(numerator),
  }

  if denominator is some(word) {
    check_slash(numerator, field.coefficients)
    field.denominator = parse_number(word.trim(), "denominator")
  }

  field
}

// Splits what follows a field's sign into its order, if it gives one, and its fraction.
fn split_order(ending: Str) -> (Order?, Str) fails BadColumn {
  words = ending.words_n(2)
  if words is [first, ..] and Order.from_name(first) is some(order) {
    [_, fraction] = words else fail missing_columns
    return (order, fraction)
  }

  (none, ending)
}

fn parse_coefficients(numerator: Str) -> List<Int> fails BadColumn {
  claim if succeeds { describes_coefficients(numerator, result) }
  claim if succeeds {
    every other: List<Int> {
      if describes_coefficients(numerator, other) { other == result }
    }
  }

  claim if fails {
    every other: List<Int> { not describes_coefficients(numerator, other) }
  }

  numerator.words().map(word => parse_coefficient(word))
}

// A leading zero is the only hint that a number such as `1 000` has been split in two.
fn parse_coefficient(word: Str) -> Int fails BadColumn {
  claim if succeeds { is_written_as(result, word) }
  claim if fails {
    every coefficient: Int { not is_written_as(coefficient, word) }
  }

  coefficient = parse_number(word, "coefficient")
  if word.bytes is ['0', _, ..] | ['+' | '-', '0', _, ..] {
    advice = "write a number without spaces or leading zeros"
    fail BadColumn { reason: "the coefficient `{word}` begins with 0, so {advice}" }
  }

  coefficient
}

// `-40 1/2` looks like an offset of -40 and a scale of a half, but the 2 would divide the -40 too.
fn check_slash(numerator: Str, coefficients: [Int]) fails BadColumn {
  claim succeeds == has_one_meaning(numerator, coefficients)

  touches = numerator.bytes.last() is some(byte) and not byte.is_space()
  if touches and coefficients.find_where(c => c != 0) is some(at) and at < coefficients.size - 1 {
    advice = "if you mean that, put a space before the `/`"
    fail BadColumn { reason: "the denominator divides every coefficient, so {advice}" }
  }
}

fn parse_number(word: Str, role: Str) -> Int fails BadColumn {
  word.to_int() else fail BadColumn { reason: "the {role} `{word}` isn't a signed 64-bit integer" }
}

// Whether no line has a stray break, and those that have content give this frame size, and then
// just these fields, in this sequence.
pub spec fn describes_layout(lines: [Str], frame_size: Size, fields: [Field]) -> Bool {
  content = with_content(lines)
  content.size == fields.size + 1
    and (every line in lines { not has_stray_break(line) })
    and describes_frame(without_comment(content[0]), frame_size)
    and every index, field in fields {
      describes_field(
        without_comment(content[index + 1]),
        order_of_frame(without_comment(content[0])),
        field,
      )
    }
}

// Whether this is the first line that can't be read, and `name` is its field's. A text that says
// nothing is blamed on line 1.
pub spec fn is_to_blame(lines: [Str], line_number: Int, name: Text?) -> Bool {
  if says_nothing(lines) { return line_number == 1 and name is none }
  if not (1 <= line_number <= lines.size) { return false }

  above = lines[..line_number - 1]
  line = lines[line_number - 1]
  words = without_comment(line)
  is_first = says_nothing(above)
  (is_first or any draft: Draft { describes_layout(above, draft.frame_size, draft.fields) })
    and if has_stray_break(line) {
      name is none
    } else if is_first {
      has_content(line) and name is none and every size: Size { not describes_frame(words, size) }
    } else {
      has_content(line) and name == words.words().list().first() and describes_no_field(words)
    }
}

spec fn says_nothing(lines: [Str]) -> Bool {
  every line in lines { not has_content(line) and not has_stray_break(line) }
}

spec fn with_content(lines: [Str]) -> [Str] { lines.filter(line => has_content(line)) }

spec fn has_content(line: Str) -> Bool { not without_comment(line).is_blank() }

// Only claims use this, so that they share no slip with `parse`. It isn't a spec function because
// the text from one has no limit on its size, which makes the proofs slow and unsteady.
fn without_comment(line: Str) -> Str { line.cut('#').0 }

spec fn describes_frame(line: Str, frame_size: Size) -> Bool {
  words = line.words().list()
  (words.size == 3 or (words.size == 4 and is_order(words[3])))
    and words[0] == "frame"
    and parsed_int(words[1]) == frame_size
    and (words[2] == "bytes" or words[2] == "byte")
}

spec fn is_order(word: Str) -> Bool { word == "big" or word == "little" }

spec fn order_of_frame(line: Str) -> Order {
  words = line.words().list()
  if words.size == 4 and words[3] == "little" { :little } else { :big }
}

spec fn describes_field(line: Str, frame_order: Order, field: Field) -> Bool {
  columns = line.words_n(5)
  columns.size == 5
    and columns[0] == field.name
    and parsed_int(columns[1]) == field.offset
    and parsed_int(columns[2]) == field.width
    and describes_sign(columns[3], field)
    and describes_ending(columns[4], frame_order, field)
}

spec fn describes_no_field(line: Str) -> Bool {
  every frame_order: Order {
    every field: Field { not describes_field(line, frame_order, field) }
  }
}

// Whether what follows the sign gives the field's order, or leaves it to the frame's line, and then
// gives its fraction.
spec fn describes_ending(ending: Str, frame_order: Order, field: Field) -> Bool {
  words = ending.words_n(2)
  if words.size > 0 and is_order(words[0]) {
    words.size == 2
      and (field.order == :little) == (words[0] == "little")
      and describes_fraction(words[1], field)
  } else {
    field.order == frame_order and describes_fraction(ending, field)
  }
}

spec fn describes_fraction(fraction: Str, field: Field) -> Bool {
  (numerator, denominator) = fraction.cut('/')
  describes_coefficients(numerator, field.coefficients)
    and if denominator is some(word) {
      parsed_int(word.trim()) == field.denominator
        and has_one_meaning(numerator, field.coefficients)
    } else {
      field.denominator == 1
    }
}

spec fn describes_coefficients(numerator: Str, coefficients: [Int]) -> Bool {
  words = numerator.words().list()
  words.size == coefficients.size
    and every power, word in words { is_written_as(coefficients[power], word) }
}

// Whether the word is this coefficient, with one digit or else with a first that isn't 0.
spec fn is_written_as(coefficient: Int, word: Str) -> Bool {
  digits = word.bytes[Int(word.starts_with("-") or word.starts_with("+"))..]
  parsed_int(word) == coefficient and not (digits.size >= 2 and digits[0] == '0')
}

// Whether a `/` after this text stands apart, or else could as well divide the last coefficient
// alone as all of them.
spec fn has_one_meaning(numerator: Str, coefficients: [Int]) -> Bool {
  numerator.size == 0
    or numerator[numerator.size - 1].is_space()
    or every power in 0..coefficients.size - 1 { coefficients[power] == 0 }
}

spec fn describes_sign(word: Str, field: Field) -> Bool {
  if field.is_sign_magnitude {
    word == "sign-magnitude" and not field.is_signed
  } else {
    word == (if field.is_signed { "signed" } else { "unsigned" })
  }
}

// A text can be read in only one way.
proof fn lines_decide_fields(lines: [Str], size_a: Size, a: [Field], size_b: Size, b: [Field]) {
  claim if describes_layout(lines, size_a, a) and describes_layout(lines, size_b, b) { a == b }

  if describes_layout(lines, size_a, a) and describes_layout(lines, size_b, b) {
    spec content = with_content(lines)
    prove every index in 0..a.size { a[index] == b[index] } by {
      line_decides_field(
        without_comment(content[index + 1]),
        order_of_frame(without_comment(content[0])),
        a[index],
        b[index],
      )
    }
  }
}

proof fn line_decides_field(line: Str, order: Order, a: Field, b: Field) {
  require describes_field(line, order, a), describes_field(line, order, b)
  claim a == b
}
