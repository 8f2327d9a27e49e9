// How a layout's text is read. What's done with its fields after that is tested in test/.

import random
import ../beacon { FieldError, Layout }
import ../test/helpers { error_in, first_value, unpacked, with_line }

// ## The whole text

test "a layout with comments, blank lines and uneven spacing" {
  layout = Layout.parse("""
    # A buoy
    frame 4 bytes  # without the checksum

    battery_mv  0  12 unsigned  0 6600 / 4096
      wind_m/s\t12\t8\tsigned\t-1 +2 3 /8  # gusts
    frame 20 4 unsigned 0 1
    """)

  expect layout.frame_size == 4
  expect layout.fields == [
    Field { name: "battery_mv", offset: 0, width: 12, coefficients: [0, 6600], denominator: 4096 },
    Field {
      name: "wind_m/s",
      offset: 12,
      width: 8,
      is_signed: true,
      coefficients: [-1, 2, 3],
      denominator: 8,
    },
    Field { name: "frame", offset: 20, width: 4 },
  ]
}

test "a file that was saved on Windows" {
  layout = Layout.parse("\u{feff}frame 1 byte\r\na 0 8 unsigned 0 1 / 1\r\n")
  expect layout.fields == [Field { name: "a", offset: 0, width: 8 }]
}

test "only # starts a comment" {
  layout = Layout.parse("""
    frame 2 bytes
    ;old 0 8 unsigned 0 1
    //a 8 8 unsigned 0 1
    #1 0 8 unsigned 0 1
    """)

  expect layout.fields.map(field => field.name) == [";old", "//a"]
  expect unpacked(layout, [0x07, 0x09]).values == [7, 9]
  expect Layout.parse(with_line("// a note")) fails SyntaxError { name: some("//"), .. }
}

test "a text that's cut short can load, and misread its last field" {
  start = with_line("battery_mv 0 12 unsigned")
  expect first_value("{start} 0 6600 / 4096", [0x80, 0x00]) == 3300
  expect error_in("{start} 0 6600 / 409")
    == "field battery_mv: the denominator must be a power of two"
  expect first_value("{start} 0 6600 / 4", [0x80, 0x00]) == 3379200
  expect first_value("{start} 0 66", [0x80, 0x00]) == 135168
}

// ## The frame's line

test "the frame's size has to come first" {
  text = each("", "frame 12", "frame 96 bits", "frame -1 bytes", "a 0 8 signed 0 1\nframe 1 byte")
  expect error_in(text) == "line 1: a layout must begin with a line like `frame 12 bytes`"
  expect parse("# A buoy\n\nframe x bytes") fails SyntaxError { line_number: 3, .. }
}

test "the first line has just those three words, and perhaps an order" {
  text =
    each("size 12 bytes", "Frame 12 bytes", "frame 12 bytes 2", "frame 1 byte a 0 8 signed 0 1")
  expect error_in(text) == "line 1: a layout must begin with a line like `frame 12 bytes`"
}

test "a frame's line with a misspelled or second order can't be read" {
  ending = each("Little", "BIG", "litle", "little big", "big big", "little 2")
  expect error_in("frame 2 bytes {ending}")
    == "line 1: a layout must begin with a line like `frame 12 bytes`"
}

// ## A field's columns

const missing_a_column =
  "expected an offset, a width, `signed`, `unsigned` or `sign-magnitude`, and coefficients"

test "a line that can't be read is named, with its field" {
  (line, reason) = each(
    (
      "a 0 8 signed",
      "expected an offset, a width, `signed`, `unsigned` or `sign-magnitude`, and coefficients",
    ),
    (
      "a 0 8 signed  ",
      "expected an offset, a width, `signed`, `unsigned` or `sign-magnitude`, and coefficients",
    ),
    ("a 0 8 int 0 1", "expected `signed`, `unsigned` or `sign-magnitude`, but found `int`"),
    ("a 0 8 Signed 0 1", "expected `signed`, `unsigned` or `sign-magnitude`, but found `Signed`"),
    ("a x 8 signed 0 1", "the offset `x` isn't a signed 64-bit integer"),
    ("a 0 8b signed 0 1", "the width `8b` isn't a signed 64-bit integer"),
    ("a 0 8 signed 0 1.5", "the coefficient `1.5` isn't a signed 64-bit integer"),
    (
      "a 0 8 signed 9223372036854775808",
      "the coefficient `9223372036854775808` isn't a signed 64-bit integer",
    ),
    ("a 0 8 signed 0 1 /", "the denominator `` isn't a signed 64-bit integer"),
    ("a 0 8 signed 1 / 2 1 / 4", "the denominator `2 1 / 4` isn't a signed 64-bit integer"),
  )

  expect error_in("frame 1 byte\n\n{line}") == "line 3: field a: {reason}"
}

test "a missing column is reported first, then the sign, the offset and the width" {
  bad_sign = "expected `signed`, `unsigned` or `sign-magnitude`, but found `int`"
  (line, reason) = each(
    ("a x y int little", missing_a_column),
    ("a x y int 0 1", bad_sign),
    ("a x y int little 0 1", bad_sign),
    ("a x y signed z 1", "the offset `x` isn't a signed 64-bit integer"),
    ("a 0 y signed z 1", "the width `y` isn't a signed 64-bit integer"),
  )

  expect Layout.parse(with_line(line)) fails SyntaxError { line_number: 2, name: some("a"), reason }
}

test "a name ends at a space or a #" {
  expect Layout.parse("frame 1 byte\ntank{each(" ", "#")}2 0 8 signed 0 1") fails SyntaxError {
    line_number: 2,
    name: some("tank"),
    ..,
  }
}

test "big and little are good names for fields" {
  layout = Layout.parse("frame 2 bytes big\nlittle 0 8 unsigned 0 1\nbig 8 8 signed little 0 1")
  expect layout.index_of("little") == 0 and layout.index_of("big") == 1
  expect layout.fields.map(field => field.order) == [:big, :little]
  expect unpacked(layout, [0x01, 0xff]).values == [1, -1]
}

test "sign-magnitude is a good name for a field" {
  expect first_value("frame 1 byte\nsign-magnitude 0 8 signed 0 1", [0x81]) == -127
}

test "sign-magnitude is one word in lower case, and stands in place of signed" {
  expected = "expected `signed`, `unsigned` or `sign-magnitude`"
  (words, reason) = each(
    ("Sign-magnitude", "{expected}, but found `Sign-magnitude`"),
    ("sign magnitude", "{expected}, but found `sign`"),
    ("sign_magnitude", "{expected}, but found `sign_magnitude`"),
    ("signed sign-magnitude", "the coefficient `sign-magnitude` isn't a signed 64-bit integer"),
  )

  expect error_in("frame 1 byte\na 0 8 {words} 0 1") == "line 2: field a: {reason}"
}

test "a field's line with a misspelled, second or misplaced order can't be read" {
  (ending, reason) = each(
    ("unsigned litle 0 1", "the coefficient `litle` isn't a signed 64-bit integer"),
    ("unsigned Little 0 1", "the coefficient `Little` isn't a signed 64-bit integer"),
    ("unsigned little0 1", "the coefficient `little0` isn't a signed 64-bit integer"),
    ("unsigned little/4", "the coefficient `little` isn't a signed 64-bit integer"),
    ("unsigned little big 0 1", "the coefficient `big` isn't a signed 64-bit integer"),
    ("unsigned big big 0 1", "the coefficient `big` isn't a signed 64-bit integer"),
    ("unsigned 0 1 little", "the coefficient `little` isn't a signed 64-bit integer"),
    (
      "little unsigned 0 1",
      "expected `signed`, `unsigned` or `sign-magnitude`, but found `little`",
    ),
    (
      "unsigned little",
      "expected an offset, a width, `signed`, `unsigned` or `sign-magnitude`, and coefficients",
    ),
    (
      "unsigned big # 0 1",
      "expected an offset, a width, `signed`, `unsigned` or `sign-magnitude`, and coefficients",
    ),
  )

  expect error_in("frame 2 bytes\na 0 8 {ending}") == "line 2: field a: {reason}"
}

test "any number may have a plus sign" {
  text = "frame +2 byte\na +0 +8 signed +1 +1 / +2"
  expect first_value(text, [0xfc, 0x00]) == -2
  expect first_value(text, [0xfe, 0x00]) == -1
}

// ## Fractions

const divides_all =
  "the denominator divides every coefficient, so if you mean that, put a space before the `/`"

test "a fraction that looks like one coefficient is refused" {
  ending = each(
    "unsigned -40 1/2",
    "unsigned -40 1/ 2",
    "unsigned 0 5 1/4",
    "unsigned -1 0/4",
    "unsigned 5 0 0/4",
    "signed little -40 1/2",
    "unsigned -40 1/3",
    "unsigned -40 1/2 1/4",
  )

  text = with_line("t 0 16 {ending}")
  expect Layout.parse(text) fails SyntaxError { line_number: 2, name: some("t"), .. }
  expect error_in(text) == "line 2: field t: {divides_all}"
}

test "a slash is welcome after a space, after zeros and one coefficient, or in a name" {
  (line, value) = each(
    ("t 0 16 unsigned -80 1 / 2", 10),
    ("t 0 16 unsigned -80 1 /2", 10),
    ("t 0 16 unsigned -80 1\t/2", 10),
    ("t 0 16 unsigned -40 1 / 2", 30),
    ("t 0 16 unsigned 0 1/2", 50),
    ("t 0 16 unsigned 0 0 1/4", 2500),
    ("t 0 16 unsigned -0 +0 1/4", 2500),
    ("t 0 16 unsigned -40 1  # not 1/2", 60),
    ("wind_m/s 0 16 unsigned 5 1", 105),
  )

  expect first_value(with_line(line), [0x00, 0x64]) == value
}

type Small = Int where -2 <= it <= 2

// To an operator, `a b/4` is a + b/4 * raw, which is `4a b / 4`.
test "a fraction loads exactly when it would read as it looks" (
  constant: Small,
  middle: List<Small>,
  top: Small,
) {
  earlier = [constant] + middle.first_items(3)
  fraction = "{earlier.map(n => "{n}").join(" ")} {top}/{each("", " ")}4"
  as_it_looks = earlier.map(n => 4 * n) + [top]
  text = "frame 1 byte\nt 0 8 signed {each("", "little ")}{fraction}"
  if as_it_looks == earlier + [top] {
    expect Layout.parse(text).fields[0].coefficients == as_it_looks
  } else {
    expect Layout.parse(text) fails SyntaxError { line_number: 2, name: some("t"), .. }
  }
}

// ## Leading zeros

fn leading_zero_in(coefficient: Str) -> Text {
  "the coefficient `{coefficient}` begins with 0, so write a number without spaces or leading zeros"
}

test "a coefficient with a leading zero is refused" {
  (ending, coefficient) = each(
    ("0 1 000 / 1024", "000"),
    ("0 1 000/1024", "000"),
    ("0 6 050", "050"),
    ("-01 1", "-01"),
    ("+01 1", "+01"),
    ("00 1", "00"),
    ("little 0 1 002 003", "002"),
  )

  text = with_line("v 0 16 unsigned {ending}")
  expect Layout.parse(text) fails SyntaxError { line_number: 2, name: some("v"), .. }
  expect error_in(text) == "line 2: field v: {leading_zero_in(coefficient)}"
}

test "other numbers may have leading zeros" {
  expect first_value("frame 02 bytes\nv 000 016 unsigned -0 1000 / 01024", [0x08, 0x00]) == 2000
}

test "a group of thousands that doesn't begin with 0 is another coefficient" {
  expect first_value(with_line("v 0 16 unsigned 0 6 600 / 4096"), [0x08, 0x00]) == 614403
}

test "a word that begins with 0 but isn't a number is reported as that" {
  word = each("0x10", "0.5", "01.5", "0_1")
  expect error_in(with_line("v 0 16 unsigned 0 {word}"))
    == "line 2: field v: the coefficient `{word}` isn't a signed 64-bit integer"
}

type Group = Int where 0 <= it <= 999

test "a number with spaces between its thousands loads only if no digit is lost" (
  first: Group,
  rest: List<Group>,
) {
  sign = each("", "+", "-")
  groups = ["{first}"] + rest.first_items(3).map(group => group.zero_pad(3))
  text = "frame 1 byte\nv 0 1 unsigned 0 {sign}{groups.join(" ")}"
  if rest.first_items(3).all(group => group >= 100) {
    expect Layout.parse(text).fields[0].coefficients[1..].map(n => "{n.abs()}") == groups
  } else {
    expect Layout.parse(text) fails SyntaxError { line_number: 2, name: some("v"), .. }
  }
}

// ## Which fault is reported

test "the first line that can't be read is the one that's reported" {
  text = "frame 1 byte\na 0 8 signed 0 1\n# b is next\nb 0 8\nc 0 8"
  expect Layout.parse(text) fails SyntaxError { line_number: 4, name: some("b"), .. }
}

test "a line that can't be read is reported ahead of an unsafe field above it" {
  unsafe = each("a 0 0 signed 0 1", "a 0 32 unsigned 0 0 1", "a 0 1 signed 0 1\na 1 1 signed 0 1")
  text = "frame 4 bytes\n{unsafe}\n"
  expect Layout.parse(text) fails FieldError { name: "a", .. }
  expect Layout.parse("{text}b 0 8 int 0 1") fails SyntaxError { name: some("b"), .. }
}

test "such a fraction is reported ahead of an unsafe field above it" {
  expect error_in(with_line("a 0 99 unsigned 0 1\nt 0 16 unsigned -40 1/2"))
    == "line 3: field t: {divides_all}"
}

test "coefficients are read from the left, then the slash, then the denominator" {
  (ending, reason) = each(
    ("01 z", leading_zero_in("01")),
    ("z 01", "the coefficient `z` isn't a signed 64-bit integer"),
    ("5 1/z", divides_all),
    ("5 1 /z", "the denominator `z` isn't a signed 64-bit integer"),
  )

  expect error_in(with_line("a 0 8 signed {ending}")) == "line 2: field a: {reason}"
}

// ## Line breaks

// Unicode lists these as ending a line, besides LF and CR LF, and some editors show them that way.
const other_line_endings: List<Text> = ["\r", "\u{b}", "\u{c}", "\u{85}", "\u{2028}", "\u{2029}"]

test "a carriage return alone doesn't end a line, so the line is refused" {
  (text, line_number) = each(
    ("frame 1 byte\ra 0 8 signed 0 1", 1),
    ("frame 1 byte  # A buoy\ra 0 8 signed 0 1\r", 1),
    ("frame 4 bytes\n# This one overflows.\ra 0 32 unsigned 0 0 1\n", 2),
    ("frame 1 byte\na 0 8 signed 0 1\r7\n", 2),
  )

  expect Layout.parse(text) fails SyntaxError { line_number, .. }
}

test "any other line ending is refused between two lines, even after a comment" {
  ending = each(other_line_endings)
  text = "frame 1 byte\n{each("# Note", "a 0 8 signed 0 1")}{ending}b 0 8 signed 0 1"
  expect error_in(text) == "line 2: it has a line break that isn't LF or CR LF"
}

test "only a carriage return or a form feed may begin or end a line" {
  ending = each(other_line_endings)
  line = each("# Note{ending}", ending, "{ending}# Note", "{ending}b 0 8 signed 0 1{ending}")
  text = "frame 1 byte\n{line}\r\na 0 8 unsigned 0 1"
  if ending is "\r" | "\u{c}" {
    expect Layout.parse(text).fields.last() == Field { name: "a", offset: 0, width: 8 }
    expect Layout.parse(text).index_of("b") == if line.contains("b") { some(0) } else { none }
  } else {
    expect error_in(text) == "line 2: it has a line break that isn't LF or CR LF"
  }
}

test "a line break can't become part of a name" {
  ending = each("\u{b}", "\u{85}", "\u{2028}", "\u{2029}")
  text = "frame 1 byte\n{ending}a 0 8 signed 0 1"
  expect error_in(text) == "line 2: it has a line break that isn't LF or CR LF"
}

// ## Generated texts

fn sign_word(field: Field) -> Str {
  if field.is_sign_magnitude {
    "sign-magnitude"
  } else if field.is_signed {
    "signed"
  } else {
    "unsigned"
  }
}

test "any numbers that are written read back the same" (frame_size: Size, samples: List<Field>) {
  // A line has one word for its sign, so it can't set both flags.
  fields =
    samples.map(field => Field { ..field, name: "a", is_signed: sign_word(field) == "signed" })
  var text = "frame {frame_size} bytes\n"
  for field in fields {
    sign = sign_word(field)
    coefficients = field.coefficients.map(n => "{n}").join(" ")
    fraction = "{coefficients} / {field.denominator}"
    text.add("a {field.offset} {field.width} {sign} {field.order.name} {fraction}\n")
  }

  expect parse(text) == Draft { frame_size, fields }
}

fn pick(edit rng: random.Rng, choices: [Str]) -> Text { choices[rng.below(choices.size)] }

// A safe field for a frame of 32 bytes, of which each order has half. Its name ends with `number`,
// so that names are distinct.
fn random_safe_field(edit rng: random.Rng, number: Int) -> Field {
  stem = pick(edit rng, ["", "Leak", "wind_m/s", "°C", "signed", "-", "long_".repeat(20)])
  order = Order.all[rng.below(2)]
  sign = rng.below(3)
  Field {
    name: "{stem}{number}",
    offset: rng.below(121) + if order == :big { 0 } else { 128 },
    width: 1 + rng.below(8),
    is_signed: sign == 1,
    is_sign_magnitude: sign == 2,
    order,
    coefficients: List.filled_by(2 + rng.below(5), _ => rng.below(2001) - 1000),
    denominator: if rng.below(2) == 0 { 1 } else { 1 << rng.below(63) },
  }
}

fn columns_of(edit rng: random.Rng, field: Field, frame_order: Order) -> List<Text> {
  var columns: List<Text> = [field.name, "{field.offset}", "{field.width}", sign_word(field)]
  if field.order != frame_order or rng.below(2) == 0 { columns.push(field.order.name) }
  for coefficient in field.coefficients { columns.push("{coefficient}") }
  if field.denominator != 1 or rng.below(2) == 0 {
    columns.push("/{pick(edit rng, ["", " ", "\t"])}{field.denominator}")
  }

  columns
}

// Writes the columns as one line, with any spacing, comment and line ending. Lines that say
// nothing may come before it.
fn add_line(edit rng: random.Rng, edit text: Text, columns: [Text]) {
  while rng.below(3) == 0 {
    text.add(pick(edit rng, ["\n", "\r\n", " \t\n", "## Note ##\n", "  # old 0 8 signed 0 1\n"]))
  }

  text.add(pick(edit rng, ["", "  ", "\t"]))
  for index, column in columns {
    if index > 0 { text.add(pick(edit rng, [" ", "    ", "\t"])) }
    text.add(column)
  }

  text.add(pick(edit rng, ["", " ", "#", "# 5", " # was 7 / 2  # or 3"]))
  text.add(pick(edit rng, ["\n", "\r\n"]))
}

fn write_layout(edit rng: random.Rng, fields: [Field]) -> Text {
  var text = pick(edit rng, ["", "\u{feff}"])
  order = Order.all[rng.below(2)]
  var first: List<Text> = ["frame", "32", "bytes"]
  if order == :little or rng.below(2) == 0 { first.push(order.name) }
  add_line(edit rng, edit text, first)
  for field in fields {
    columns = columns_of(edit rng, field, order)
    add_line(edit rng, edit text, columns)
  }

  text
}

test "a layout loads as the fields that were written, however it's laid out" (seed: Int) {
  var rng = random.new(seed)
  fields = List.filled_by(rng.below(50), number => random_safe_field(edit rng, number))
  text = write_layout(edit rng, fields)
  for version in [text[..], text.trim_end()] {
    layout = Layout.parse(version)
    expect layout.frame_size == 32
    expect layout.fields == fields
  }
}

test "an error's line number counts comments and blank lines" (seed: Int) {
  var rng = random.new(seed)
  fields = List.filled_by(rng.below(10), number => random_safe_field(edit rng, number))
  above = write_layout(edit rng, fields)
  expect Layout.parse("{above}bad 0 8\nnext 0 8 signed 0 1") fails SyntaxError {
    line_number: above.count("\n") + 1,
    name: some("bad"),
    ..,
  }
}

test "whatever ends its lines, a layout never loads as other fields than were written" (seed: Int) {
  var rng = random.new(seed), text = ""
  fields = List.filled_by(1 + rng.below(5), number => random_safe_field(edit rng, number))
  for line in write_layout(edit rng, fields).lines() {
    text.add(line)
    text.add(
      if rng.below(4) == 0 { other_line_endings[rng.below(other_line_endings.size)] } else { "\n" }
    )
  }

  draft = parse(text) catch SyntaxError(_) { return }
  expect draft == Draft { frame_size: 32, fields }
}
