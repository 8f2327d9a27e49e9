// The characters that an operator can't see, in names, in comments and in messages.

import ../beacon { Field, FieldError, Layout, RawOutOfRange, SyntaxError }
import ./helpers { error_from, error_in, level, problem_with, with_line }

fn listed_codes() -> List<Int> {
  var listed = List<Int>()
  for (first, last) in [
    (0x0000, 0x001f),
    (0x007f, 0x00a0),
    (0x00ad, 0x00ad),
    (0x2000, 0x200f),
    (0x2028, 0x202f),
    (0x205f, 0x206f),
    (0x3000, 0x3000),
    (0xfeff, 0xfeff),
  ] {
    for code in first..=last { listed.push(code) }
  }

  listed
}

// A text as a message should show it.
fn spelled_out(text: Str) -> Text {
  var shown: Text = text
  for code in listed_codes() {
    char = Char.of(u32(code)) else panic("every listed code is a character")
    shown = shown.replace("{char}", "<U+{code.hex(4).upper_ascii()}>")
  }

  shown
}

// ## In a name

test "a name may have a space, an accent or another script" {
  name = each("water temp", "a\u{a1}", "a\u{2010}b", "a\u{2030}", "marée", "水温", "🌊", "")
  expect Layout(1, [Field { ..level, name }]).index_of(name) == 0
}

test "an invisible character is refused anywhere in a name, and given in four capital digits" {
  (char, digits) = each(
    ("\u{0}", "0000"),
    ("\t", "0009"),
    ("\u{a0}", "00A0"),
    ("\u{200b}", "200B"),
    ("\u{feff}", "FEFF"),
  )

  name: Text = each(char, "{char}a", "a{char}b", "水{char}", "{"long_".repeat(60)}{char}")
  expect error_from(() => Layout(1, [Field { ..level, name }]))
    == "field {name.replace(char, "<U+{digits}>")}: its name has the invisible character U+{digits}"
}

test "of all characters, just the listed ones are refused" {
  var refused = List<Int>()
  for code in 0..=0x10ffff {
    char = Char.of(u32(code)) else continue
    if problem_with(Field { ..level, name: "a{char}b" }) is some(problem) {
      expect problem == :invisible_character(char)
      refused.push(code)
    }
  }

  expect refused == listed_codes()
}

test "a no-break space before a name is refused, so it can't hide a repeated name" {
  expect error_in("frame 2 bytes\na 0 8 unsigned 0 1\n\u{a0}a 8 8 unsigned 0 1")
    == "field <U+00A0>a: its name has the invisible character U+00A0"
}

test "a byte order mark is ignored at the start of the text, but refused in a name" {
  header = "\u{feff}frame 2 bytes  # buoy\u{a0}7\n"
  fields = "t_°C 0 8 signed 0 1\n水温 8 8 signed 0 1"
  layout = Layout.parse("{header}{fields}")
  expect layout.index_of("t_°C") == 0 and layout.index_of("水温") == 1
  expect error_in("{header}\u{feff}{fields}")
    == "field <U+FEFF>t_°C: its name has the invisible character U+FEFF"
}

test "the first invisible character is reported, ahead of the field's other problems" {
  name = "depth\u{200b}\u{ad}"
  expect error_from(() => Layout(1, [Field { ..level, name, width: 0 }]))
    == "field depth<U+200B><U+00AD>: its name has the invisible character U+200B"

  field = Field { name, offset: -1, width: 0, coefficients: [1], denominator: 3 }
  expect Layout(1, [field, field]) fails FieldError {
    name,
    problem: :invisible_character('\u{200b}'),
  }
}

test "an invisible character isn't reported ahead of an earlier field's problem" {
  fields = [Field { ..level, width: 0 }, Field { ..level, name: "\u{a0}flow" }]
  expect Layout(1, fields) fails FieldError { name: "level", problem: :bad_width }
}

test "a line that can't be read is reported ahead of an invisible character above it" {
  expect error_in("frame 2 bytes\n\u{a0}a 0 8 unsigned 1\nb 8 8 sined 0 1")
    == "line 3: field b: expected `signed`, `unsigned` or `sign-magnitude`, but found `sined`"
}

// ## In a comment or a blank line

test "an invisible character is welcome in a comment" {
  char = each("\u{0}", "\t", "\u{7f}", "\u{a0}", "\u{ad}", "\u{200b}", "\u{202e}", "\u{feff}")
  layout = Layout.parse("frame 1 byte\n# a{char}b\na 0 8 unsigned 0 1 #{char}")
  expect layout.fields == [Field { name: "a", offset: 0, width: 8 }]
}

test "a line that has only Unicode spaces is blank" {
  line = "{each("\u{a0}", "\u{200b} \u{3000}", "\u{feff}")}{each("", "# Note")}"
  layout = Layout.parse("frame 1 byte\n{line}\na 0 8 unsigned 0 1")
  expect layout.fields == [Field { name: "a", offset: 0, width: 8 }]
}

// ## In a message

test "every text in an error is shown with its listed characters spelled out" (
  before: Text,
  after: Text,
) {
  listed = listed_codes().filter_map(code => Char.of(u32(code)))
  text: Text = "{before}{listed.map(char => "{char}").join("é")}{after}"
  shown = spelled_out(text)
  expect "{FieldError { name: text, problem: :shares_bits(text) }}"
    == "field {shown}: it shares bits with {shown}, which has the other order"
  expect "{SyntaxError { line_number: 2, name: text, reason: text }}"
    == "line 2: field {shown}: {shown}"
  expect "{RawOutOfRange { name: text, raw: 1 }}" == "field {shown}: it can't hold the raw value 1"
}

test "every message gives the field's name in full" (suffix: Text) {
  name: Text = "{"long_".repeat(60)}{suffix}"
  shown = spelled_out(name)
  expect "{FieldError { name, problem: :bad_width }}".starts_with("field {shown}: ")
  expect "{RawOutOfRange { name, raw: 1 }}".starts_with("field {shown}: ")
  expect "{SyntaxError { line_number: 1000, name, reason: "why" }}"
    == "line 1000: field {shown}: why"
}

test "an error spells out an invisible character in any column, but not an accent" {
  (line, message) = each(
    (
      "a 0 8 unsigned 0 1\u{200b}",
      "line 2: field a: the coefficient `1<U+200B>` isn't a signed 64-bit integer",
    ),
    (
      "a 0 8 unsigned 0 1 / 2\t4",
      "line 2: field a: the denominator `2<U+0009>4` isn't a signed 64-bit integer",
    ),
    (
      "a 0 8 \u{1b}[2K 0 1",
      "line 2: field a: expected `signed`, `unsigned` or `sign-magnitude`, but found `<U+001B>[2K`",
    ),
    (
      "a\u{202e}b 0 8 unsigned 0 1",
      "field a<U+202E>b: its name has the invisible character U+202E",
    ),
    (
      "a\u{202e}b 0 x unsigned 0 1",
      "line 2: field a<U+202E>b: the width `x` isn't a signed 64-bit integer",
    ),
    (
      "température 0 x unsigned 0 1",
      "line 2: field température: the width `x` isn't a signed 64-bit integer",
    ),
  )

  expect error_in(with_line(line)) == message
}

test "an error shows a name's invisible character, but its name stays as it was written" {
  name = "a\u{202e}b"
  expect error_from(() => Layout(1, [Field { ..level, name }]))
    == "field a<U+202E>b: its name has the invisible character U+202E"
  expect Layout(1, [Field { ..level, name }]) fails FieldError { name, .. }
  expect Layout.parse("frame 1 byte\n{name} 0 8 unsigned 0 1") fails FieldError { name, .. }
  expect Layout.parse("frame 1 byte\n{name} 0 x unsigned 0 1") fails SyntaxError {
    name: some("a\u{202e}b"),
    ..,
  }
}

test "a reason shows an invisible character, for a program that prints it alone" {
  expect Layout.parse("frame 1 byte\na 0 8\u{200b} unsigned 0 1") fails SyntaxError {
    reason: "the width `8<U+200B>` isn't a signed 64-bit integer",
    ..,
  }
}
