// Loads 100,000 fields in mixed orders through the built package, and checks that it takes under a
// second, however they're spread over the frame.

import beacon { Layout }

const field_count = 100_000

// The fields are as wide as they can be, and each is in two words. They take `place_count` places
// in turn, which are `stride` bits apart. Every other place is `little`.
fn layout_text(frame_size: Int, place_count: Int, stride: Int) -> Text {
  var text = "frame {frame_size} bytes\n"
  for index in 0..field_count {
    place = index % place_count
    order = if place % 2 == 0 { "big" } else { "little" }
    text.add("f{index} {place * stride + 8} 64 signed {order} 0 1\n")
  }

  text
}

fn load(text: Str) -> Text {
  layout = Layout.parse(text) catch e { return "{e}" }
  "{layout.fields.size} fields"
}

fn check(title: Str, text: Str, expected: Str) {
  start = Clock.monotonic()
  outcome = load(text)
  elapsed = Clock.monotonic() - start
  Console.print("{title}: {elapsed}")
  if outcome != expected { panic("{title}: {outcome}") }
  if elapsed >= 1s { panic("{title}: it took too long") }
}

fn main() {
  for (title, frame_size, place_count, stride) in [
    ("piled up in a small frame", 17, 2, 64),
    ("side by side", 8 * field_count + 1, field_count, 64),
    ("far apart in the largest frame", 1 << 56, field_count, 1 << 42),
  ] {
    text = layout_text(frame_size, place_count, stride)
    check(title, text, "{field_count} fields")

    last = place_count - 1
    check(
      "{title}, and then a slip",
      "{text}slip {last * stride + 8} 1 unsigned big 0 1",
      "field slip: it shares bits with f{last}, which has the other order",
    )
  }
}
