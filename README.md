# beacon

A Stet package for ground stations. It unpacks bit-packed telemetry frames into a preallocated record, and converts raw counts to engineering units with integer polynomials. A layout that could overflow 64 bits, or read outside its frame, is rejected when it's loaded.

Add it to your program with `stet add PATH/TO/THIS/FOLDER station/beacon`.

```stet
import station/beacon { Layout }

fn main() {
  layout = Layout.parse("""
    frame 3 bytes
    # name      offset  width  sign      c0 c1 … / denominator
    battery_mv  0       12     unsigned  0 6600 / 4096
    water_cc    12      12     signed    0 25 / 8
    """)

  water = layout.index_of("water_cc") else panic("the layout above has that field")
  var record = layout.new_record()

  frames: List<List<u8>> = [[0x80, 0x0f, 0xfc], [0x80]]
  for frame in frames {
    layout.unpack(frame, edit record) catch e {
      Console.print("dropped: {e}")  // dropped: the frame has 1 byte, but should have 3
      continue
    }

    Console.print("{record.numbers[water]} counts is {record.values[water]}")  // -4 counts is -13
  }
}
```

A record has three lists, each with an item for every field:
- `record.values` has the calibrated values.
- `record.numbers` has the plain numbers that the bits stand for, before calibration. **Do any arithmetic of your own on these.**
- `record.raw` has the raw counts, to give to `pack`. They're the same as the plain numbers, except for a negative zero. See Sign and magnitude below.

demo/ has a longer example, which `stet run demo/main.stet` builds and runs.

## Layouts
The first line gives the frame's size, and perhaps an order. Each later line is a field. `#` starts a comment. Lines end with LF or CR LF.

- **Names** have to be distinct, and can't have any of these invisible characters: U+0000 to U+001F, U+007F to U+00A0, U+00AD, U+2000 to U+200F, U+2028 to U+202F, U+205F to U+206F, U+3000 and U+FEFF. Nothing beyond that list is caught, such as two letters that look alike.
- **Offset and width** count bits, in the field's own order. Fields may leave gaps, and those of the same order may overlap.
- **Sign** is `unsigned`, for 1 to 63 bits, `signed`, for 1 to 64 bits of two's complement, or `sign-magnitude`, for 1 to 64 bits. See Sign and magnitude below.
- **Order** is `big` or `little`, and may be left out. See Orders below.
- **Coefficients** are decimal integers, from the constant term up, and there have to be at least two. `5 3 2 / 16` means (5 + 3·raw + 2·raw²) / 16, `0 1` gives the raw count, and `7 0` is the constant 7. The denominator is a power of two up to 2^62, and is 1 if it's left out.
- **The denominator divides every coefficient.** So for an offset of -40 and a scale of 1/2, write `-80 1 / 2`. `-40 1/2` would look like that and mean something else, so a line can't be read if its `/` touches the last coefficient and an earlier one isn't 0. `0 1/2` is fine, and so is any `/` with a space or a tab before it.
- **Write numbers without spaces.** A line can't be read if a coefficient has a leading zero, which catches `1 000` and `6 050`. But `6 600` can't be told from two coefficients, so it loads as 6 and 600. Other numbers may have leading zeros.

Those last two refusals are about how a line is written, so they don't apply to a list of `Field`.

The polynomial is worked out as `(c2 * raw + c1) * raw + c0`. Each product and sum has to fit a signed 64-bit integer, for every raw value that the width permits. Otherwise you get an error such as `field depth_mm: calibrating the raw value 2097152 would overflow 64 bits`.

## Orders
- In `big` order, bit 0 is the most significant bit of the first byte, and a field's most significant bit is at its offset.
- In `little` order, bit 0 is the least significant bit of the first byte, and a field's least significant bit is at its offset. A sign bit comes last. This is how most microcontrollers send a number.

Here is a field of 10 bits at offset 2, in each order. `A` is its most significant bit, and `J` its least. Each byte is drawn with its most significant bit on the left.

```text
                     first byte                second byte
big     position     0  1  2  3  4  5  6  7    8  9 10 11 12 13 14 15
        field        .  .  A  B  C  D  E  F    G  H  I  J  .  .  .  .

little  position     7  6  5  4  3  2  1  0   15 14 13 12 11 10  9  8
        field        E  F  G  H  I  J  .  .    .  .  .  .  A  B  C  D
```

A field of whole bytes that starts on a byte has the same offset in either order.

In a text, the frame's line may end with an order, which is that of every field that gives none. Without one, it's `big`. A field gives its own between its sign and its coefficients:

```text
frame 4 bytes little
battery_mv  0   12  unsigned     0 6600 / 4096
pressure    16  16  signed  big  0 1
```

In a list, write `Field { name: "count", offset: 0, width: 16, order: :little }`, or leave `order` out for `:big`. Either way, `layout.fields[index].order` is the `Order` that a field ended up with.

Fields of the two orders may share a byte, but not a bit. Four `big` bits at offset 0 and four `little` bits at offset 4 are both the high half of the first byte, so the later field is refused, as in `field lo: it shares bits with hi, which has the other order`.

## Sign and magnitude
A `sign-magnitude` field's most significant bit is its sign, in either order, and its other bits are its magnitude. They stand for the magnitude if the sign bit is 0, and for minus the magnitude if it's 1. So `air_dc 16 16 sign-magnitude 0 1` reads 80 65 as -101. Eight bits stand for -127 to 127, and only those numbers are checked for overflow.

Such a field has two zeros, and both have the plain number 0, and are calibrated as 0. So that `pack` can give the original bits back, the one with its sign bit set has the raw value `beacon.negative_zero`, which is -2^63 at every width. So do arithmetic on `record.numbers`, and not on `record.raw`.

| Bits | Raw value | Plain number | Value, with the coefficients `7 2` |
|-|-|-|-|
| 05 | 5 | 5 | 17 |
| 85 | -5 | -5 | -3 |
| 00 | 0 | 0 | 7 |
| 80 | `negative_zero` | 0 | 7 |

`pack` takes the same raw values, so it refuses -128 for eight bits.

In a list, write `Field { name: "air_dc", offset: 16, width: 16, is_sign_magnitude: true }`. However a layout was loaded, `layout.fields[index].is_sign_magnitude` says whether a field is of this kind. `is_signed` means two's complement, so such a field ignores it, and one from a text has it false.

## Calls
| Call | What it does | It fails with |
|-|-|-|
| `Layout.parse(text)` | Loads a layout from text | `SyntaxError`, `FieldError` |
| `Layout.new(frame_size, fields)` | Loads one from a list of `Field` | `FieldError` |
| `layout.index_of(name)` | Finds a field's index in `layout.fields` and in a record's lists, or returns none | |
| `layout.new_record()` | Allocates a record | |
| `layout.unpack(frame, edit record)` | Fills `record.raw`, `record.numbers` and `record.values` | `WrongFrameSize` |
| `layout.pack(index, raw, edit frame)` | Writes one field's raw count into a frame, in that field's order | `WrongFrameSize`, `RawOutOfRange` |

A call that fails changes nothing. Two mistakes of the caller's are checked at run time, and panic: a record that was made for a different number of fields, and an index that no field has. And `frame_size` is a `Size`, so a number from outside needs `Size.of` first, or a negative one panics in your call of `Layout.new`.

An error's message shows each of the invisible characters that are listed under Layouts in the form `<U+200B>`. The error's `name` stays as it was written, so print the error and not its parts.

A program that says `must not panic` can be released with the package. Its release has to prove that it makes neither mistake, which it can if its record comes from the same layout's `new_record`, and its index from `index_of`. slow/unattended.sh has two such programs.

On one core, bench/ unpacks and calibrates the demo's seven fields in 20 to 30 ns, in either order, and takes about a fifth longer if they're all `sign-magnitude`. A text of 100,000 fields in mixed orders loads in about 50 ms, whatever the size of its frame.

## What's proved
Safety:
- No frame can make an accepted layout overflow 64 bits at any step.
- No input makes the package panic, apart from the caller's two mistakes under Calls.
- `unpack`, which also calibrates, never allocates or frees memory, even when it refuses a frame. Nor does getting a plain number from the record.
- No error's message has a listed invisible character.

Loading, from a list or a text:
- Loading always finishes.
- A list of fields is accepted exactly when they follow the rules under Layouts, lie inside the frame, and no `big` field shares a bit with a `little` one. So no accepted layout has a repeated name, a name with a listed invisible character, or a field with fewer than two coefficients. Fields of the same order are never refused for overlapping.
- A field is refused for overflow only if a step of its polynomial overflows at a number that its bits can stand for. The error gives the lowest such number.
- A `FieldError` names the first field at fault, and a problem that this field really has.
- An invisible character is reported ahead of a field's other problems, and the error gives the first one in the name.
- A shared bit is reported if the field's name, width and place are good, even if its calibration isn't. The error names the first field that it's shared with.

Reading a text:
- The layout has just the frame size and the fields that the text gives, in the same sequence, with the same names, numbers, signs and orders. They're accepted or refused as the same list would be.
- No accepted text has a coefficient with a leading zero, or a `/` that touches its coefficient when an earlier one isn't 0. Such a line counts as one that can't be read.
- You get a `SyntaxError` exactly when the text can't be read as a frame size and then fields, even if a field is also unsafe. It has the number of the first line that can't be read, and the field's name if the fault is in a field's columns.

Unpacking:
- `index_of` finds the one field that has exactly that name, and returns none only if there's no such field.
- A new record holds 0 as each field's raw value, plain number and calibrated value.
- `unpack` accepts exactly the frames of the layout's size.
- A field's plain number is the number that its bits stand for, in its order. For a `sign-magnitude` field, that's the magnitude, or minus the magnitude if the sign bit is set, so it's 0 for a negative zero.
- A field's raw value is its plain number, except that a negative zero's is `negative_zero`.
- A field's calibrated value is its polynomial's exact value at the plain number, rounded to the nearest integer, with halves going away from zero.
- None of the three depends on any other bits, or on what the record held before.

Packing:
- `pack` accepts exactly the raw values that the field's width and sign permit, in a frame of the right size.
- In such a frame, packing an unpacked raw value always succeeds, and gives the field its original bits, even those of a negative zero. Unpacking a value that was packed gives that value.
- Packing leaves the frame's other bits alone, so it never changes the reading of a field of the other order. It can change that of an overlapping field of the same order.
- When `pack` or `unpack` refuses, neither the frame nor the record changes. The error has the right two sizes, or the field's name and the refused value.

## Where the proofs stop
- They assume that Stet's own libraries are right, and that memory doesn't run out.
- What's proved about a text starts from its lines and words. Splitting it into those, dropping its comments and finding stray line breaks are only tested.
- That `unpack` never allocates or frees is checked on this project's own build. To have it checked in your program too, put `claim never allocates` and `claim never frees` on your function that calls `unpack`. A JavaScript build doesn't check them.
- Loading is proved to finish, but not to be quick. The slowest kind of field that's known is a parabola whose peak just touches the limit, which takes about 15 ms. bench/ times one.
- Nothing checks that a layout matches the transmitter, or that a record is read with the layout that filled it.

## What's only tested
- That a layout's text is split as an operator would expect, with any mix of spaces, tabs, comments, LF and CR LF, and that no other line break can hide a field.
- The reason that a `SyntaxError` gives.
- Which problem is reported for a field that has several, unless it's an invisible character, a repeated name or a shared bit.
- The wording of errors, including how an invisible character is spelled out.
- That a program which says `must not panic` can be released with the package. That's in slow/unattended.sh, which CI doesn't run, so run it after changing a claim or a `require`.
- That a polynomial with a peak at the limit is checked promptly, and that 100,000 fields in mixed orders load in under a second.

## What's checked at run time
The caller's two mistakes under Calls. That each of them panics is tested. Stet checks that a frame size is a `Size`, in the caller's code.
