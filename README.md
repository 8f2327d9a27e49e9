# beacon

Buoys and balloons send their readings in short frames of tightly packed bits. This Stet package lets a ground station read them. An operator writes a *layout*, which says where each field's bits are and gives an integer polynomial that converts them to a unit such as millivolts. The station loads the layout once, and then unpacks each frame into a *record*, without allocating any memory. A layout that could overflow 64 bits, or read outside its frame, is refused when it's loaded.

## Unpacking a frame
Make a program, and add the package to it. The first time, `stet add` can take over a minute.

```sh
stet new station tool empty
cd station
stet add PATH/TO/THIS/FOLDER station/beacon
```

Put this in src/main.stet:

```stet
import station/beacon { Layout }

fn main() {
  layout = Layout.parse("""
    frame 3 bytes
    # name      offset  width  sign      c0 c1 … / denominator
    battery_mv  0       12     unsigned  0 6600 / 4096
    water_cc    12      12     signed    0 25 / 8
    """)

  water = layout.index_of("water_cc") else panic("the layout above has that field")
  var record = layout.new_record()

  frames: List<List<u8>> = [[0x80, 0x0f, 0xfc], [0x80]]
  for frame in frames {
    layout.unpack(frame, edit record) catch e {
      Console.print("dropped: {e}")
      continue
    }

    Console.print("{record.numbers[water]} counts is {record.values[water]}")
  }
}
```

Then `stet run src/main.stet` prints:

```text
-4 counts is -13
dropped: the frame has 1 byte, but should have 3
```

A record has three lists, each with an item for every field:
- `record.numbers` has the *plain numbers*, which are the numbers that the bits stand for. **Do any arithmetic of your own on these.**
- `record.values` has the *calibrated values*. Each is the exact value of the field's polynomial at its plain number, rounded to the nearest integer, with halves going away from zero.
- `record.raw` has the *raw values*, to give to `pack`. They're the same as the plain numbers, except for a negative zero. See Sign and magnitude below.

There's a longer example in demo/, which `stet run demo/main.stet` runs from this folder.

## Layouts
The first line of a layout's text gives the frame's size, and each later line is a field. Lines end with LF or CR LF, and `#` starts a comment.

- **Names** have to be distinct. They're compared exactly, so `Leak` and `leak` are two fields. A name can't have any of these *invisible characters*: U+0000 to U+001F, U+007F to U+00A0, U+00AD, U+2000 to U+200F, U+2028 to U+202F, U+205F to U+206F, U+3000 and U+FEFF.
- **Offset and width** count bits, and have to put the field inside the frame. Fields may leave gaps.
- **Sign** is `unsigned`, for 1 to 63 bits, `signed`, for 1 to 64 bits of two's complement, or `sign-magnitude`, for 1 to 64 bits.
- **Order** is `big` or `little`, and may be left out. See Orders below.
- **Coefficients** are decimal integers, from the constant term up, and there have to be at least two. If the plain number is n, then `5 3 2 / 16` means (5 + 3·n + 2·n²) / 16, `0 1` gives n itself, and `7 0` is the constant 7.
- **The denominator** is a power of two up to 2^62, and is 1 if it's left out. It divides every coefficient, so for an offset of -40 and a scale of 1/2, write `-80 1 / 2`.

The polynomial is worked out as `(c2 * n + c1) * n + c0`, and is then divided. Each product and sum has to fit a signed 64-bit integer, even if the quotient would, for every n that the field's bits can stand for. Otherwise the field is refused, and the error gives the lowest n that overflows, as in `field depth_mm: calibrating the raw value 2097152 would overflow 64 bits`.

Two ways of writing a line would mislead its reader, so such a line can't be read:
- A `/` can't touch the last coefficient if an earlier one isn't 0, since `-40 1/2` looks as if only the 1 were divided. `0 1/2` is fine, and so is any `/` with a space or a tab before it.
- A coefficient can't have a leading zero, which catches numbers with a space in them, such as `1 000` and `6 050`. Other numbers may have leading zeros.

A program can also give a layout as a list of `Field`. The same rules apply, apart from those last two.

### Orders
A field's offset is counted in its own order.
- In `big` order, bit 0 is the most significant bit of the first byte, and a field's most significant bit is at its offset.
- In `little` order, bit 0 is the least significant bit of the first byte, and a field's least significant bit is at its offset. A sign bit comes last. This is how most microcontrollers send a number.

Here is a field of 10 bits at offset 2, in each order. `A` is its most significant bit, and `J` its least. Each byte is drawn with its most significant bit on the left.

```text
                     first byte                second byte
big     position     0  1  2  3  4  5  6  7    8  9 10 11 12 13 14 15
        field        .  .  A  B  C  D  E  F    G  H  I  J  .  .  .  .

little  position     7  6  5  4  3  2  1  0   15 14 13 12 11 10  9  8
        field        E  F  G  H  I  J  .  .    .  .  .  .  A  B  C  D
```

A field of whole bytes that starts on a byte has the same offset in either order.

In a text, the frame's line may end with an order, which is that of every field that gives none. Without one, it's `big`. A field gives its own between its sign and its coefficients:

```text
frame 4 bytes little
battery_mv  0   12  unsigned     0 6600 / 4096
pressure    16  16  signed  big  0 1
```

In a list, write `Field { name: "count", offset: 0, width: 16, order: :little }`, or leave `order` out for `:big`. Either way, `layout.fields[index].order` is the `Order` that a field ended up with.

Fields of the same order may overlap. Fields of the two orders may share a byte, but not a bit. Four `big` bits at offset 0 and four `little` bits at offset 4 are both the high half of the first byte. So the later field is refused, and the error names the first field that it shares a bit with, as in `field lo: it shares bits with hi, which has the other order`.

### Sign and magnitude
A `sign-magnitude` field's most significant bit is its sign, in either order, and its other bits are its magnitude. Its plain number is the magnitude if the sign bit is 0, and minus the magnitude if it's 1. So `air_dc 16 16 sign-magnitude 0 1` reads 80 65 as -101. Eight bits stand for -127 to 127, so `pack` refuses -128.

Such a field has two zeros, and both have the plain number 0. So that `pack` can give the original bits back, the one with its sign bit set has the raw value `beacon.negative_zero`, which is -2^63 at every width.

| Bits | Raw value | Plain number | Value, with the coefficients `7 2` |
|-|-|-|-|
| 05 | 5 | 5 | 17 |
| 85 | -5 | -5 | -3 |
| 00 | 0 | 0 | 7 |
| 80 | `negative_zero` | 0 | 7 |

In a list, write `Field { name: "air_dc", offset: 16, width: 16, is_sign_magnitude: true }`. However a layout was loaded, `layout.fields[index].is_sign_magnitude` says whether a field is of this kind. `is_signed` means two's complement, so such a field ignores it, and one from a text has it false.

## Calls
| Call | What it does | It fails with |
|-|-|-|
| `Layout.parse(text)` | Loads a layout from text | `SyntaxError`, `FieldError` |
| `Layout.new(frame_size, fields)` | Loads one from a list of `Field` | `FieldError` |
| `layout.index_of(name)` | Finds a field's index in `layout.fields` and in a record's lists, or returns none | |
| `layout.new_record()` | Allocates a record | |
| `layout.unpack(frame, edit record)` | Fills `record.raw`, `record.numbers` and `record.values` | `WrongFrameSize` |
| `layout.pack(index, raw, edit frame)` | Writes one field's raw value into a frame, in that field's order | `WrongFrameSize`, `RawOutOfRange` |

A `SyntaxError` gives the number of the first line that can't be read, and the field's name if the fault is in a field's columns. It's reported even if a field above that line is unsafe. A `FieldError` names the first field at fault, and gives one of its problems.

A new record holds zeros, which aren't calibrated values. `unpack` and `pack` refuse a frame that's too long as well as one that's too short, so slice off any header or checksum that the layout doesn't count. A call that fails changes nothing.

An error's message spells out each invisible character, in the form `<U+200B>`. The error's `name` stays as it was written, so print the error and not its parts.

Two mistakes of the caller's panic: a record that was made for a different number of fields, and an index that no field has. And `frame_size` is a `Size`, so a number from outside needs `Size.of` first, or a negative one panics in your call of `Layout.new`.

A program that says `must not panic` can be released with the package. Its release has to prove that it makes neither mistake, which it can if its record comes from the same layout's `new_record`, and its index from `index_of`. There are two such programs in slow/unattended.sh.

## Limits
- **Nothing checks that a layout matches the transmitter.** A mistyped offset can load, and since fields may overlap, packing one can change the reading of another of the same order.
- **A text that's cut short can load, and misread its last field.** If `0 6600 / 4096` is cut after `/ 4`, its readings are 1,024 times too large. So replace a layout's file whole, by writing a new file and renaming it.
- **Indexes and records belong to one layout,** so get them again after a reload. Nothing notices a record from another layout that has as many fields, and an old index may now be another field's.
- **Only `#` starts a comment.** A field's line with `;` or `//` stuck to its front still loads, with that as part of its name.
- **A space in a number isn't always caught.** `6 600` can't be told from two coefficients, so it loads as 6 and 600.
- **Names that look alike can both load.** Nothing is caught beyond the list of invisible characters.
- **`index_of` searches the fields one by one,** so look names up once, before the receiving loop.
- **Speed depends on the machine.** On one core, bench/ has taken 35 to 44 ns to unpack and calibrate the demo's seven fields, in either order, and about a fifth longer if they're all `sign-magnitude`. To time your own machine, run `stet build bench/main.stet -o tmp/bench`, and then `tmp/bench`.
- **Some polynomials are slow to check.** A layout of 100,000 fields in mixed orders loads in under a second, whatever the size of its frame, and usually in about 50 ms. That second doesn't cover many polynomials that just touch the 64-bit limit. The slowest that's known is a parabola whose peak does, which takes about 15 ms, and 100 such parabolas took 1.4 s.

## What's proved
`stet prove --thorough` proves these for every input.

Safety:
- No frame can make an accepted layout overflow 64 bits at any step.
- No input makes the package panic, apart from the caller's two mistakes under Calls.
- `unpack`, which also calibrates, never allocates or frees memory, even when it refuses a frame. Nor does getting a plain number from the record.
- No error's message has an invisible character.

Loading, from a list or a text:
- Loading always finishes.
- A list of fields is accepted exactly when it follows the rules under Layouts, including those on overflow and shared bits.
- A `FieldError` names the first field at fault, and a problem that this field really has. The number in an overflow is the lowest one, and the other field in a shared bit is the first one.
- An invisible character is reported ahead of a field's other problems, and the error gives the first one in the name. A repeated name comes next. A shared bit is reported if the field's name, width and place are good, even if its calibration isn't.

Reading a text:
- The layout has just the frame size and the fields that the text gives, in the same sequence, with the same names, numbers, signs and orders. They're accepted or refused as the same list would be.
- You get a `SyntaxError` exactly when the text can't be read as a frame size and then fields, and it has the right line and name. That includes the two misleading ways of writing a line.

Unpacking:
- `index_of` finds the one field that has exactly that name, and returns none only if there's no such field.
- All three lists of a new record hold zeros.
- `unpack` accepts exactly the frames of the layout's size.
- Each field's plain number, calibrated value and raw value are as this page describes them, in either order and with any sign. None of the three depends on any bits but the field's own, or on what the record held before.

Packing:
- `pack` accepts exactly the raw values that the field's width and sign permit, in a frame of the right size.
- In such a frame, packing an unpacked raw value always succeeds, and gives the field its original bits, even those of a negative zero. Unpacking a value that was packed gives that value.
- Packing leaves the frame's other bits alone, so it never changes the reading of a field of the other order.
- When `pack` or `unpack` refuses, neither the frame nor the record changes. The error has the right two sizes, or the field's name and the refused value.

The proofs assume that Stet's own libraries are right, and that memory doesn't run out. That `unpack` never allocates or frees is checked on this project's own build. To have it checked in your program too, put `claim never allocates` and `claim never frees` on your function that calls `unpack`. A JavaScript build doesn't check them.

## What's only tested
`stet test --thorough --scripts` runs all but the last of these.
- The proofs about a text start from its lines and words. It's only tested that a text is split into those as an operator would expect, with any mix of spaces, tabs, comments, LF and CR LF, and that no other line break can hide a field.
- The wording of errors is only tested. That includes the reason that a `SyntaxError` gives, and how an invisible character is spelled out.
- Where a field has several problems, which one is reported is only tested, unless it's an invisible character, a repeated name or a shared bit.
- The speed of loading is only tested, on 100,000 fields in mixed orders and on polynomials with a peak at the limit.
- The caller's two mistakes are checked at run time, and it's tested that each one panics.
- It's only tested that a program which says `must not panic` can be released with the package. That test is slow/unattended.sh, which CI doesn't run, so run it after changing a claim or a `require`.

## Where things are
- beacon.stet has the public types and calls, with their claims, and core/rules.stet defines the terms that those claims use.
- The rest of core/ reads a layout's text, checks its fields, and does the work on bits and polynomials. A module's own tests are beside it.
- proved.stet has the proved rules that span several calls.
- test/ has the tests of the public calls, in a file for each subject, with the slow model in plain.tests. Its two .stet files are scripts that try the largest layouts.
