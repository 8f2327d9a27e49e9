# Reviews

## 2027-01-07, at e2ec34d
**No bug found.**

### What was tried
The first four went through a separate program that added the package with `stet add`.
- 40,000 random layout texts, against a model in Python with exact integers. They had all three signs, both orders, widths from 1 to 64, ties in rounding, negative zeros, and polynomials at or one past either limit. Each of the 22,433 that loaded was loaded again as a list, unpacked into a used record and packed into a frame of opposite bits. Every raw value, reading, packed frame and refusal agreed.
- About 50 odd texts: two layouts in one, byte order marks, stray line breaks, names such as `frame` and `a/b`, misspelled signs, misplaced orders, and numbers at the ends of their range.
- Large and slow input. 100,000 fields in mixed orders loaded in under 0.2 s, however far apart, and a million in under 1 s. A million coefficients took 53 ms. No polynomial with a peak at the limit, of degree 2 to 6 or 8, took over 23 ms.
- A caller's own `claim never allocates` and `claim never frees` are proved. A layout works as a constant, and a caller can't edit a loaded layout or a record. README.md's example prints what it says.
- The demo and bench/ run, and the package's tests pass as JavaScript and as Wasm.

### For the owner to decide
These follow README.md and NOTES.md, but could hurt a user. The worst is first.
1. **A negative zero's raw value is -2^63** (NOTES.md's open question). With `t 0 16 sign-magnitude 0 1`, the frame 80 00 has the right value, 0. But in the caller, `record.raw[0] + 5` gave -9223372036854775803, and `record.raw[0].abs()` panicked. So one frame from a sensor near zero could end a receiving loop. Should a record also offer the plain number?
2. **A record can be filled by one layout and read by another,** if they have the same number of fields. With `mv` then `cc` in one, and `cc` then `mv` in the other, reading `mv` gave the 5 of `cc` in place of 4000, with no warning. A station that reloads its layout and keeps its old indexes would meet this. Should `unpack` refuse another layout's record?
3. **A space between thousands makes another coefficient.** `v 0 16 unsigned 0 6 600 / 4096` loads as a parabola, and reads 08 00 as 614403, where `0 6600 / 4096` gives 3300. `0 1 000` loads as `0 1`. A comma is refused. The first can't be told from a real parabola, but should a leading zero be refused?
4. **Fields of one order may overlap, so a mistyped offset or width loads.** With `a 0 12` and `b 8 8`, packing 4095 into `a` and then 0 into `b` left `a` reading 4080. Should a field have to say that it overlaps?
5. **Names that look the same can both load:** `a` beside `a` followed by U+3164, an invisible character that isn't on the list, and `é` beside `e` followed by U+0301. `index_of` then finds only the one that's spelled as the caller spelled it.
6. **Slow fields add up.** 100 parabolas that just touch the limit took 1.7 s to load, so NOTES.md's second for 100,000 fields doesn't hold for those. It only matters if layouts come from strangers.

## 2027-01-07, a second review, at 1cfa878
**No bug found.** The code is the same as at the review above, so this one looked elsewhere.

### What was tried
All of it went through separate programs that added the package with `stet add`.
- 12,000 random layouts against an exact model in Python, in a caller's release build, and in development builds as JavaScript and Wasm. Widths, coefficients and denominators leaned toward 32, 53 and 64 bits. Each frame was also read as a slice of a larger buffer, and packed between guard bytes, with raw values at and past each limit. All three builds agreed with the model, as they did for offsets up to 2^59 - 8.
- The demo's layout, cut short at every character. About 50 more odd texts, with fractions, other styles of comment, pasted diffs, wrapped lines, control characters, and numbers in other notations.
- 2,800 polynomials of degree 2 to 30, most with one or several peaks or troughs at a limit. None took over 30 ms, and a million coefficients took under 70 ms. 100,000 names of 1,000 bytes, or 20 million blank lines, loaded in under a second.
- 64 tasks that shared a layout, a record as a constant, a copied record, and a list that was changed after loading. None affected another. A caller can't give `Layout` or `Record` a format, to decode one unchecked.
- `stet release` of the package, and of callers with each rule about panics. bench/ is about as fast in a caller as in the package. But it took 39 to 61 ns a frame on this machine, where README.md says 20 to 30.

### For the owner to decide
None of these breaks SPEC.md, README.md or NOTES.md, but each could hurt a user. The worst is first.
1. **A layout that's cut short can load, and give wrong readings.** Of the 558 ways to cut demo/buoy.layout, 215 load, and 41 of those misread their last field. Cut after `0 6600 / 4`, it reads the demo's first `battery_mv` as 3796650 in place of 3708. A station that reloads a file while it's being copied could meet this. Should there be a way to mark a layout's end?
2. **A fraction that looks like one coefficient divides them all.** `t 0 16 unsigned -40 1/2` reads 00 64 as 30, which is (-40 + 100) / 2. An operator who copied "offset -40, scale 1/2" from a data sheet expects 10. Should a `/` with no spaces around it be refused, at least when the constant term isn't 0?
3. **A program that says `must not panic` can't be released with the package.** `fn main() { _ = Layout.parse("frame 1 byte") }` is refused with "`parse` may panic", for a guard at beacon.stet:153. So are `unpack` (core/calibration.stet:61) and `pack` (beacon.stet:273). Neither `--thorough` nor `stet prove deps` helped. No panic was seen, and such a program is proved if it's inside the package's folder, so this may be a limit of Stet's. A caller's `claim never panics` over all three calls is proved, and `must only panic explicitly` works too. Should README.md say so, or the package be made to pass?
4. **Looking up every name takes quadratic time.** Calling `index_of` once for each of 100,000 fields took 24 s, though such a list loads in about 30 ms. It only matters for layouts that are far larger than a buoy's.
5. **A field can be commented out, or left in, by accident.** `#1 0 8 unsigned 0 1` is a comment, so that field is missing, while `;old 0 8 unsigned 0 1` and `//a 0 8 unsigned 0 1` load as fields. U+001E, which some tools take for a line break, hides a field that follows it in a comment.
6. **Errors repeat control characters as they were written.** The text of the error for a name with ESC `[2K` or U+202E in it has those characters, and so does that for a bad sign. Printed on a terminal, they could erase or reverse the message.
7. **The error for a width doesn't mention `sign-magnitude`.** `a 0 65 sign-magnitude 0 1` gets "from 1 to 63 bits, or to 64 if the field is signed", so an operator may think that 64 is only for `signed`.
