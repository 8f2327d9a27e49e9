# Reviews

## 2027-01-07, at e2ec34d
**No bug found.**

### What was tried
The first four went through a separate program that added the package with `stet add`.
- 40,000 random layout texts, against a model in Python with exact integers. They had all three signs, both orders, widths from 1 to 64, ties in rounding, negative zeros, and polynomials at or one past either limit. Each of the 22,433 that loaded was loaded again as a list, unpacked into a used record and packed into a frame of opposite bits. Every raw value, reading, packed frame and refusal agreed.
- About 50 odd texts: two layouts in one, byte order marks, stray line breaks, names such as `frame` and `a/b`, misspelled signs, misplaced orders, and numbers at the ends of their range.
- Large and slow input. 100,000 fields in mixed orders loaded in under 0.2 s, however far apart, and a million in under 1 s. A million coefficients took 53 ms. No polynomial with a peak at the limit, of degree 2 to 6 or 8, took over 23 ms.
- A caller's own `claim never allocates` and `claim never frees` are proved. A layout works as a constant, and a caller can't edit a loaded layout or a record. README.md's example prints what it says.
- The demo and bench/ run, and the package's tests pass as JavaScript and as Wasm.

### For the owner to decide
These follow README.md and NOTES.md, but could hurt a user. The worst is first.
1. **A negative zero's raw value is -2^63** (NOTES.md's open question). With `t 0 16 sign-magnitude 0 1`, the frame 80 00 has the right value, 0. But in the caller, `record.raw[0] + 5` gave -9223372036854775803, and `record.raw[0].abs()` panicked. So one frame from a sensor near zero could end a receiving loop. Should a record also offer the plain number?
2. **A record can be filled by one layout and read by another,** if they have the same number of fields. With `mv` then `cc` in one, and `cc` then `mv` in the other, reading `mv` gave the 5 of `cc` in place of 4000, with no warning. A station that reloads its layout and keeps its old indexes would meet this. Should `unpack` refuse another layout's record?
3. **A space between thousands makes another coefficient.** `v 0 16 unsigned 0 6 600 / 4096` loads as a parabola, and reads 08 00 as 614403, where `0 6600 / 4096` gives 3300. `0 1 000` loads as `0 1`. A comma is refused. The first can't be told from a real parabola, but should a leading zero be refused?
4. **Fields of one order may overlap, so a mistyped offset or width loads.** With `a 0 12` and `b 8 8`, packing 4095 into `a` and then 0 into `b` left `a` reading 4080. Should a field have to say that it overlaps?
5. **Names that look the same can both load:** `a` beside `a` followed by U+3164, an invisible character that isn't on the list, and `é` beside `e` followed by U+0301. `index_of` then finds only the one that's spelled as the caller spelled it.
6. **Slow fields add up.** 100 parabolas that just touch the limit took 1.7 s to load, so NOTES.md's second for 100,000 fields doesn't hold for those. It only matters if layouts come from strangers.
