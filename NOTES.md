# Notes

## Open questions
- **Which way are bits numbered?** SPEC.md doesn't say. Bit 0 is the most significant bit of the frame's first byte, and a field's most significant bit comes first, as in most telemetry standards. A transmitter that sends the lowest bit first would need an option in the layout.
- **Does "64 bits" mean signed?** It's taken to mean -2^63 to 2^63 - 1, for raw values too. So an unsigned field has at most 63 bits, and a signed one 64.
- **Which are the "intermediate steps"?** They're taken to be each product and each sum of Horner's rule, `(c2 * raw + c1) * raw + c0`. So the numerator has to fit before it's divided, even if the quotient would.
- **May fields overlap?** They may, so that a layout can give a status word and its flags, or one count in two units. So a mistyped offset is only caught if the field leaves the frame.
- **Should a single coefficient be refused?** It's accepted, as a constant. So `6600 / 4096`, written for `0 6600 / 4096`, reads 2 in every frame, with no error. Refusing it would catch that slip, and a constant could still be written as `6600 0`.
- **Should a name with an invisible character be refused?** It's accepted. So a line that's indented with a no-break space has that in its name, `index_of` doesn't find the name as it looks, and a repeated name isn't caught. Refusing needs a list of the characters that a name may have.

## Rules that must always hold
1. Once a layout is accepted, no frame can make its calibration overflow 64 bits, at any step.
2. A layout that can't be used safely is rejected when it's loaded, and the error names the field. A safe one isn't turned away.
3. A calibrated value is the exact value of the polynomial, rounded to the nearest whole number, with halves going away from zero.
4. A field's raw value comes from its own bits, and never from outside the frame.
5. Packing an unpacked raw value gives the original bits, and disturbs no others.
6. Unpacking and calibrating a frame never allocates or frees memory.

## Other rules
- A frame that's longer than its layout is refused, like one that's too short. A caller slices off any header or checksum that the layout doesn't count.
- If `pack` is given both a frame of the wrong size and a raw value that doesn't fit, it reports the size.
- Names are compared exactly, so `Leak` and `leak` are two fields. In a layout's text, a name can't contain an ASCII space, a tab or `#`.
- A layout's text is read to its end before any field is checked, so a line that can't be read is reported ahead of an unsafe field above it.
- A layout's text may have Windows line endings and a byte order mark. Any other line break (a lone carriage return, a vertical tab, a form feed, U+0085, U+2028 or U+2029) is a `SyntaxError`, even in a comment. But carriage returns and form feeds at the start or the end of a line are ignored.
- A layout with no fields is accepted.
- Only the first field at fault is reported. If it has several problems, the error gives the first of: a repeated name, its width, its place in the frame, no coefficients, its denominator, an overflow.
- An overflow error gives the lowest raw value that overflows.
- A new record holds zeros, which aren't calibrated values.
