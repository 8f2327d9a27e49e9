# Notes

## Open questions
None.

## Rules that must always hold
1. Once a layout is accepted, no frame can make its calibration overflow 64 bits, at any step.
2. A layout that can't be used safely is rejected when it's loaded, and the error names the field. A safe one isn't turned away. A field counts as one that can't be used safely if it has fewer than two coefficients, has an invisible character in its name, or shares a bit with an earlier field of the other order. The one exception is a text that rule 12 refuses.
3. A calibrated value is the exact value of the polynomial, rounded to the nearest whole number, with halves going away from zero.
4. In either order, a field's raw value comes from exactly its own bits, and never from outside the frame.
5. In either order, packing an unpacked raw value gives the original bits, and disturbs no others. That includes a `sign-magnitude` field's negative zero.
6. Unpacking and calibrating a frame never allocates or frees memory.
7. No accepted layout, however it was loaded, has a field with fewer than two coefficients, or a name with one of the invisible characters that README.md lists.
8. No accepted layout, however it was loaded, has a `big` field and a `little` field that share a bit.
9. A layout that gives no order is `big` throughout, so one that was written before there were orders still loads, and gives the same readings, unless rule 12 refuses it.
10. In either order, a `sign-magnitude` field's value is the exact, rounded value of its polynomial at the number that its bits stand for. That's the magnitude if the most significant bit is 0, and minus the magnitude if it's 1.
11. A field is `sign-magnitude` only if its line or its list says so, so a layout that was written before there were such fields still loads, and gives the same readings, unless rule 12 refuses it.
12. No accepted text has a `/` that touches the coefficient before it, if an earlier coefficient isn't 0. Nor has it a coefficient of two or more digits whose first is 0. This doesn't apply to lists.
13. A field's plain number is the number that its bits stand for, and getting it never allocates or frees memory.
14. No error's message has one of the invisible characters that README.md lists.

## Other rules
- "64 bits" means -2^63 to 2^63 - 1, for raw values too. The steps that have to fit are those of Horner's rule, so a numerator has to fit before it's divided, even if the quotient would.
- A frame that's longer than its layout is refused, like one that's too short. A caller slices off any header or checksum that the layout doesn't count.
- If `pack` is given both a frame of the wrong size and a raw value that doesn't fit, it reports the size.
- Names are compared exactly, so `Leak` and `leak` are two fields. In a layout's text, a name can't contain an ASCII space, a tab or `#`.
- A layout's text is read to its end before any field is checked, so a line that can't be read is reported ahead of an unsafe field above it.
- A layout's text may have Windows line endings and a byte order mark. Any other line break (a lone carriage return, a vertical tab, a form feed, U+0085, U+2028 or U+2029) is a `SyntaxError`, even in a comment. But carriage returns and form feeds at the start or the end of a line are ignored.
- An order is a whole word in lower case, and a line with a misspelled or second one can't be read. The rest of a field's line is read as if the order weren't there. So `a 0 8 signed little` can't be read, `a 0 8 signed little / 4` has too few coefficients, and `little/4` isn't an order.
- A line's coefficients are read from the left, then its `/`, then its denominator, and the first fault is reported. A word that isn't a 64-bit integer, such as `0x10` or `01.5`, is reported as that, and not for its leading zero.
- `big`, `little` and `sign-magnitude` may be the names of fields.
- A `sign-magnitude` field of one bit has a sign and no magnitude, so it always stands for 0.
- A layout with no fields is accepted.
- Only the first field at fault is reported. If it has several problems, the error gives the first of: an invisible character in its name, a repeated name, its width, its place in the frame, a bit that it shares with a field of the other order, fewer than two coefficients, its denominator, an overflow.
- An error for a shared bit is the later field's, and names the first of the earlier fields of the other order that it shares a bit with.
- An error for an invisible character gives the first such character in the name, as in `U+00A0`.
- A `SyntaxError`'s `reason` is part of its message, so invisible characters are spelled out there too.
- Invisible characters are welcome in a comment, unless they're line breaks. A line that has only Unicode spaces, such as a no-break space, is blank.
- An overflow error gives the lowest raw value that overflows.
- A layout of 100,000 fields in mixed orders loads in under a second, whatever the size of its frame. `little` fields unpack about as fast as `big` ones.
- A new record holds zeros, which aren't calibrated values.
