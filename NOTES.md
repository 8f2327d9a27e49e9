# Notes

## Open questions
None.

## Rules that must always hold
1. Once a layout is accepted, no frame can make its calibration overflow 64 bits, at any step.
2. A layout that can't be used safely is rejected when it's loaded, from a text or a list, and the error names the field. That includes a field that has fewer than two coefficients, has one of README.md's invisible characters in its name, or shares a bit with an earlier field of the other order. A safe layout isn't turned away, unless it's a text that rule 9 refuses.
3. In either order, a field's raw value and plain number come from exactly its own bits, and never from outside the frame. The plain number is the number that those bits stand for. For a `sign-magnitude` field, that's the magnitude if the most significant bit is 0, and minus the magnitude if it's 1.
4. A calibrated value is the exact value of the polynomial at the field's plain number, rounded to the nearest whole number, with halves going away from zero.
5. In either order, packing an unpacked raw value gives the original bits, and disturbs no others. That includes a `sign-magnitude` field's negative zero.
6. Unpacking a frame, calibrating it and getting a plain number never allocate or free memory.
7. A layout that gives no order is `big` throughout.
8. A field is `sign-magnitude` only if its line or its list says so.
9. No accepted text has a `/` that touches the coefficient before it, if an earlier coefficient isn't 0. Nor has it a coefficient of two or more digits whose first is 0. This doesn't apply to lists.
10. No error's message has one of README.md's invisible characters.
11. A program that says `must not panic` can be released with the package.

## Other rules
Reading a text:
- A name can't contain an ASCII space, a tab or `#`. `big`, `little` and `sign-magnitude` may be names.
- A text may begin with a byte order mark.
- Any line break but LF and CR LF (a lone carriage return, a vertical tab, a form feed, U+0085, U+2028 or U+2029) is a `SyntaxError`, even in a comment. But carriage returns and form feeds at the start or the end of a line are ignored.
- Other invisible characters are welcome in a comment. A line that has only Unicode spaces, such as a no-break space, is blank.
- An order is a whole word in lower case, and a line with a misspelled or second one can't be read. The rest of a field's line is read as if the order weren't there. So `a 0 8 signed little` can't be read, `a 0 8 signed little / 4` has too few coefficients, and `little/4` isn't an order.

Which fault is reported:
- If a field's line has several faults, the error gives the first of: a missing column, its sign, its offset, its width, its coefficients from the left, its `/`, its denominator. A word that isn't a 64-bit integer, such as `0x10` or `01.5`, is reported as that, and not for its leading zero.
- If a field has several problems, the error gives the first of: an invisible character in its name, a repeated name, its width, its place in the frame, a bit that it shares with a field of the other order, fewer than two coefficients, its denominator, an overflow.
- If `pack` is given both a frame of the wrong size and a raw value that doesn't fit, it reports the size.

Odd cases:
- A layout with no fields is accepted.
- A `sign-magnitude` field of one bit has a sign and no magnitude, so it always stands for 0.
- A `SyntaxError`'s `reason` is part of its message, so invisible characters are spelled out there too.
