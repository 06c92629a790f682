# Notes

## Rules that must always hold
1. My value and all the parts of its uncertainty end at the same decimal place, even when rounding carries into a new digit.
2. An uncertainty, or a part of one, that isn't zero never prints as zero.
3. My total uncertainty has the significant digits that I asked for, unless my limit on decimals leaves it fewer, and trailing zeros are kept.
4. What's printed is my own number, rounded once, in decimal.
5. An exponent or a prefix never changes the quantity, and one that's chosen for me never adds zeros that weren't measured.
6. Every row of a column has the same exponent, and keeps its own precision.
7. A prefix is only ever written on a unit.
8. An exponent or a prefix never adds zeros to an exact zero.
9. The total is the exact root of my own unrounded parts, rounded once.
10. When the parts are written, none is left out or given another's label.
11. A limit on decimals never adds a decimal, and changes nothing in a measurement that's already within it.
12. A float of either size gives the same answer as the text that it prints as.

## Other rules
- An exact zero is one whose value and every side were given as zero. Under any exponent but 0, it's a bare `0 ± 0` or `0(0)`, with a `0` for each part, however many decimals it was given with, and in text cells the `0` is in the ones place. Where the exponent is 0, it keeps its decimals, as in `0.00 ± 0.00`.
- Any other value with no uncertainty keeps the digits that it was given with, as in `1.50 ± 0.00`.
- The smaller nonzero side of a lopsided uncertainty sets the decimal place, so the larger may show more digits than the policy asks for, as in `10.000 +5.000/-0.003`.
- The total sets the decimal place as a single uncertainty would, and the parts end there, so a part may show fewer digits than the policy asks for. If a nonzero side of a part would round to zero there, they all end at the first finer place where none does, as in `512.35 ± 12.30 ± 0.04`.
- A limit on decimals, from 0 to 255, counts them in the numbers as they were given, before any exponent or prefix. A measurement that would end past the limit ends at it, even after a carry. Each row of a column is limited by itself, and a value with no uncertainty isn't limited.
- If a nonzero side that's written would round to zero at the limit, every number ends at the first finer place where none does, so with a limit of 2, 12.3446 ± 0.0023 is `12.345 ± 0.002`. A small part can take its measurement past the limit, while their total alone stays within it.
- Ties and rounding up apply to each part and to the total. A total that's written alone has no label.
- Parts are written in the order that they were given, even one that's zero. In plus-minus notation a label follows its part in parentheses, and in parenthesized notation it's left out.
- A measurement needs at least one part, and no two may have the same label. A label that's empty or all whitespace is no label.
- In HTML's plus-minus notation, a no-break space precedes each lopsided part but the first. A label is escaped, and any spaces inside it stay as they are.
- In plus-minus text cells, each part starts after the widest of the parts before it in any row. A character of ambiguous width takes one column, an emoji two, and a control character none. Parenthesized cells have no spaces between parts.
- The `plus` and `minus` of a measurement with several parts are those of its first part.
- A side that's zero is written as zero, as in `25.000 +0.021/-0.000`. Two sides that round alike are written once, with ±.
- A value that rounds to zero has no minus sign.
- A 32-bit 2.675 is a tie, as a 64-bit one is. A 64-bit float keeps all of its digits, even if it was made from a 32-bit one. Any `Int` that's passed for a float counts as the nearest 64-bit one, and a bare whole number that's too large for an `Int` has to be written as `1e20`.
- Whitespace around a number is ignored. A decimal comma or a thousands separator is refused.
- Text may have 5,000 digits unless the caller allows more. A far-off `:fixed(n)` or `Number(…)` has no limit.
- In parentheses an uncertainty has no decimal point, so 12.3 ± 1.2 is `12.3(12)`.
- An exponent goes by the largest of the numbers that are written, and in a column by the largest row. An exact zero has no say.
- An exponent of 0 isn't written.
- Engineering notation is a choice of exponent, which goes with either notation. It never pads, so 470 ± 50 at one digit is `(0.47 ± 0.05) × 10³`.
- With no unit, `:prefix` writes just what `:engineering` does, as in `(12.3 ± 1.2) × 10⁻³`.
- Units go by their spelling, so `g` is always grams.
- A compound unit takes its prefix on the first symbol, as in `km/s`. It keeps an exponent if that symbol has a power.
- After that symbol, any run of whitespace counts as one space, and spaces beside `/`, `·`, `⋅`, `*` or `×` make no difference. The last four all multiply, and the unit takes a prefix if a letter or a parenthesis follows, even in an unknown word as in `N·foo`. So `m × 10³` and `m ** 2` keep an exponent. A `/` divides by whatever follows it, as in `mg/100 g`, but `m/` keeps an exponent.
- If a space or a dot follows that symbol, the unit takes a prefix only if each word before any `/` or `per` is a known unit, as in `kN m`, or is `rms`, `ac` or `dc`. So `m (squared)` and `g force` keep an exponent, and so does a dotted abbreviation such as `s.d.`, even in `s.d.·m`.
- Plain text uses the ASCII hyphen for minus. HTML uses U+2212, and no-break spaces.
- With `:ascii`, micro is `u`. The unit is always written as it was given.
