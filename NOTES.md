# Notes

## Rules that must always hold
1. My value and all the parts of its uncertainty end at the same decimal place, even when rounding carries into a new digit.
2. An uncertainty, or a part of one, that isn't zero never prints as zero.
3. My total uncertainty has the significant digits that I asked for, unless my limit on decimals leaves it fewer, and trailing zeros are kept.
4. What's printed is my own number, rounded once, in decimal.
5. An exponent or a prefix never changes the quantity, and one that's chosen for me never adds zeros that weren't measured.
6. Every row of a column has the same exponent, and keeps its own precision.
7. A prefix is only ever written on a unit.
8. An exponent or a prefix never adds zeros to an exact zero.
9. The total is the exact root of my own unrounded parts, rounded once.
10. When the parts are written, none is left out or given another's label.
11. A limit on decimals never adds a decimal, and changes nothing in a measurement that's already within it.
12. A float of either size gives the same answer as the text that it prints as.

## Other rules
- A decimal comma or a thousands separator is refused.
- A label that's empty or all whitespace is no label.
- A side that's zero is written as zero, as in `25.000 +0.021/-0.000`, and a value that rounds to zero has no minus sign.
- In parentheses an uncertainty has no decimal point, so 12.3 ± 1.2 is `12.3(12)`.
- An exponent goes by the largest number that's written, and in a column by the largest row. An exact zero has no say, and an exponent of 0 isn't written.
- An engineering exponent goes up where it would otherwise pad, so 470 ± 50 at one digit is `(0.47 ± 0.05) × 10³`.
- Whether a compound unit takes a prefix depends on what follows its first symbol. Any run of whitespace there counts as one space, and spaces beside a sign make no difference.
  - After `/` or `per`, anything may follow, but `m/` keeps an exponent.
  - After `·`, `⋅`, `*` or `×`, a parenthesis or any word may follow, as in `N·foo`. So `m × 10³` and `m ** 2` keep an exponent.
  - After a space or a dot, each word before any `/` or `per` has to be a known unit, as in `N m`, or `rms`, `ac` or `dc`. So `m (squared)` and `g force` keep an exponent, and so does a dotted abbreviation such as `s.d.`, even in `s.d.·m`.
- In plus-minus text cells, each part starts after the widest of the parts before it in any row. A character of ambiguous width takes one column, an emoji two, and a control character none. Parenthesized cells have no spaces between parts. In either, a bare exact zero is in the ones place.
- Plain text uses the ASCII hyphen for minus, and with `:ascii` the prefix micro is `u`.
- HTML uses U+2212 for minus, and no-break spaces except inside a label or a unit. In plus-minus notation, one precedes each lopsided part but the first.
