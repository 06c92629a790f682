# Notes

## Open questions
None.

## Rules that must always hold
1. My value and its uncertainty end at the same decimal place, even when rounding carries into a new digit.
2. An uncertainty that isn't zero never prints as zero.
3. My uncertainty has the significant digits that I asked for, and trailing zeros are kept.
4. What's printed is my own number, rounded once, in decimal.
5. An exponent or a prefix never changes the quantity, and one that's chosen for me never adds zeros that weren't measured.
6. Every row of a column has the same exponent, and keeps its own precision.
7. A prefix is only ever written on a unit.
8. An exponent or a prefix never adds zeros to an exact zero.

## Other rules
- An exact zero is one whose value and both sides were given as zero. Under any exponent but 0, it's a bare `0 ± 0` or `0(0)`, however many decimals it was given with, and in text cells the `0` is in the ones place. Where the exponent is 0, it keeps its decimals, as in `0.00 ± 0.00`.
- Any other value with no uncertainty keeps the digits that it was given with, as in `1.50 ± 0.00`.
- The smaller nonzero side of a lopsided uncertainty sets the decimal place, so the larger may show more digits than the policy asks for, as in `10.000 +5.000/-0.003`.
- A side that's zero is written as zero, as in `25.000 +0.021/-0.000`. Two sides that round alike are written once, with ±.
- A value that rounds to zero has no minus sign.
- A float counts as the decimal that it prints as, so 2.675 is a tie.
- Whitespace around a number is ignored. A decimal comma or a thousands separator is refused.
- Text may have 5,000 digits unless the caller allows more. A far-off `:fixed(n)` or `Number(…)` has no limit.
- In parentheses an uncertainty has no decimal point, so 12.3 ± 1.2 is `12.3(12)`.
- An exponent goes by the largest of the rounded value and its uncertainties, and in a column by the largest row. An exact zero has no say.
- An exponent of 0 isn't written.
- Engineering notation is a choice of exponent, which goes with either notation. It never pads, so 470 ± 50 at one digit is `(0.47 ± 0.05) × 10³`.
- With no unit, `:prefix` writes just what `:engineering` does, as in `(12.3 ± 1.2) × 10⁻³`.
- Units go by their spelling, so `g` is always grams.
- A compound unit takes its prefix on the first symbol, as in `km/s`. It keeps an exponent if that symbol has a power.
- If a space or a dot follows that symbol, the unit takes a prefix only if each word before any `/` or `per` is a known unit, as in `kN m`, or is `rms`, `ac` or `dc`. So `m (squared)` and `g force` keep an exponent, and so does a dotted abbreviation such as `s.d.`.
- Plain text uses the ASCII hyphen for minus. HTML uses U+2212, and no-break spaces.
- With `:ascii`, micro is `u`. The unit is always written as it was given.
