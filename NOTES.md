# Notes

## Open questions
SPEC.md is a short brief. These are the places where it could be read another way, and what was chosen.

- **Which side of a lopsided uncertainty sets the decimal place?** The smaller nonzero one, so that neither side vanishes or is inflated. The larger side may then show more digits than the policy asks for, as in `10.000 +5.000/-0.003`.
- **Is engineering notation a third notation, or a choice of exponent?** A choice of exponent, which goes with both the plus-minus and the parenthesized form.
- **May engineering notation pad with zeros that aren't significant?** No. 470 ± 50 at one digit is `(0.47 ± 0.05) × 10³`, though its first digit is then after the point.
- **May a prefix stand alone?** With `:prefix` and no unit it does, as in `(47.12 ± 0.12) k`. That suits a count, or a caller who adds the unit later. But 0.0123 ± 0.0012 with no unit is then `(12.3 ± 1.2) m`, exactly as 12.3 ± 1.2 meters is, which strains rule 5. An exponent in its place would be safer.
- **How many zeros should an exact zero have in a column?** It keeps its place, like any other row. So beside 1.989e30, a `0` has 30 zeros after the point, and widens every cell. Beside 4e-9, a `0.00` is just `0`. Always writing `0 ± 0` would be tidier, but would drop the zeros that it was given with.
- **How long may a number be?** The brief gives no limit, but the 12 characters of `1e2000000000` could ask for gigabytes of output. So reading text has a `max_digits` option, which is 5,000 unless the caller raises it.

## Rules that must always hold
1. My value and its uncertainty end at the same decimal place, even when rounding carries into a new digit.
2. An uncertainty that isn't zero never prints as zero.
3. My uncertainty has the significant digits that I asked for, and trailing zeros are kept.
4. What's printed is my own number, rounded once, in decimal.
5. An exponent or a prefix never changes the quantity, and one that's chosen for me never adds zeros that weren't measured.
6. Every row of a column has the same exponent, and keeps its own precision.

## Other rules
- A value with no uncertainty keeps the digits that it was given with, as in `1.50 ± 0.00`.
- A side that's zero is written as zero, as in `25.000 +0.021/-0.000`. Two sides that round alike are written once, with ±.
- A value that rounds to zero has no minus sign.
- A float counts as the decimal that it prints as, so 2.675 is a tie.
- Whitespace around a number is ignored. A decimal comma or a thousands separator is refused.
- In parentheses an uncertainty has no decimal point, so 12.3 ± 1.2 is `12.3(12)`.
- An exponent goes by the largest of the rounded value and its uncertainties, and in a column by the largest row. An exact zero has no say.
- An exponent of 0 isn't written.
- A compound unit takes its prefix on the first symbol, as in `km/s`. It keeps an exponent if that symbol has a power.
- If a space or a dot follows that symbol, the unit takes a prefix only if each word before any `/` or `per` is a known unit, as in `kN m`, or is `rms`, `ac` or `dc`. So `m (squared)` and `g force` keep an exponent, and so does a dotted abbreviation such as `s.d.`.
- Plain text uses the ASCII hyphen for minus. HTML uses U+2212, and no-break spaces.
- With `:ascii`, micro is `u`. The unit is always written as it was given.
