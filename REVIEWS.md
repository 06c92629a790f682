# Reviews

## 2027-01-07, at 4be7dbb
One small bug, in which the quantity is still right. I found no wrong digit, panic or needlessly slow call.

### Bug
**A unit that's divided by a number doesn't get its prefix.**
- Input: `Measurement.parse("0.0123", "0.0012").round().to_text(Style { exponent: :prefix, unit: "g/100 g" })`
- Right answer: `(12.3 ± 1.2) mg/100 g`. NOTES.md says that a compound unit takes its prefix on the first symbol, and none of its exceptions applies. README.md falls back on an exponent for a unit that a prefix could distort, and this isn't one. `g per 100 g` and `g/(100 g)` do get the prefix.
- It wrote: `(12.3 ± 1.2) × 10⁻³ g/100 g`. So do `g/100g`, `g/24 h` and `L/100 km`, and the product `N×m`.

### For the owner to decide
These follow README.md or NOTES.md, but could hurt a user.
1. **A limit on decimals can be passed without warning.** This is the open question in NOTES.md. With a limit of 2, 12.3446 ± 0.0023 is `12.345 ± 0.002`, which the ticket's reports may not show. One tiny part is enough: 12.3446 with parts 0.5 and 0.00004 is `12.34460 ± 0.50000 ± 0.00004`. So is a tie: 12.3446 ± 0.005 is `12.34 ± 0.01`, but `12.345 ± 0.005` with ties to even.
2. **Units go by their spelling.** With `:prefix`, a mass-to-charge ratio of 1296.685 ± 0.012 in `m/z` is `(1.296685 ± 0.000012) km/z`. Celsius written as `C` becomes `kC`, and `s.d` without its last dot becomes `ms.d`.
3. **A large float with no uncertainty shows zeros that nobody measured,** since a float below 10²¹ prints in full. With `:scientific`, the float 4.7e18 ± 0 is `(4.700000000000000000 ± 0.000000000000000000) × 10¹⁸`. The text "4.7e18" gives `(4.7 ± 0.0) × 10¹⁸`, and the float 4.7e21 gives `(4.7 ± 0.0) × 10²¹`.
4. **A limit can add decimals to what's written,** since it's counted before the prefix, as the ticket asks. 0.47126 ± 0.0231 V is `(471 ± 23) mV` with no limit, and `(0.47 ± 0.02) V` with a limit of 2.
5. **Parenthesized notation drops labels.** Two rows that give `stat` and `syst` in opposite orders are `125.38(11)(8)` and `125.38(8)(11)`, and nothing says which is which.
6. **`Number(…)` has no limit on size.** A column of 1 ± 0.1 and a value of `Number(1, 1000000)` has a million digits in each number of the first row. Parsed text is limited, and can't do this.

### What I tried
All of it went through a separate program that imports the package.
- 220,000 measurements, against a new model in Python's exact fractions, with no difference. They were rich in ties, carries, zeros, PDG's edges and totals with exact roots. They covered each policy and style, limits from 0 to 255, lopsided sides, parts and totals, text and HTML, and columns of 0 to 5 rows with their headings and cells.
- 44 odd numbers: malformed text, Unicode digits and spaces, the edges of `max_digits`, exponents that overflow, and extreme floats. Also `Number(…)` at both ends of its exponent's range.
- About 65 spellings of units, and labels and units that look like HTML.
- Large input: a column of 200,000 rows, a row of 200,000 parts, parts 10,000 places apart at 255 digits, and 200 rows of 5,000-digit numbers. None took over 3 s.
- README.md's example and the demo, which print what they should.
