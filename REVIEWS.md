# Reviews

## 2027-01-07, at 4be7dbb
One small bug, in which the quantity is still right. I found no wrong digit, panic or needlessly slow call.

### Bug
**A unit that's divided by a number doesn't get its prefix.**
- Input: `Measurement.parse("0.0123", "0.0012").round().to_text(Style { exponent: :prefix, unit: "g/100 g" })`
- Right answer: `(12.3 ± 1.2) mg/100 g`. NOTES.md says that a compound unit takes its prefix on the first symbol, and none of its exceptions applies. README.md falls back on an exponent for a unit that a prefix could distort, and this isn't one. `g per 100 g` and `g/(100 g)` do get the prefix.
- It wrote: `(12.3 ± 1.2) × 10⁻³ g/100 g`. So do `g/100g`, `g/24 h` and `L/100 km`, and the product `N×m`.

### For the owner to decide
These follow README.md or NOTES.md, but could hurt a user.
1. **A limit on decimals can be passed without warning.** This is the open question in NOTES.md. With a limit of 2, 12.3446 ± 0.0023 is `12.345 ± 0.002`, which the ticket's reports may not show. One tiny part is enough: 12.3446 with parts 0.5 and 0.00004 is `12.34460 ± 0.50000 ± 0.00004`. So is a tie: 12.3446 ± 0.005 is `12.34 ± 0.01`, but `12.345 ± 0.005` with ties to even.
2. **Units go by their spelling.** With `:prefix`, a mass-to-charge ratio of 1296.685 ± 0.012 in `m/z` is `(1.296685 ± 0.000012) km/z`. Celsius written as `C` becomes `kC`, and `s.d` without its last dot becomes `ms.d`.
3. **A large float with no uncertainty shows zeros that nobody measured,** since a float below 10²¹ prints in full. With `:scientific`, the float 4.7e18 ± 0 is `(4.700000000000000000 ± 0.000000000000000000) × 10¹⁸`. The text "4.7e18" gives `(4.7 ± 0.0) × 10¹⁸`, and the float 4.7e21 gives `(4.7 ± 0.0) × 10²¹`.
4. **A limit can add decimals to what's written,** since it's counted before the prefix, as the ticket asks. 0.47126 ± 0.0231 V is `(471 ± 23) mV` with no limit, and `(0.47 ± 0.02) V` with a limit of 2.
5. **Parenthesized notation drops labels.** Two rows that give `stat` and `syst` in opposite orders are `125.38(11)(8)` and `125.38(8)(11)`, and nothing says which is which.
6. **`Number(…)` has no limit on size.** A column of 1 ± 0.1 and a value of `Number(1, 1000000)` has a million digits in each number of the first row. Parsed text is limited, and can't do this.

### What I tried
All of it went through a separate program that imports the package.
- 220,000 measurements, against a new model in Python's exact fractions, with no difference. They were rich in ties, carries, zeros, PDG's edges and totals with exact roots. They covered each policy and style, limits from 0 to 255, lopsided sides, parts and totals, text and HTML, and columns of 0 to 5 rows with their headings and cells.
- 44 odd numbers: malformed text, Unicode digits and spaces, the edges of `max_digits`, exponents that overflow, and extreme floats. Also `Number(…)` at both ends of its exponent's range.
- About 65 spellings of units, and labels and units that look like HTML.
- Large input: a column of 200,000 rows, a row of 200,000 parts, parts 10,000 places apart at 255 digits, and 200 rows of 5,000-digit numbers. None took over 3 s.
- README.md's example and the demo, which print what they should.

## 2027-01-07, again, at 41e8380
Two new bugs. The first prints wrong digits without warning. The code hasn't changed since the review above, so its bug and its questions still stand.

### Bugs
**1. An `F32` isn't taken as the decimal that it prints as.** `Measurement.of_floats`, `Part.of_float` and `Number.of_float` accept one with no conversion or warning, and sensors and data files often give them.
- Input: the `F32`s in this table, which print just as they're written here.
- Right answer: NOTES.md says "A float counts as the decimal that it prints as, so 2.675 is a tie", and README.md says the same. Neither limits that to `F64`. The last row also shows digits that nobody measured, against SPEC.md.

| `Measurement.of_floats` of | Policy | Right answer | It wrote |
|-|-|-|-|
| 2.675 and 0.12 | default | `2.68 ± 0.12` | `2.67 ± 0.12` |
| 9.81 and 0.1 | rounding up | `9.81 ± 0.10` | `9.81 ± 0.11` |
| 9.81 and 0.1 | rounding up, one digit | `9.8 ± 0.1` | `9.8 ± 0.2` |
| 9.81 and 0 | default | `9.81 ± 0.00` | `9.8100004196167 ± 0.0000000000000` |

It isn't rare. As `F32`s, 43 of the 90 uncertainties from 0.10 to 0.99 come out wrong when rounding up, and so do 432 of the 900 ties from 1.005 to 9.995.

**2. A leading zero counts against `max_digits`.** This is tiny: the refusal is loud, and at the default it takes a number such as `0.1e5000`.
- Input: `Number.parse("0.12345E+05", max_digits: 5)`, in the form that Fortran writes.
- Right answer: 12345. README.md says that it refuses only a number that "would have more than `max_digits` digits in full", and this has five. `1.2345E+04` is accepted.
- It failed with "a number has more than 5 digits in full".

**More cases of the earlier bug:** with `:prefix`, 1500 ± 25 keeps `× 10³` in `N · m`, `N * m` and `m /s`, and in `N m` with a no-break space. `N·m`, `N*m`, `m / s` and a plain `N m` take the prefix.

### For the owner to decide
These follow README.md or NOTES.md, but could hurt a user. The numbers go on from the list above.

7. **The noise in a computed float counts as measured.** Rounding up, an uncertainty of `3.0 * 0.1` is `± 0.31`. With a limit of 2, the mean of three readings of 0.1, with no uncertainty, is `0.10000000000000002 ± 0.00000000000000000`. If noise is all the uncertainty there is, as in `0.1 + 0.2 - 0.3`, then 12.34 is `12.3400000000000000 ± 0.0000000000000001` under that limit.
8. **`.plus` and `.minus` are only the first part's.** For `125.38 ± 0.01 (stat) ± 0.79 (syst)` they're 0.01. A program that draws error bars from them still compiles once it's given parts, and its bars are 79 times too short.
9. **A stray space gets a source counted twice.** `stat` 0.3 and `stat ` 0.3 aren't refused as a repeat, and their total is `± 0.42`, where no label shows the slip.
10. **Cells line up by code points,** so the label `統計`, or one with a combining accent, puts the later parts out of line in a terminal.

### What I tried
Apart from the package's own tests, all of it went through a separate program that imports the package. It found nothing but what's above.
- Floats: `F32`s, computed floats and negative zero. About 200,000 random `F64`s were written in full, and each read back as itself.
- 50,000 measurements, changing one thing at a time: the sign, the order of parts or rows, trailing zeros on a side, a part or a row of zero, every row twice, and a shift of three places with the limit moved to match. Also a row alone against its column of one, and the same work from eight tasks.
- The tickets' promise that earlier answers don't change: 100,000 inputs against the versions before parts (ad9bb09) and before the limit (a35d21e), with the same calling code.
- The package's 163 tests as JavaScript and as Wasm, which pass.
- Building or editing a `Part`, `Measurement`, `Rounded` or `Column` from outside, which the compiler refuses. Putting a `Rounded` with hostile labels into a caller's HTML text and attributes.
- 39 spellings of units, and 13 of numbers.
- Large input: million-digit numbers with `max_digits` raised, 9,999 parts that each have a different exponent, and a unit of 100,000 factors. None took over 2 s.
