# uncertainty

This Stet package writes measurements for scientific and engineering reports, with only the digits that they support. You give it a value and its uncertainty, such as 9.81264 and 0.0296. It rounds the uncertainty first, ends the value at the same decimal place, and writes `9.813 ± 0.030` as plain text or HTML. All of its arithmetic is exact and decimal.

## Getting started
Add the package to your program with `stet add DIR lab/uncertainty`, where DIR is this folder. It builds HTML, so put the line `  may use Html` below its entry in your package.stet. Then make a measurement, round it and write it:

```stet
import lab/uncertainty { Measurement }

fn main() {
  gravity = Measurement.parse("9.81264", "0.0296")
  Console.print(gravity.round().to_text())  // 9.813 ± 0.030
}
```

To see a short lab report, run `stet run demo/main.stet` in this folder. It has units, a lopsided uncertainty, HTML and a table.

## Other common jobs
Each of these examples can be the body of `main`, once you've imported the names that it uses.

A `Policy` says how to round, and a `Style` says how to write the result.

```stet
resistor = Measurement.parse("4712.6", "47").round(Policy { digits: :significant(1) })
Console.print(resistor.to_text(Style { exponent: :prefix, unit: "Ω" }))  // (4.71 ± 0.05) kΩ
```

An uncertainty may have several labelled parts, which you can write one by one or as their total.

```stet
parts = [Part.parse("0.1123", label: "stat"), Part.parse("0.0794", label: "syst")]
mass = Measurement.of_parts(Number.parse("125.3812"), parts)
Console.print(mass.round().to_text())  // 125.38 ± 0.11 (stat) ± 0.08 (syst)
Console.print(mass.round_total().to_text())  // 125.38 ± 0.14
```

A `Column` gives several measurements one exponent, and lines them up for a table.

```stet
lengths = [Measurement.of_floats(3.21e-7, 4e-9), Measurement.of_floats(1.2345e-5, 1.1e-7)]
column = Column(lengths, style: Style { exponent: :engineering, unit: "m" })
Console.print(column.text_heading())  // 10⁻⁶ m
for cell in column.text_cells() { Console.print(cell) }
//  0.3210 ± 0.0040
// 12.35   ± 0.11
```

## Calls
A *lopsided* uncertainty has different distances above and below the value, as in `125.1 +0.4/-1.0`.

| To | Call |
|-|-|
| Make a measurement | `Measurement.parse(value, uncertainty)`, `.parse_lopsided(value, plus, minus)` or `.of_floats(value, uncertainty)` |
| Make one from any mix of numbers | `Measurement(value, uncertainty)` or `.lopsided(value, plus, minus)`, with `Number.parse("1.50")`, `Number.of_float(1.5)` or `Number(150, -2)` |
| Make a part of an uncertainty | `Part.parse(uncertainty)`, `.parse_lopsided(plus, minus)` or `.of_float(uncertainty)`, or from numbers `Part(uncertainty)` or `.lopsided(plus, minus)`. Each may also have a `label:` |
| Make a measurement from parts | `Measurement.of_parts(value, parts)`, where the value is a `Number` |
| Round it, and write it | `.round(policy)`, and then `.to_text(style)` or `.to_html(style)` |
| Share an exponent | `Column(measurements, policy, style)`, and then `.texts()` or `.htmls()` for each row in full |
| Write only the total of the parts | `.round_total(policy)` in place of `.round`, or `Column.of_totals(measurements, policy, style)` |
| Put that exponent in a table's heading | `.text_heading()` and `.text_cells()`, or `.html_heading()` and `.html_cells()` |

Making a number, a part or a measurement fails with a `Problem` for text that isn't a decimal number, a float that isn't finite, or a negative uncertainty. It also fails for text that would have more than 5,000 digits when written out in full, such as `1e5000`, unless you pass a larger `max_digits` to `Number.parse`. Leading zeros before the point don't count, so 0.12345 has five digits and 0.001 has three. A zero counts as if its last digit were 1, so `0e5000` is refused too. `Measurement.of_parts` fails with a `PartsProblem` if there are no parts, or two have the same label. Rounding and writing can't fail.

If you take one of the package's values apart in a pattern, end it with `..`, as in `Measurement { value, plus, minus, .. } = m`. Some values have private fields, and a new version may add more.

## Floats
A float counts as the decimal that it prints as, whether it's an `F32` or an `F64`, and one call may have both. Pass an `F32` as it is, since an `F64` keeps all of its digits, and `F64(x)` turns a 32-bit 9.81 into 9.8100004196167.

**The noise in a computed float counts as measured.** 3 × 0.1 prints as 0.30000000000000004, so with `rounds_uncertainty_up` that uncertainty is 0.31. If that matters, round it yourself and pass the text.

A bare whole number such as 1500, or any other `Int`, counts as the nearest `F64`. To keep every digit of one above 2^53, use `Number(n)`. One that's too large for an `Int` needs a point or an exponent, as in `1e20`. Whole numbers are divided first, so `1 / 2` is 0.

## Parts and their total
The total's upper side is the square root of the sum of the squares of the parts' upper sides, and its lower side is found likewise. **This assumes that the sources are independent.** If they're correlated, work out the total yourself.

- Your policy for digits applies to the total. The value and every part end where it does, so a part may show fewer digits than you asked for.
- If a part would round to zero there, they all end at the first finer place where none does, as in `512.35 ± 12.30 ± 0.04`.
- Whitespace around a label is ignored, as it is around a number, so `stat ` repeats `stat`. Case and inner spaces count.
- Parenthesized notation leaves the labels out, as in `125.38(11)(8)`.
- A column's rows may have different parts. In plus-minus text cells, the first parts line up, and so do the second, and so on. Cells are measured in a terminal's columns: two for a wide East Asian character, none for a combining mark, and one for `±` or a Greek letter.
- To read the numbers back, call `.parts()` on a `Measurement` or a `Rounded`. Their `plus` and `minus` are only the first part's, unless the `Rounded` is a total.

## Options
The first choice in each row is the default.

| Policy | Choices |
|-|-|
| `digits` | `:significant(2)`, or any count from 1 to 255. `:pdg` is the Particle Data Group's rule, which keeps two digits up to 354, one from 355, and rounds 950 and above to 1000. |
| `ties` | `:away_from_zero` or `:to_even` |
| `rounds_uncertainty_up` | `false`, or `true` never to understate an uncertainty |
| `max_decimals` | `none` for no limit, or the most decimals to keep, from 0 to 255 |

| Style | Choices |
|-|-|
| `notation` | `:plus_minus` for `1.234 ± 0.056`, or `:parenthesized` for `1.234(56)` |
| `exponent` | `:automatic`, `:scientific`, `:engineering`, `:prefix` or `:fixed(n)` |
| `unit` | None, or any text |
| `symbols` | `:unicode`, or `:ascii` for `(1.234 +/- 0.056)e-6`. HTML ignores it. |

- `:automatic` uses an exponent only below 0.0001, or where a number would otherwise end in zeros that weren't measured. So 12345 ± 678 is `(1.235 ± 0.068) × 10⁴`. Use `:fixed(0)` if you'd rather have `12350 ± 680`.
- `:prefix` falls back on an engineering exponent if there's no unit, beyond quecto and quetta, and for a unit that a prefix could distort, such as `m²`, `kg` or `in`. src/prefix.stet lists the units that take one. A compound takes it on its first symbol, as in `mg/100 g` and `kN × m`, and is otherwise written as you gave it. It goes by spelling, so `g` is always grams and `m` is always meters. **Even `m/z` is read as meters,** and may become `km/z`. If you mean gravities, miles or a mass-to-charge ratio, use `:engineering`.
- An exact zero, whose value and uncertainty were all given as zero, is a bare `0 ± 0` or `0(0)` under an exponent or a prefix, as in `(0 ± 0) × 10³⁰ kg`. With neither, it keeps its decimals, as in `0.00 ± 0.00`.
- The smaller nonzero side of a lopsided uncertainty sets the decimal place.

## A limit on decimals
With `Policy { max_decimals: 2 }`, 12.3446 ± 0.0234 is `12.34 ± 0.02`. A measurement that would have more decimals ends at the limit, so its uncertainty may show fewer digits than you asked for. Your choices for ties and for rounding up apply there, and a carry doesn't move the place. Any other measurement is unchanged.

- Decimals are counted in your numbers as you gave them, before any exponent or prefix. So for volts, a limit of 3 means whole millivolts.
- It applies to lopsided uncertainties, parts and totals, and to each row of a column separately.
- A value with no uncertainty keeps the digits that it was given with, even past the limit.
- **An uncertainty that isn't zero never prints as zero, even if that takes more decimals than the limit.** If a side that's written would round to zero at the limit, every number ends at the first finer place where none does. So with a limit of 2, 12.3446 ± 0.0023 is `12.345 ± 0.002`. With `rounds_uncertainty_up` that never happens, and it's `12.34 ± 0.01`.

## What's proved, and what's tested
These are proved for every input. A *side* is the plus or the minus of an uncertainty, and a *place* is the decimal place where a number ends.

**Reading**
- `Number.parse` keeps the sign, the exponent and every digit that std's `decimal.split` finds in your text. It refuses only text that isn't a decimal number, or that would have more than `max_digits` digits in full, counted as above.
- `Measurement(…)`, `Part(…)` and their `.lopsided` keep your numbers as they are, and refuse only a negative uncertainty. A label loses just the whitespace around it, and no part has a label with any.
- `Measurement.of_parts` keeps your value and every part, in order. It refuses only an empty list, or two parts with the same label. Any number of parts may have no label.

**Rounding,** alone or in a column
- The value and every side are your own numbers, each rounded once, at the same place. Parts keep their order and their labels.
- Each side of a total is the exact root of the sum of the squares of your unrounded sides, rounded once at the value's place. A total has no label. The square root comes from `big`, which doesn't prove it, so it's checked on every call.
- Each number goes to the nearest, and a tie goes the way that you chose. With `rounds_uncertainty_up`, a side goes up instead, by less than one in its last digit.
- A side that isn't zero never rounds to zero.
- A value with no uncertainty keeps the digits that it was given with, whatever the limit on decimals.
- The result is an exact zero only if you gave the value and every side as zero, and then it always is.

**Where a measurement ends,** if it has an uncertainty
- With no limit on decimals, a single uncertainty or a total keeps all the digits that your policy allows. With `:significant(n)` that's exactly n, even after a carry, and `:pdg` goes from two digits to one at 355. If it's lopsided, this holds for the smaller side that isn't zero. Several parts end where their total does.
- A measurement that's within your limit ends where it would with no limit. Any other ends at the limit.
- There's one exception to both rules. If a nonzero side that's written would round to zero there, every number ends at the first finer place where none does, even past the limit.
- A limit never adds a decimal, counted before any exponent or prefix. What's written may still gain some, as when `(471 ± 23) mV` becomes `(0.47 ± 0.02) V`.

**Writing,** as Unicode, ASCII or HTML
- The output has the rounded numbers in the notation that you chose, with their signs and trailing zeros, and they end at the same place. But an exact zero under an exponent or a prefix has just `0` for each number.
- Every part is there, in order, and in plus-minus notation has its own label. Your unit follows, or goes in the heading if you ask for cells. Labels and the unit are escaped in HTML. src/layout.stet gives each form.
- The digits, times the power of ten or the prefix that's written, are the rounded numbers.
- An exponent that's chosen for you never pads a number with zeros past its rounded place.
- An engineering exponent is a multiple of three, and a fixed one is obeyed. There's no prefix unless you ask for one and give a unit.
- A column's rows, cells and heading all use one exponent or prefix, which is the one that `.exponent()` returns. Lining up the cells only adds spaces, and none inside a number or a label.

These are only tested:
- Which text counts as a decimal number, and that `Number(…)` keeps the number that you give it.
- That a float of either size counts as the decimal that it prints as. The rules above take all of those digits as yours, so the float 4.7e18 with no uncertainty keeps 17 zeros. Pass the text "4.7e18" to keep just two digits.
- That `Measurement.parse`, `.parse_lopsided` and `.of_floats`, and the same calls of `Part`, pass each number and label on.
- How large an exponent is chosen, such as that `:scientific` leaves one digit before the point, and that with no unit `:prefix` chooses as `:engineering` does.
- Which units take a prefix, and that they get one. The proofs treat a unit as plain text, so they don't show that `km` is safe and `km²` isn't.
- That cells and their parts line up, that no number has a needless leading zero, and that two sides that round alike are written once.
- That `"{rounded}"` is the same as `.to_text()`, which `Problem` or `PartsProblem` you get, and its wording.

Besides examples, the tests read each kind of output back, and compare it with a separate, slow model.

The proofs take the claims of std and `big` as given. They cover the calls that return, so they don't limit time or memory. The output has a digit for each place, so it can run to gigabytes if you use `Number(…)` to put numbers billions of places apart in one measurement or one column, or choose a `:fixed(n)` that far away.

A call panics if the check of a square root fails. Three other assumptions are checked in the same way: that a power of ten or another fixed divisor isn't zero, that digits which were just checked can be read, and that no number has 2^56 digits.
