// A limit on the number of decimals, as a caller meets it.

import uncertainty { Column, Measurement, Number, Part, Policy, Style }
import ./helpers { parenthesized, unlabelled, written }

const no_decimals = Policy { max_decimals: 0 }
const two_decimals = Policy { max_decimals: 2 }
const two_decimals_up = Policy { ..two_decimals, rounds_uncertainty_up: true }
const two_decimals_to_even = Policy { ..two_decimals, ties: :to_even }

test "both numbers are rounded once, at the limit" {
  // By way of 12.345, it would become 12.35.
  mean = Measurement.parse("12.3446", "0.0234")
  expect mean.round(two_decimals).to_text() == "12.34 ± 0.02"
  expect mean.round(two_decimals).to_text(parenthesized) == "12.34(2)"
  expect mean.round(two_decimals_up).to_text() == "12.34 ± 0.03"
}

test "a limit that isn't passed changes nothing" {
  expect written("12.3446", "0.0234", policy: Policy { max_decimals: each(3, 6, 255) })
    == "12.345 ± 0.023"
  expect written("12345", "678", policy: no_decimals) == "(1.235 ± 0.068) × 10⁴"
}

test "the choice for ties applies at the limit" {
  expect written("7.125", "0.045", policy: two_decimals) == "7.13 ± 0.05"
  expect written("7.125", "0.045", policy: two_decimals_to_even) == "7.12 ± 0.04"
}

test "a carry doesn't move the place from the limit" {
  expect written("9.996", "0.097", policy: two_decimals) == "10.00 ± 0.10"
}

test "a limit of 0 keeps whole numbers" {
  expect written("1234.56", "7.89", policy: no_decimals) == "1235 ± 8"
  expect written("-0.3", "2.4", policy: no_decimals) == "0 ± 2"
}

test "a lopsided uncertainty is limited, by either rule for digits" {
  expect Measurement.parse_lopsided("0.8462", "0.0431", "0.0218").round(two_decimals).to_text()
    == "0.85 +0.04/-0.02"

  pdg = Policy { ..two_decimals, digits: :pdg }
  expect Measurement.parse_lopsided("0.8462", "0.0231", "0.0218").round(pdg).to_text()
    == "0.85 ± 0.02"
}

test "parts and their total are limited" {
  parts = [Part.parse("0.0268", "stat"), Part.parse("0.0412", "syst")]
  mass = Measurement.of_parts(Number.parse("80.3695"), parts)
  expect mass.round(two_decimals).to_text() == "80.37 ± 0.03 (stat) ± 0.04 (syst)"
  expect mass.round_total(two_decimals).to_text() == "80.37 ± 0.05"
  expect Column.of_totals([mass], two_decimals).texts() == ["80.37 ± 0.05"]
}

test "decimals are counted before any exponent or prefix" {
  voltage = Measurement.parse("0.047126", "0.00231").round(Policy { max_decimals: 3 })
  expect voltage.to_text(Style { exponent: :prefix, unit: "V" }) == "(47 ± 2) mV"
  expect voltage.to_text(Style { exponent: :scientific, unit: "V" }) == "(4.7 ± 0.2) × 10⁻² V"
}

test "a limit may take away a prefix, and so add decimals to what's written" {
  voltage = Measurement.parse("0.47126", "0.0231")
  style = Style { exponent: :prefix, unit: "V" }
  expect voltage.round().to_text(style) == "(471 ± 23) mV"
  expect voltage.round(two_decimals).to_text(style) == "(0.47 ± 0.02) V"
}

test "an exact value isn't limited" {
  expect written("3.14159", "0", policy: two_decimals) == "3.14159 ± 0.00000"

  exact = unlabelled("3.14159", ["0", "0"])
  expect exact.round(two_decimals).to_text() == "3.14159 ± 0.00000 ± 0.00000"
  expect exact.round_total(two_decimals).to_text() == "3.14159 ± 0.00000"
}

test "each row of a column is limited by itself" {
  rows = [
    Measurement.parse("12.3446", "0.0234"),
    Measurement.parse("7.52", "1.26"),
    Measurement.parse("103.218", "0.314"),
  ]

  expect Column(rows, two_decimals).text_cells()
    == [" 12.34 ± 0.02", "  7.5  ± 1.3 ", "103.22 ± 0.31"]
}

test "the limit gives way only as far as it must, to keep an uncertainty from vanishing" {
  expect written("12.3446", "0.0023", policy: two_decimals) == "12.345 ± 0.002"
  expect written("12.3446", "0.00063", policy: two_decimals) == "12.345 ± 0.001"
  expect written("12.3446", "0.005", policy: two_decimals) == "12.34 ± 0.01"
  expect written("12.3446", "0.005", policy: two_decimals_to_even) == "12.345 ± 0.005"
  expect written("0", "0.0023", policy: two_decimals) == "0.000 ± 0.002"
}

test "the limit gives way for either side, but not for one that was zero" {
  expect Measurement.parse_lopsided("10", "5", "0.003").round(two_decimals).to_text()
    == "10.000 +5.000/-0.003"
  expect Measurement.parse_lopsided("10", "0.003", "5").round(two_decimals).to_text()
    == "10.000 +0.003/-5.000"
  expect Measurement.parse_lopsided("25", "0.021", "0").round(two_decimals).to_text()
    == "25.00 +0.02/-0.00"
}

test "the limit gives way for a part or a total only if that's written" {
  // The total is 0.005, which is a tie.
  small = unlabelled("12.3446", ["0.003", "0.004"])
  expect small.round(two_decimals).to_text() == "12.345 ± 0.003 ± 0.004"
  expect small.round_total(two_decimals).to_text() == "12.34 ± 0.01"
  expect small.round_total(two_decimals_to_even).to_text() == "12.345 ± 0.005"
}

test "a total that would vanish may start several places above its parts" {
  many = Measurement.of_parts(Number(1), List.filled(10_000, Part.parse("0.000009")))
  expect many.round_total(two_decimals).to_text() == "1.000 ± 0.001"
}

test "an uncertainty that's rounded up never passes the limit" {
  expect written("12.3446", each("0.0023", "1e-5000"), policy: two_decimals_up) == "12.34 ± 0.01"

  small = unlabelled("12.3446", ["0.003", "1e-5000"])
  expect small.round(two_decimals_up).to_text() == "12.34 ± 0.01 ± 0.01"
  expect small.round_total(two_decimals_up).to_text() == "12.34 ± 0.01"
}

test "the largest limit" {
  policy = Policy { digits: :significant(255), max_decimals: 255 }
  expect Measurement(Number(1), Number(5, -2)).round(policy).to_text()
    == "1.{"0".repeat(255)} ± 0.05{"0".repeat(253)}"
}
