import ./measurement { Measurement }
import ./policy { Policy }
import /tests/helpers { parenthesized, written }

fn lopsided(value: Str, plus: Str, minus: Str, style: Style = Style {}) -> Text {
  Measurement.parse_lopsided(value, plus, minus).round().to_text(style)
}

test "plus-minus notation" {
  expect written("9.81264", "0.0296") == "9.813 ± 0.030"
  expect written("-0.01234", "0.0021") == "-0.0123 ± 0.0021"
  expect written("1234.5", "56") == "1235 ± 56"
  expect written("9.81264", "0.0296", Style { symbols: :ascii }) == "9.813 +/- 0.030"
}

test "parenthesized notation counts the value's last digits" {
  expect written("9.81264", "0.0296", parenthesized) == "9.813(30)"
  expect written("12.34", "1.23", parenthesized) == "12.3(12)"
  expect written("1234.5", "56", parenthesized) == "1235(56)"
}

test "trailing zeros are kept, through a carry too" {
  expect written("2", "0.5") == "2.00 ± 0.50"
  expect written("9.9996", "0.0996") == "10.00 ± 0.10"
  expect written("9.9996", "0.0996", parenthesized) == "10.00(10)"
}

test "a value that rounds to zero has no sign" {
  expect written("-0.003", "0.5") == "0.00 ± 0.50"
  expect written("-0.005", "0.5") == "-0.01 ± 0.50"
}

test "lopsided uncertainties" {
  expect lopsided("125.094", "0.42", "0.21") == "125.09 +0.42/-0.21"
  expect lopsided("125.094", "0.42", "0.21", parenthesized) == "125.09(+42/-21)"
  expect lopsided("25", "0.021", "0") == "25.000 +0.021/-0.000"
}

test "sides that round alike are written once" {
  expect lopsided("1.234", "0.121", "0.118") == "1.23 ± 0.12"
  expect lopsided("1.234", "0.121", "0.118", parenthesized) == "1.23(12)"
}

test "an exact value has an uncertainty of zero" {
  expect written("1.50", "0") == "1.50 ± 0.00"
  expect written("1.50", "0", parenthesized) == "1.50(0)"
}

test "a float is rounded by its decimal digits" {
  rounded = Measurement.of_floats(2.675, 0.03).round(Policy { digits: :significant(1) })
  expect "{rounded}" == "2.68 ± 0.03"
}

test "an exponent applies to the value and its uncertainty" {
  expect written("6.67430e-11", "1.5e-15") == "(6.67430 ± 0.00015) × 10⁻¹¹"
  expect written("6.67430e-11", "1.5e-15", parenthesized) == "6.67430(15) × 10⁻¹¹"
  expect lopsided("-3.1e34", "2e33", "1e33") == "(-3.10 +0.20/-0.10) × 10³⁴"
  expect superscript(-1234567890) == "⁻¹²³⁴⁵⁶⁷⁸⁹⁰"
}

test "ASCII has its exponent after an e" {
  ascii = Style { symbols: :ascii }
  expect written("6.67430e-11", "1.5e-15", ascii) == "(6.67430 +/- 0.00015)e-11"
  expect written("12345", "678", Style { ..ascii, notation: :parenthesized }) == "1.235(68)e4"
}

test "a unit applies to the value and its uncertainty" {
  meters = Style { unit: "m" }
  expect written("1.234", "0.056", meters) == "(1.234 ± 0.056) m"
  expect written("1.234", "0.056", Style { ..meters, notation: :parenthesized }) == "1.234(56) m"
  expect written("12345", "678", meters) == "(1.235 ± 0.068) × 10⁴ m"
}
