import ./measurement { Measurement }
import ./style { Style }
import /tests/helpers { written }

const automatic = Style { exponent: :automatic }
const scientific = Style { exponent: :scientific }
const engineering = Style { exponent: :engineering }

fn fixed(exponent: i32) -> Style { Style { exponent: :fixed(exponent) } }

test "an automatic exponent is only for tiny numbers and those that would need padding" {
  expect written("299792458.4", "12", automatic) == "299792458 ± 12"
  expect written("12345", "678", automatic) == "(1.235 ± 0.068) × 10⁴"
  expect written("0.0001", "0.00002", automatic) == "0.000100 ± 0.000020"
  expect written("0.000099", "0.00002", automatic) == "(9.9 ± 2.0) × 10⁻⁵"
  expect written("1234", "99.6", automatic) == "(1.23 ± 0.10) × 10³"
}

test "a scientific exponent goes by the largest figure" {
  expect written("123.45", "0.12", scientific) == "(1.2345 ± 0.0012) × 10²"
  expect written("1.5", "0.12", scientific) == "1.50 ± 0.12"
  expect written("3", "25", scientific) == "(0.3 ± 2.5) × 10¹"
  expect written("0", "0.0025", scientific) == "(0.0 ± 2.5) × 10⁻³"
  lopsided = Measurement.parse_lopsided("3", "1", "25").round()
  expect lopsided.to_text(Style { exponent: :scientific }) == "(0.30 +0.10/-2.50) × 10¹"
}

test "an engineering exponent is a multiple of three" {
  expect written("47123", "120", engineering) == "(47.12 ± 0.12) × 10³"
  expect written("-0.00047123", "0.000012", engineering) == "(-471 ± 12) × 10⁻⁶"
  expect written("471.23", "12", engineering) == "471 ± 12"
}

test "an engineering exponent goes up so as not to pad" {
  expect written("471230", "120000", engineering) == "(0.47 ± 0.12) × 10⁶"
}

test "a value that carries takes the next exponent" {
  expect written("99.996", "0.5", scientific) == "(1.0000 ± 0.0050) × 10²"
  expect written("999.96", "1.2", engineering) == "(1.0000 ± 0.0012) × 10³"
}

test "a fixed exponent is used whatever it takes" {
  expect written("12345", "678", fixed(0)) == "12350 ± 680"
  expect written("3", "678", fixed(0)) == "0 ± 680"
  expect written("1.5", "0.12", fixed(3)) == "(0.00150 ± 0.00012) × 10³"
  expect written("1.5", "0.12", fixed(-3)) == "(1500 ± 120) × 10⁻³"
  rounded = Measurement.parse("12345", "678").round()
  expect rounded.to_text(Style { notation: :parenthesized, exponent: :fixed(0) }) == "12350(680)"
}

test "an exact zero needs no exponent" {
  expect written("0.00", "0", each(automatic, scientific, engineering)) == "0.00 ± 0.00"
  expect written("0e5", "0", each(automatic, scientific, engineering)) == "0 ± 0"
}

test "an exact zero is bare under any fixed exponent but 0" {
  expect written("0.0", "0", fixed(3)) == "(0 ± 0) × 10³"
  expect written("0.00000", "0", fixed(-3)) == "(0 ± 0) × 10⁻³"
  expect written("-0.0", "0.000", fixed(3)) == "(0 ± 0) × 10³"
  expect written("0.00", "0", fixed(0)) == "0.00 ± 0.00"
}

test "a number that's only zero, or only exact, keeps its places" {
  expect written("0", "12", fixed(3)) == "(0.000 ± 0.012) × 10³"
  expect written("0.3", "12", fixed(3)) == "(0.000 ± 0.012) × 10³"
  expect written("1.50", "0", fixed(3)) == "(0.00150 ± 0.00000) × 10³"

  style = Style { exponent: :fixed(3) }
  expect Measurement.parse_lopsided("0", "12", "0").round().to_text(style)
    == "(0.000 +0.012/-0.000) × 10³"
  expect Measurement.parse_lopsided("0", "0", "12").round().to_text(style)
    == "(0.000 +0.000/-0.012) × 10³"
}
