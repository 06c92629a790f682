fn column_of(pairs: [(Str, Str)], style: Style = Style {}) -> Column {
  Column(pairs.map(((value, uncertainty)) => Measurement.parse(value, uncertainty)), style: style)
}

test "rows share the exponent of the largest, and keep their own precision" {
  column = column_of([("3.21e-7", "4e-9"), ("-1.2345e-5", "1.1e-7"), ("8e-6", "2.5e-6")])
  expect column.exponent() == -5
  expect column.texts()
    == ["(0.03210 ± 0.00040) × 10⁻⁵", "(-1.235 ± 0.011) × 10⁻⁵", "(0.80 ± 0.25) × 10⁻⁵"]
}

test "rows share a prefix" {
  column = column_of([("330", "3.3"), ("4700", "120")], Style { exponent: :prefix, unit: "Ω" })
  expect column.exponent() == 3
  expect column.texts() == ["(0.3300 ± 0.0033) kΩ", "(4.70 ± 0.12) kΩ"]
  expect column.htmls()[1].text() == "(4.70&nbsp;±&nbsp;0.12)&nbsp;kΩ"
}

test "one imprecise row is enough to raise the exponent, even if it isn't the largest" {
  rows = [("876.5", "1.2"), ("200", "150")]
  expect column_of(rows).texts() == ["(8.765 ± 0.012) × 10²", "(2.0 ± 1.5) × 10²"]
  expect column_of(rows, Style { exponent: :engineering }).exponent() == 3
}

test "an exact zero has no say in the exponent" {
  column = column_of([("0", "0"), ("4e-9", "1e-10")])
  expect column.texts() == ["(0 ± 0) × 10⁻⁹", "(4.00 ± 0.10) × 10⁻⁹"]
}

test "a column may be empty" {
  expect column_of([]).exponent() == 0 and column_of([]).texts().is_empty()
  expect column_of([], Style { exponent: :fixed(6) }).exponent() == 6
}
