fn column_of(pairs: [(Str, Str)], style: Style = Style {}) -> Column {
  Column(pairs.map(((value, uncertainty)) => Measurement.parse(value, uncertainty)), style: style)
}

test "rows share the exponent of the largest, and keep their own precision" {
  column = column_of([("3.21e-7", "4e-9"), ("-1.2345e-5", "1.1e-7"), ("8e-6", "2.5e-6")])
  expect column.exponent() == -5
  expect column.texts()
    == ["(0.03210 ± 0.00040) × 10⁻⁵", "(-1.235 ± 0.011) × 10⁻⁵", "(0.80 ± 0.25) × 10⁻⁵"]
}

test "rows share a prefix" {
  column = column_of([("330", "3.3"), ("4700", "120")], Style { exponent: :prefix, unit: "Ω" })
  expect column.exponent() == 3
  expect column.texts() == ["(0.3300 ± 0.0033) kΩ", "(4.70 ± 0.12) kΩ"]
  expect column.htmls()[0].text() == "(0.3300&nbsp;±&nbsp;0.0033)&nbsp;kΩ"
  expect column.htmls()[1].text() == "(4.70&nbsp;±&nbsp;0.12)&nbsp;kΩ"
}

test "rows with no unit share an exponent in place of a prefix" {
  column = column_of([("0.0123", "0.0012"), ("0.00456", "0.00011")], Style { exponent: :prefix })
  expect column.text_heading() == "10⁻³"
  expect column.text_cells() == ["12.3  ± 1.2 ", " 4.56 ± 0.11"]
}

test "HTML rows and cells follow the style's notation" {
  column = column_of([("330", "3.3"), ("4700", "120")], Style { notation: :parenthesized })
  expect column.htmls()[0].text() == "0.3300(33)&nbsp;×&nbsp;10<sup>3</sup>"
  expect column.html_cells().map(cell => cell.into_text()) == ["0.3300(33)", "4.70(12)"]
}

test "one imprecise row is enough to raise the exponent, even if it isn't the largest" {
  rows = [("876.5", "1.2"), ("200", "150")]
  expect column_of(rows).texts() == ["(8.765 ± 0.012) × 10²", "(2.0 ± 1.5) × 10²"]
  expect column_of(rows, Style { exponent: :engineering }).exponent() == 3
}

test "an exact zero has no say in the exponent" {
  column = column_of([("0", "0"), ("4e-9", "1e-10")])
  expect column.texts() == ["(0 ± 0) × 10⁻⁹", "(4.00 ± 0.10) × 10⁻⁹"]
}

test "an exact zero doesn't widen the cells" {
  column =
    column_of([("1.989e30", "2e26"), ("0", "0")], Style { exponent: :scientific, unit: "kg" })
  expect column.texts() == ["(1.98900 ± 0.00020) × 10³⁰ kg", "(0 ± 0) × 10³⁰ kg"]
  expect column.text_cells() == ["1.98900 ± 0.00020", "0       ± 0      "]
  expect column.html_cells()[1].text() == "0&nbsp;±&nbsp;0"
}

test "an exact zero is bare under a prefix" {
  style = Style { exponent: :prefix, unit: "m", notation: :parenthesized }
  expect column_of([("4712.6", "47"), ("0.00", "0")], style).texts() == ["4.713(47) km", "0(0) km"]
}

test "an exact zero keeps its decimals in a column with no exponent" {
  expect column_of([("12.34", "0.12"), ("0.00", "0")]).texts() == ["12.34 ± 0.12", "0.00 ± 0.00"]
}

test "a column may be empty" {
  expect column_of([]).exponent() == 0 and column_of([]).texts().is_empty()
  expect column_of([]).text_cells().is_empty()
  expect column_of([], Style { exponent: :fixed(6) }).exponent() == 6
}

test "cells line up at the point and at the ±" {
  column = column_of([("-12.345", "0.11"), ("0.321", "0.004"), ("80", "25")])
  expect column.text_cells() == ["-12.35   ± 0.11  ", "  0.3210 ± 0.0040", " 80      ± 25    "]
}

test "parentheses stay next to their digits" {
  rows = [("-12.345", "0.11"), ("0.321", "0.004"), ("80", "25")]
  column = column_of(rows, Style { notation: :parenthesized })
  expect column.text_cells() == ["-12.35(11)  ", "  0.3210(40)", " 80(25)     "]
}

test "the heading has what the cells leave out" {
  column = column_of([("3.21e-7", "4e-9"), ("-1.2345e-5", "1.1e-7")], Style { unit: "m" })
  expect column.text_heading() == "10⁻⁵ m"
  expect column.text_cells() == [" 0.03210 ± 0.00040", "-1.235   ± 0.011  "]
  expect column.html_heading().text() == "10<sup>−5</sup>&nbsp;m"
  expect column.html_cells()[1].text() == "−1.235&nbsp;±&nbsp;0.011"
}

test "a heading may be a power, a unit, both or neither" {
  (style, text, markup) = each(
    (Style { exponent: :fixed(0) }, "", ""),
    (Style {}, "10⁻⁶", "10<sup>−6</sup>"),
    (Style { exponent: :prefix, unit: "F" }, "µF", "µF"),
    (Style { exponent: :prefix, unit: "F", symbols: :ascii }, "uF", "µF"),
    (
      Style { exponent: :prefix, unit: "µm", symbols: :ascii },
      "1e-6 µm",
      "10<sup>−6</sup>&nbsp;µm",
    ),
    (Style { exponent: :fixed(0), unit: "<F>" }, "<F>", "&lt;F&gt;"),
    (Style { unit: "F", symbols: :ascii }, "1e-6 F", "10<sup>−6</sup>&nbsp;F"),
  )

  column = column_of([("4.7e-6", "2e-7")], style)
  expect column.text_heading() == text and column.html_heading().text() == markup
}
