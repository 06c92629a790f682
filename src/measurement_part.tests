test "text, floats and a label reach a part" (plus: u16, minus: u16, label: Text) {
  lopsided = Part.parse_lopsided("{plus}.0", "{minus}e2", label)
  expect lopsided.plus == Number(10 * plus, -1) and lopsided.minus == Number(minus, 2)
  expect lopsided.label == unicode.trim(label)

  symmetric = Part.lopsided(Number(plus), Number(plus), label)
  expect Part.parse("{plus}", label) == symmetric
  expect Part.of_float(F64(plus), label) == symmetric
}

test "an empty label is no label" { expect Part.parse("0.1", label: "") == Part.parse("0.1") }

test "any whitespace is ignored around a label, and kept inside one" {
  space = each(" ", "  ", "\t", "\r\n", "\u{b}", "\u{a0}", "\u{2009}", "\u{202f}", "\u{3000}")
  expect Part.parse("0.1", "{space}jet{space}energy{space}").label == "jet{space}energy"
  expect Part.parse("0.1", space) == Part.parse("0.1")
}

test "a negative part is refused on either side" {
  expect Part.parse("-0.1") fails :negative_uncertainty
  expect Part.of_float(-0.1, label: "syst") fails :negative_uncertainty
  expect Part.parse_lopsided("-0.1", "0.1") fails :negative_uncertainty
  expect Part.parse_lopsided("0.1", "-0.1") fails :negative_uncertainty
}

test "a part that isn't a number is named" {
  expect Part.parse("n/a") fails :not_a_number("n/a")
  expect Part.of_float(F64.infinity()) fails :not_finite
}
