test "a symmetric uncertainty is on both sides" {
  measurement = Measurement.parse("-9.81", "0.03")
  expect measurement.value == Number(-981, -2)
  expect measurement.plus == Number(3, -2) and measurement.minus == Number(3, -2)
  expect Measurement.of_floats(-9.81, 0.03) == measurement
}

test "a lopsided uncertainty keeps its sides apart" {
  measurement = Measurement.parse_lopsided("125.1", "0.4", "0.2")
  expect measurement.plus == Number(4, -1) and measurement.minus == Number(2, -1)
}

test "a negative uncertainty is refused on either side" {
  expect Measurement.parse("1", "-0.1") fails :negative_uncertainty
  expect Measurement.of_floats(1.0, -0.1) fails :negative_uncertainty
  expect Measurement.parse_lopsided("1", "-0.1", "0.1") fails :negative_uncertainty
  expect Measurement.parse_lopsided("1", "0.1", "-0.1") fails :negative_uncertainty
  expect Measurement.of_floats(1.0, -0.0).plus == Number(0)
}

test "text and floats reach a measurement unchanged" (value: Int, plus: u16, minus: u16) {
  measurement = Measurement.parse_lopsided("{value}e-3", "{plus}.0", "{minus}e2")
  expect measurement
    == Measurement.lopsided(Number(value, -3), Number(10 * plus, -1), Number(minus, 2))
  expect Measurement.parse("{value}", "{plus}") == Measurement(Number(value), Number(plus))
  expect Measurement.of_floats(F64(minus), F64(plus)) == Measurement(Number(minus), Number(plus))
}

test "a bad number is named" {
  expect Measurement.parse("1", "n/a") fails :not_a_number("n/a")
  expect Measurement.of_floats(1.0, F64.infinity()) fails :not_finite
}

test "a measurement keeps its parts in order" {
  parts = [Part.parse("0.3", "b"), Part.parse_lopsided("0.1", "0.2"), Part.parse("0", "a")]
  expect Measurement.of_parts(Number(1), parts).parts() == parts
}

test "one unlabelled part is a plain measurement" {
  expect Measurement.of_parts(Number(1), [Part.parse_lopsided("0.1", "0.2", label: "")])
    == Measurement.parse_lopsided("1", "0.1", "0.2")
}

// Returns what a caller is told about these sides and labels.
fn refusal(parts: [(Str, Str)]) -> Text {
  _ = Measurement.of_parts(
    Number(1),
    parts.map(((side, label)) => Part.parse(side, label)),
  ) catch e {
    return "{e}"
  }

  "accepted"
}

test "no parts, a negative part or a repeated label is refused, with the reason" {
  expect refusal([]) == "an uncertainty needs at least one part"
  expect refusal([("0.1", ""), ("-0.1", "")]) == "an uncertainty can't be negative"
  expect refusal([("0.1", "stat"), ("0.2", "syst"), ("0.3", "stat")])
    == "two parts have the label \"stat\""
}

test "labels are the same only if they're spelled alike, and any number may be empty" {
  parts = ["stat", "", "Stat", "st at", "st  at", "", " "].map(label => Part.parse("0.1", label))
  expect Measurement.of_parts(Number(1), parts).parts() == parts
}
