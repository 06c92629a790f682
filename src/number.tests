test "text is read exactly, with its trailing zeros" {
  expect Number.parse("-12.50") == Number(-1250, -2)
  expect Number.parse("+.5") == Number(5, -1)
  expect Number.parse("5.") == Number(5)
  expect Number.parse("6.674E-11") == Number(6674, -14)
  expect Number.parse(" 1e3\r\n") == Number(1, 3)
  expect Number.parse("-0.0") == Number(0, -1)
}

test "any whitespace is ignored around a number, and refused inside one" {
  space = each(" ", "\t", "\u{b}", "\u{a0}", "\u{2009}", "\u{202f}", "\u{3000}")
  expect Number.parse("{space}-1.50{space}") == Number(-150, -2)
  expect Number.parse("1{space}000") fails :not_a_number(_)
}

test "a number may have more digits than an Int or a float" {
  number = Number.parse("3.14159265358979323846264338327950288")
  expect "{number.coefficient}" == "314159265358979323846264338327950288"
  expect number.exponent == -35
}

test "anything but a decimal number is refused" {
  text = each("", " ", ".", "-", "e5", "1e", "1,5", "1 000", "1.2.3", "--1", "0x10", "inf", "NaN")
  expect Number.parse(text) fails :not_a_number(_)
}

test "a number that's too long in full is refused, unless the caller allows it" {
  expect Number.parse("1e4999") == Number(1, 4999)
  expect Number.parse("1e-5000") == Number(1, -5000)
  text = each("1e5000", "1e-5001", "1e99999999999999999999999", "1e-99999999999999999999999")
  expect Number.parse(text) fails :too_many_digits(5000)
  expect Number.parse("9".repeat(5001)) fails :too_many_digits(5000)
  expect Number.parse("9".repeat(5001), max_digits: 5001).exponent == 0
  expect Number.parse("1e5000", max_digits: 5001) == Number(1, 5000)
}

test "leading zeros before the point don't count against the limit" {
  expect Number.parse(each("0.12345E+05", "1.2345E+04", "0012345"), max_digits: 5) == Number(12345)
  expect Number.parse("0.12345", max_digits: 5) == Number(12345, -5)
  expect Number.parse("0.00001", max_digits: 5) == Number(1, -5)
  expect Number.parse("0.1e5000") == Number(1, 4999)
}

test "all but leading zeros count against the limit, and a zero counts as if it ended in 1" {
  text = each("0.123456E+06", "1.23450", "0.000001", "0e5", "0.000000")
  expect Number.parse(text, max_digits: 5) fails :too_many_digits(5)
  expect Number.parse("0e4", max_digits: 5) == Number(0, 4)
  expect Number.parse("0e5000") fails :too_many_digits(5000)
}

test "any coefficient and exponent read back" (coefficient: Int, exponent: i8) {
  expect Number.parse("{coefficient}e{exponent}") == Number(coefficient, exponent)
}

test "a float is the decimal that it prints as" {
  expect Number.of_float(2.675) == Number(2675, -3)
  expect Number.of_float(1000.0) == Number(1000)
  expect Number.of_float(F64.max_value()) == Number(17976931348623157, 292)
  expect Number.of_float(-5e-324) == Number(-5, -324)
  expect Number.of_float(each(F64.infinity(), -F64.infinity(), 0.0 / 0.0)) fails :not_finite
}

test "any finite float reads back" (float: F64) {
  if not float.is_finite() { return }
  number = Number.of_float(float)
  expect "{number.coefficient}e{number.exponent}".to_float() == float
}
