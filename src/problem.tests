test "a problem says what was wrong" {
  expect "{Problem.not_a_number("1,5")}" == `"1,5" isn't a decimal number`
  expect "{Problem.too_many_digits(9)}"
    == "a number has more than 9 digits in full (see max_digits)"
}
