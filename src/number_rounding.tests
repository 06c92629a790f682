test "a number is counted in units of any place" {
  number = Number(-1245, -3)
  expect number.count_at(-5, :half_up).to_int() == -124500
  expect number.count_at(-2, :half_up).to_int() == -125
  expect number.count_at(-2, :half_even).to_int() == -124
  expect number.count_at(4, :half_up).to_int() == 0
  expect number.count_at(4, :up).to_int() == -1
}
