fn total_of(sides: [Str]) -> Total { Total(sides.map(side => Number.parse(side))) }

// Returns the count when it's rounded down, to even, away from zero and up.
fn counts(total: Total, place: Place) -> Text {
  [Round.down, :half_even, :half_up, :up].map(mode => "{total.count_at(place, mode)}").join(" ")
}

test "a root that's exact stays so, where floats would be a little high" {
  expect counts(total_of(["0.20", "0.21"]), -2) == "29 29 29 29"
  expect counts(total_of(["0.20", "0.21"]), -5) == "29000 29000 29000 29000"
}

test "a root has as many digits as it's asked for" {
  expect "{total_of(["1", "1"]).count_at(-40, :down)}"
    == "14142135623730950488016887242096980785696"
}

test "the smallest side breaks a tie" {
  expect counts(total_of(["0.075", "0.1"]), -2) == "12 12 13 13"
  expect counts(total_of(["0.075", "0.1", "1e-30"]), -2) == "12 13 13 13"
  expect counts(total_of(["0.075", "0.099999999999999999999999999999"]), -2) == "12 12 12 13"
}

test "sides that are each under a unit add up" {
  expect counts(Total(List.filled(10_000, Number(1, -2))), 0) == "1 1 1 1"
  expect counts(Total(List.filled(9_999, Number(1, -2))), 0) == "0 1 1 1"
  expect counts(total_of(["0.6", "0.48", "0.512", "0.384"]), 0) == "1 1 1 1"
}

test "a total of zeros is zero" (exponent: i32, place: i32) {
  expect counts(Total([Number(0, exponent), Number(0)]), place) == "0 0 0 0"
}

test "a total is quick, however far apart its sides are" (place: i32, elsewhere: i32) {
  tie = [Number(15, place), Number(20, place), Number(0, elsewhere)]
  expect counts(Total(tie), Int(place) + 1) == "2 2 3 3"
  if elsewhere < place {
    expect counts(Total(tie + [Number(1, elsewhere)]), Int(place) + 1) == "2 3 3 3"
  }
}
