fn place_of_total(sides: [Str], policy: Policy = Policy {}) -> Place? {
  of_total(policy, Total(sides.map(side => Number.parse(side))))
}

test "a total that carries moves up a place" {
  expect place_of_total(["0.0704", "0.0706"]) == -2
  expect place_of_total(["0.0703", "0.0704"]) == -3
  expect place_of_total(["0.0703", "0.0704"], Policy { rounds_uncertainty_up: true }) == -2
}

test "a total may start several places above its sides" {
  expect of_total(Policy {}, Total(List.filled(20_000, Number(9)))) == 2
}

test "the Particle Data Group's rule changes where the exact total is 355" {
  pdg = Policy { digits: :pdg }
  expect place_of_total(["0.213", "0.284"], pdg) == -1
  expect place_of_total(["0.213", "0.283999999999999999999999"], pdg) == -2
}

test "a total of zero sets no place" { expect place_of_total(["0", "0.00"]) is none }

test "a total ends where the same single uncertainty does" (policy: Policy, exponent: i32) {
  for fifth in [1, 7, 19, 20, 70, 71, 189, 190, 198, 199, 200, 1999] {
    total = Total([Number(3 * fifth, exponent), Number(4 * fifth, exponent)])
    expect of_total(policy, total) == of_side(policy, Number(5 * fifth, exponent))
  }
}
