import /tests/helpers { counts }

const one_digit = Policy { digits: :significant(1) }

test "the value is rounded at the uncertainty's last place" {
  expect counts(Measurement.parse("9.81264", "0.0296").round()) == "9813 30 30 e-3"
  expect counts(Measurement.parse("9.81264", "0.0296").round(one_digit)) == "981 3 3 e-2"
  expect counts(Measurement.parse("-12345", "678").round()) == "-1235 68 68 e1"
  expect counts(Measurement.parse("0.3", "25").round()) == "0 25 25 e0"
}

test "short numbers gain trailing zeros" {
  expect counts(Measurement.parse("2", "0.5").round()) == "200 50 50 e-2"
}

test "a carry moves the place of both numbers" {
  expect counts(Measurement.parse("1.23456", "0.0996").round()) == "123 10 10 e-2"
  expect counts(Measurement.parse("1.23456", "0.0994").round()) == "1235 99 99 e-3"
  expect counts(Measurement.parse("1.23456", "0.095").round(one_digit)) == "12 1 1 e-1"
}

test "after a carry the value is still rounded only once" {
  // By way of 1.25, it would become 1.3.
  expect counts(Measurement.parse("1.249", "0.096").round(one_digit)) == "12 1 1 e-1"
}

test "ties go away from zero, or to even" {
  measurement = Measurement.parse("-2.665", "0.125")
  expect counts(measurement.round()) == "-267 13 13 e-2"
  expect counts(measurement.round(Policy { ties: :to_even })) == "-266 12 12 e-2"
}

test "rounding the uncertainty up leaves the value at the nearest" {
  up = Policy { rounds_uncertainty_up: true }
  expect counts(Measurement.parse("5.001", "0.121").round(up)) == "500 13 13 e-2"
  expect counts(Measurement.parse("5.001", "0.1200").round(up)) == "500 12 12 e-2"
  expect counts(Measurement.parse("5.001", "0.991").round(up)) == "50 10 10 e-1"
}

test "the smaller side sets the place" {
  expect counts(Measurement.parse_lopsided("10", "5", "0.003").round(one_digit))
    == "10000 5000 3 e-3"
  expect counts(Measurement.parse_lopsided("10", "0.003", "5").round(one_digit))
    == "10000 3 5000 e-3"
  expect counts(Measurement.parse_lopsided("1", "0.096", "0.094").round(one_digit))
    == "100 10 9 e-2"
  expect counts(Measurement.parse_lopsided("1", "0.096", "0.31").round(one_digit)) == "10 1 3 e-1"
}

test "a side that's zero leaves the place to the other" {
  expect counts(Measurement.parse_lopsided("25", "0.021", "0").round()) == "25000 21 0 e-3"
  expect counts(Measurement.parse_lopsided("25", "0.00000", "0.021").round()) == "25000 0 21 e-3"
}

test "an exact value keeps its digits" {
  expect counts(Measurement.parse("1.500", "0").round()) == "1500 0 0 e-3"
  expect counts(Measurement.parse("6.02214076e23", "0.0").round()) == "602214076 0 0 e15"
}

test "the Particle Data Group's rule changes at 355 and 950" {
  pdg = Policy { digits: :pdg }

  // These two are the examples in the Review of Particle Physics.
  expect counts(Measurement.parse("0.827", "0.119").round(pdg)) == "83 12 12 e-2"
  expect counts(Measurement.parse("0.827", "0.367").round(pdg)) == "8 4 4 e-1"

  expect counts(Measurement.parse("0.827", "0.1").round(pdg)) == "83 10 10 e-2"
  expect counts(Measurement.parse("0.827", "0.35499").round(pdg)) == "83 35 35 e-2"
  expect counts(Measurement.parse("0.827", "0.355").round(pdg)) == "8 4 4 e-1"
  expect counts(Measurement.parse("0.827", "0.94999").round(pdg)) == "8 9 9 e-1"
  expect counts(Measurement.parse("0.827", "0.95").round(pdg)) == "8 10 10 e-1"
  expect counts(Measurement.parse("0.827", "0.9999").round(pdg)) == "8 10 10 e-1"
}

test "the Particle Data Group's rule goes by the uncertainty before it's rounded up" {
  policy = Policy { digits: :pdg, rounds_uncertainty_up: true }
  expect Measurement.parse("0.827", "0.3541").round(policy).to_text() == "0.83 ± 0.36"
  expect Measurement.parse("0.827", "0.355").round(policy).to_text() == "0.8 ± 0.4"
  expect Measurement.parse("0.827", "0.901").round(policy).to_text() == "0.8 ± 1.0"
}
