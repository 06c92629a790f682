import ./tests/helpers { counts }

test "the longest numbers that are read by default are written in full" {
  nines = "9".repeat(5000)
  widest = Measurement.parse_lopsided(nines, nines, "1e-5000").round()
  zeros = "0".repeat(5000)
  expect widest.to_text() == "{nines}.{zeros}0 +{nines}.{zeros}0/-0.{zeros[1..]}10"

  vaguest = Measurement.parse("1e-5000", nines).round()
  expect vaguest.to_text() == "(0.0 ± 1.0) × 10⁵⁰⁰⁰"
}

test "the largest and smallest exponents work" {
  largest = Measurement(Number(12345, 0x7fff_ffff), Number(996, 0x7fff_ffff)).round()
  expect largest.to_text(Style { symbols: :ascii }) == "(1.23 +/- 0.10)e2147483651"

  smallest = Measurement(Number(12345, -0x8000_0000), Number(1, -0x8000_0000)).round()
  expect smallest.to_text(Style { symbols: :ascii }) == "(1.23450 +/- 0.00010)e-2147483644"
}

test "an exact value may have the largest exponent" {
  exact = Measurement(Number(15, 0x7fff_ffff), Number(0)).round()
  expect exact.to_text(Style { symbols: :ascii }) == "(1.5 +/- 0.0)e2147483648"
}

test "the smallest value is simply zero beside its uncertainty" {
  expect Measurement(Number(15, -0x8000_0000), Number(1)).round().to_text() == "0.0 ± 1.0"
}

// These are all the ways that a number can be far from the last place and add no digits.
test "a short answer is quick, whatever the exponents" (digits: i16, place: i32, elsewhere: i32) {
  policy = Policy { ties: each(Ties.all), rounds_uncertainty_up: each(false, true) }
  value = Number(digits, place)
  side = Number(25, place)
  zero = Number(0, elsewhere)
  expect counts(Measurement(value, zero).round(policy)) == "{digits} 0 0 e{place}"
  expect counts(Measurement(zero, side).round(policy)) == "0 25 25 e{place}"
  expect counts(Measurement.lopsided(value, side, zero).round(policy)) == "{digits} 25 0 e{place}"
  expect counts(Measurement.lopsided(value, zero, side).round(policy)) == "{digits} 0 25 e{place}"
  if Int(place) - elsewhere >= 5 {
    expect counts(Measurement(Number(digits, elsewhere), side).round(policy)) == "0 25 25 e{place}"
  }
}

test "an exact zero is short, however far it is from its exponent" (place: i32, exponent: i32) {
  if exponent == 0 { return }
  zero = Measurement(Number(0, place), Number(0)).round()
  expect zero.to_text(Style { exponent: :fixed(exponent), symbols: :ascii })
    == "(0 +/- 0)e{exponent}"
}

test "the most digits that a policy can ask for" {
  rounded = Measurement.parse("1", "0.5").round(Policy { digits: :significant(255) })
  expect rounded.to_text() == "1.{"0".repeat(255)} ± 0.5{"0".repeat(254)}"
}

test "a short answer is quick, however far apart the parts are" (place: i32, elsewhere: i32) {
  if Int(place) - elsewhere < 1 { return }
  parts = [Part(Number(25, place)), Part(Number(1, elsewhere)), Part(Number(0, elsewhere))]
  measurement = Measurement.of_parts(Number(7, place), parts)
  expect counts(measurement.round_total()) == "7 25 25 e{place}"

  up = Policy { rounds_uncertainty_up: true }
  expect counts(measurement.round_total(up)) == "7 26 26 e{place}"
  expect measurement.round(up).parts().map(part => "{part.plus}") == ["25", "1", "0"]
}

test "the longest parts that are read by default have an exact total" {
  // Without the last part, the total would be a tie.
  parts = [Part.parse("75e4996"), Part.parse("1e4998"), Part.parse("1e-5000")]
  measurement = Measurement.of_parts(Number(0), parts)
  expect counts(measurement.round_total(Policy { ties: :to_even })) == "0 13 13 e4997"

  zeros = "0".repeat(5000)
  expect measurement.round().to_text()
    == "0.{zeros} ± 75{zeros[4..]}.{zeros} ± 1{zeros[2..]}.{zeros} ± 0.{zeros[1..]}1"
}

test "a short answer is quick, however far under the limit it is" (limit: u8, place: i32) {
  if place > -Int(limit) - 3 { return }
  policy = Policy { max_decimals: limit }
  up = Policy { ..policy, rounds_uncertainty_up: true }
  single = Measurement(Number(70, place), Number(25, place))
  expect counts(single.round(policy)) == "7 3 3 e{place + 1}"
  expect counts(single.round(up)) == "0 1 1 e{-Int(limit)}"

  parts = [Part(Number(15, place)), Part(Number(20, place))]
  several = Measurement.of_parts(Number(70, place), parts)
  expect counts(several.round(policy)) == "7 2 2 e{place + 1}"
  expect counts(several.round_total(policy)) == "7 3 3 e{place + 1}"
  expect counts(several.round_total(up)) == "0 1 1 e{-Int(limit)}"
}
