// Floats of either size, as a caller meets them.

import uncertainty { Measurement, Number, Part, Policy, Problem, Style }
import ./helpers { rounding_up }

fn of_f32s(value: F32, uncertainty: F32, policy: Policy = Policy {}) -> Text {
  Measurement.of_floats(value, uncertainty).round(policy).to_text()
}

test "a 32-bit float is rounded by the digits that it prints with" {
  expect of_f32s(2.675, 0.12) == "2.68 ± 0.12"
  expect of_f32s(9.81, 0) == "9.81 ± 0.00"
  expect of_f32s(9.81, 0.1, rounding_up) == "9.81 ± 0.10"
  expect of_f32s(9.81, 0.1, Policy { ..rounding_up, digits: :significant(1) }) == "9.8 ± 0.1"
}

test "parts made from 32-bit floats, and their total, are rounded by their printed digits" {
  parts = [Part.of_float(F32(0.3)), Part.of_float(F32(0.4))]
  gravity = Measurement.of_parts(Number.of_float(F32(9.81)), parts)
  expect gravity.round(rounding_up).to_text() == "9.81 ± 0.30 ± 0.40"
  expect gravity.round_total(rounding_up).to_text() == "9.81 ± 0.50"
}

test "a value and its uncertainty may be floats of different sizes" {
  expect Measurement.of_floats(F32(2.675), F64(0.12)).round().to_text() == "2.68 ± 0.12"
  expect Measurement.of_floats(F64(9.81), F32(0.1)).round(rounding_up).to_text() == "9.81 ± 0.10"
}

test "a 32-bit float that's infinite or NaN is refused" {
  bad = each(F32.infinity(), -F32.infinity(), F32.nan())
  expect Number.of_float(bad) fails :not_finite
  expect Part.of_float(bad) fails :not_finite
  expect of_f32s(bad, 1) fails :not_finite
  expect of_f32s(1, bad) fails :not_finite
}

test "an infinite float is refused in plain words" {
  refusal = ("{Number.of_float(F64.infinity()).exponent}") catch problem { "{problem}" }
  expect refusal == "a number is infinite or NaN"
}

test "a 64-bit float keeps all of its digits, even if it was made from a 32-bit one" {
  gravity = each(9.8100004196167, F64(F32(9.81)))
  expect Measurement.of_floats(gravity, 0.0).round().to_text()
    == "9.8100004196167 ± 0.0000000000000"
}

test "a bare number is a 64-bit float" {
  expect Measurement.of_floats(1500, 25).round().to_text() == "1500 ± 25"
  expect Part.of_float(25) == Part.parse("25")
  expect Number.of_float(1 << 60) == Number.parse("1152921504606847000")
  expect Measurement.of_floats(F32(1), 0.123456789012).plus == Number.parse("0.123456789012")
}

test "a bare whole number is the nearest 64-bit float, while a Number keeps every digit" {
  expect Measurement.of_floats(123456789, 25).round().to_text() == "123456789 ± 25"
  expect Measurement.of_floats(9007199254740993, 0).round().to_text() == "9007199254740992 ± 0"
  expect Measurement(Number(9007199254740993), Number(0)).round().to_text()
    == "9007199254740993 ± 0"
}

test "a large float with no uncertainty keeps every zero that it prints with" {
  style = Style { exponent: :scientific }
  expect Measurement.of_floats(4.7e18, 0).round().to_text(style)
    == "(4.700000000000000000 ± 0.000000000000000000) × 10¹⁸"
  expect Measurement.parse("4.7e18", "0").round().to_text(style) == "(4.7 ± 0.0) × 10¹⁸"
}

test "the noise in a computed float counts as measured" {
  expect Measurement.of_floats(1.0, 3.0 * F64(0.1)).round(rounding_up).to_text() == "1.00 ± 0.31"
}

type Positive = F32 where it > 0
type Reader { read: fn(F64) -> Number fails Problem }

test "a float may be refined, boxed or in a list, and a call may be stored" {
  tenth = Number(1, -1)
  positive: Positive = 0.1
  readings: List<F32> = [0.1]
  expect Number.of_float(positive) == tenth
  expect Number.of_float(Box.of(F32(0.1))) == tenth and Number.of_float(Frozen.of(0.1)) == tenth
  expect readings.map(Number.of_float) == [tenth]
  expect Reader { read: Number.of_float }.read(0.1) == tenth
}

// Returns what a call makes, or why it's refused. Text such as "NaN" is refused in other words.
fn outcome<T: Owned>(make: fn() -> T fails Problem) -> (T?, Problem?) {
  made = make() catch problem {
    return (none, if problem is :not_a_number(_) { Problem.not_finite } else { problem })
  }

  (made, none)
}

test "every call takes any float as the text that it prints as" (narrow: F32, wide: F64) {
  expect outcome(() => Number.of_float(narrow)) == outcome(() => Number.parse("{narrow}"))
  expect outcome(() => Number.of_float(wide)) == outcome(() => Number.parse("{wide}"))
  expect outcome(() => Part.of_float(narrow, "a")) == outcome(() => Part.parse("{narrow}", "a"))
  expect outcome(() => Part.of_float(wide, "a")) == outcome(() => Part.parse("{wide}", "a"))
  expect outcome(() => Measurement.of_floats(narrow, wide))
    == outcome(() => Measurement.parse("{narrow}", "{wide}"))
  expect outcome(() => Measurement.of_floats(wide, narrow))
    == outcome(() => Measurement.parse("{wide}", "{narrow}"))
}

// Generated floats lean toward a few simple ones, so this goes through every exponent.
test "a 32-bit float of any size is its text, and once widened is that float's text" {
  for bits in 0..=0x7f7f_ffff by 100_003 {
    narrow = F32.from_bits(u32(bits))
    expect Number.of_float(narrow) == Number.parse("{narrow}")
    expect Number.of_float(F64(narrow)) == Number.parse("{F64(narrow)}")
  }
}
