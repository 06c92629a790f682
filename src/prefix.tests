import ./measurement { Measurement }
import ./style { Style, Symbols }

fn written(value: Str, uncertainty: Str, unit: Str, symbols: Symbols = :unicode) -> Text {
  Measurement.parse(value, uncertainty).round().to_text(Style { exponent: :prefix, unit, symbols })
}

test "a prefix stands in for the engineering exponent" {
  expect written("47123", "120", "Ω") == "(47.12 ± 0.12) kΩ"
  expect written("0.0000123", "0.0000012", "s") == "(12.3 ± 1.2) µs"
  expect written("0.0000123", "0.0000012", "s", :ascii) == "(12.3 +/- 1.2) us"
  expect written("12.3", "1.2", "V") == "(12.3 ± 1.2) V"
  expect written("47123", "120", "") == "(47.12 ± 0.12) k"
}

test "a carry can reach the next prefix" {
  expect written("999960", "1200", "Hz") == "(1.0000 ± 0.0012) MHz"
}

test "every prefix from quecto to quetta is in its place" {
  for step, prefix in "q r y z a f p n µ m _ k M G T P E Z Y R Q".words().list() {
    exponent = 3 * step - 30
    expected = "(1.50 ± 0.25) {prefix.trim_prefix("_")}g"
    expect written("1.5e{exponent}", "0.25e{exponent}", "g") == expected
  }
}

test "beyond the last prefix there's an exponent" {
  expect written("1.5e33", "0.25e33", "g") == "(1.50 ± 0.25) × 10³³ g"
  expect written("15e-33", "2.5e-33", "g") == "(15.0 ± 2.5) × 10⁻³³ g"
}

test "a compound unit takes the prefix on its first symbol" {
  unit =
    each("m/s", "m/s²", "m s⁻¹", "m / s", "N·m", "N*m", "W/(m K)", "mol/L", "V/√Hz", "V/µs", "V/°C")
  expect written("1500", "25", unit) == "(1.500 ± 0.025) k{unit}"
}

test "a unit that a prefix would distort keeps an exponent" {
  unit = each(
    "m²",
    "m^2",
    "m2",
    "m**2",
    "m ^2",
    "m ²",
    "s⁻¹",
    "s-1",
    "m³/s",
    "1/s",
    "kg",
    "mm",
    "min",
    "in",
    "%",
    "°C",
  )
  expect written("1500", "25", unit) == "(1.500 ± 0.025) × 10³ {unit}"
}
