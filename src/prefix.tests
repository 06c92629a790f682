import unicode
import ./measurement { Measurement }
import ./style { Style, Symbols }
import /tests/helpers { written }

fn prefixed(unit: Str, symbols: Symbols = :unicode) -> Style {
  Style { exponent: :prefix, unit, symbols }
}

fn expect_prefix(unit: Str) {
  expect written("1500", "25", prefixed(unit)) == "(1.500 ± 0.025) k{unit}"
}

fn expect_exponent(unit: Str) {
  expect written("1500", "25", prefixed(unit)) == "(1.500 ± 0.025) × 10³ {unit}"
}

test "a prefix stands in for the engineering exponent" {
  expect written("47123", "120", prefixed("Ω")) == "(47.12 ± 0.12) kΩ"
  expect written("0.0000123", "0.0000012", prefixed("s")) == "(12.3 ± 1.2) µs"
  expect written("0.0000123", "0.0000012", prefixed("s", :ascii)) == "(12.3 +/- 1.2) us"
  expect written("12.3", "1.2", prefixed("V")) == "(12.3 ± 1.2) V"
}

test "with no unit there's an exponent, since a lone m would read as meters" {
  ratio = Measurement.parse("0.0123", "0.0012").round()
  style = Style { exponent: :prefix }
  expect ratio.to_text(style) == "(12.3 ± 1.2) × 10⁻³"
  expect ratio.to_text(Style { ..style, symbols: :ascii }) == "(12.3 +/- 1.2)e-3"
  expect ratio.to_html(style).text() == "(12.3&nbsp;±&nbsp;1.2)&nbsp;×&nbsp;10<sup>−3</sup>"
  expect ratio.to_text(Style { ..style, unit: "m" }) == "(12.3 ± 1.2) mm"
}

test "a count with no unit doesn't get a lone k" {
  expect written("47123", "120", prefixed("")) == "(47.12 ± 0.12) × 10³"
  count = Measurement.parse("47120", "120").round()
  expect count.to_text(Style { exponent: :prefix, notation: :parenthesized }) == "47.12(12) × 10³"
}

test "a carry can reach the next prefix" {
  expect written("999960", "1200", prefixed("Hz")) == "(1.0000 ± 0.0012) MHz"
}

test "every prefix from quecto to quetta is in its place" {
  for step, prefix in "q r y z a f p n µ m _ k M G T P E Z Y R Q".words().list() {
    exponent = 3 * step - 30
    expected = "(1.50 ± 0.25) {prefix.trim_prefix("_")}g"
    expect written("1.5e{exponent}", "0.25e{exponent}", prefixed("g")) == expected
  }
}

test "beyond the last prefix there's an exponent" {
  expect written("1.5e33", "0.25e33", prefixed("g")) == "(1.50 ± 0.25) × 10³³ g"
  expect written("15e-33", "2.5e-33", prefixed("g")) == "(15.0 ± 2.5) × 10⁻³³ g"
}

test "a compound unit takes the prefix on its first symbol" {
  unit =
    each("m/s", "m/s²", "m s⁻¹", "m / s", "N·m", "N*m", "W/(m K)", "mol/L", "V/√Hz", "V/µs", "V/°C")
  expect_prefix(unit)
}

test "a unit that a prefix would distort keeps an exponent" {
  unit = each(
    "m²",
    "m^2",
    "m2",
    "m**2",
    "m ^2",
    "m ²",
    "s⁻¹",
    "s-1",
    "m³/s",
    "1/s",
    "kg",
    "mm",
    "min",
    "in",
    "%",
    "°C",
  )
  expect_exponent(unit)
}

test "a power in words, or a dotted abbreviation, isn't taken for a product" {
  unit = each("m squared", "m sq.", "m cubed", "m.p.h.", "m.p.g", "g.p.m.")
  expect_exponent(unit)
}

test "an unusual spelling of a power or an abbreviation isn't taken for a product" {
  unit = each(
    "m (squared)",
    "m Squared",
    "m to the fourth",
    "m (2)",
    "m al cuadrado",
    "s inverse",
    "g force",
    "N mi",
    "A.U.",
    "s.d.",
    "m.P.H.",
  )

  expect_exponent(unit)
}

test "a product that looks like an abbreviation or a power in words takes a prefix" {
  unit = each("N.m", "m.s-1", "N s", "m per second squared", "g/cu cm", "g.pc")
  expect_prefix(unit)
}

test "a unit takes a prefix if it's divided by a number, or multiplied with a cross or spaces" {
  expect written("0.0123", "0.0012", prefixed("g/100 g")) == "(12.3 ± 1.2) mg/100 g"
  unit = each("g/100g", "g/24 h", "L/100 km", "N×m", "N × m", "N · m", "N * m", "m /s", "m/ s")
  expect_prefix(unit)
}

test "a product with a no-break space, a thin space or two spaces takes a prefix" {
  space = each("\u{a0}", "\u{2009}", "  ")
  unit = each("N{space}m", "m{space}s⁻¹")
  expect_prefix(unit)
}

test "a power or a prefixed unit keeps the exponent, whatever its spaces and divisor" {
  unit = each("m ** 2", "m * 2", "m × 10³", "m²/100 g", "kg/100 g", "m\u{a0}squared", "m\u{a0}²")
  expect_exponent(unit)
}

test "a unit that's divided by nothing keeps the exponent" {
  unit = each("m/", "m /", "m/ ", "m / ")
  expect_exponent(unit)
}

test "an unknown word takes a prefix after a times sign, but not after a space" {
  unit = each("N·foo", "N · foo", "N×foo", "N·(m s)")
  expect_prefix(unit)
  expect_exponent("N foo")
}

test "a unit goes by its spelling, so m/z is read as meters" {
  expect written("1296.685", "0.012", prefixed("m/z")) == "(1.296685 ± 0.000012) km/z"
}

// The SI's units that have no prefix of their own, and then the others that take one in practice.
// A unit belongs here only if a prefix on it can't be read as anything else.
const metric_units = """
  A Bq C cd F g Gy H Hz J K kat lm lx m mol N Pa rad S s sr Sv T V W Wb \u{3a9} \u{2126} ohm
  Ah B bar bit cal Ci Da eV Jy L l pc Torr VA Wh
  """

// Units that a reader knows, and that aren't a prefix on a metric unit.
const other_units = """
  ft in yd mi mil nmi kt kn pt qt gal lb lbf oz gr ct t ac ha a yr d h hr min au ly
  psi atm at mmHg hp Btu mph rpm ppm ppb ppt dB Np G M u Å % °C °F ° rem
  """

const prefixes = "q r y z a f p n µ u m c d da h k M G T P E Z Y R Q"

test "the metric units take a prefix, and no others are listed" {
  expect prefixable_units.words().list().sorted() == metric_units.words().list().sorted()
  for unit in metric_units.words() { expect_prefix(unit) }
}

test "a unit that isn't metric keeps an exponent, alone or in a compound" {
  rest = each("", "/s", " s")
  for unit in other_units.words() { expect_exponent(unit + rest) }
}

test "a unit never gets a second prefix" {
  for prefix in prefixes.words() {
    for unit in prefixable_units.words() {
      expect for_unit(3, prefix + unit) is none and for_unit(3, "{prefix}{unit}/s") is none
    }
  }
}

test "a prefix never turns a unit into a different one" {
  var spelled = Set.of(other_units.words().map(unit => "{unit}"))
  for unit in prefixable_units.words() { spelled.add(unit) }
  for exponent in -30..=30 {
    for unit in prefixable_units.words() {
      prefix = for_unit(exponent, unit) else continue
      expect not spelled.has(prefix + unit)
      spelled.add(prefix + unit)
    }
  }
}

test "no unit takes a prefix under a power" {
  power = each("²", "³", "⁻¹", "2", "-1", "^2", "^(1/2)", "**2", " ²", " ^2", " 2", " -1", ".5")
  for unit in prefixable_units.words() { expect for_unit(3, unit + power) is none }
}

// What else may follow a metric unit in a product. The last three say how it was measured.
const other_symbols = "min h hr d a y yr ha t au Å M atm °C °F √Hz rms ac dc"

table Times | sign: Str {
  space     | " "
  dot       | "."
  middle    | "·"
  star      | "*"
  operator  | "⋅"
  cross     | "×"
}

table Raised  | power: Str {
  once        | ""
  superscript | "⁻²"
  caret       | "^2"
  bare        | "-1"
}

data Factor { times: Times, is_metric: Bool, prefix: u8?, unit: u8, raised: Raised }

fn pick(choices: Str, at: u8) -> Text {
  words = choices.words().list()
  words[Int(at) % words.size]
}

fn Factor.spelled(self) -> Text {
  prefix = if @prefix is some(at) { pick(prefixes, at) } else { "" }
  symbol = if @is_metric { prefix + pick(metric_units, @unit) } else { pick(other_symbols, @unit) }
  "{@times.sign}{symbol}{@raised.power}"
}

fn is_known(word: Str) -> Bool {
  "{metric_units} {other_symbols} per".words().has(word)
    or prefixes.words().any(prefix => metric_units.words().any(unit => prefix + unit == word))
}

test "any product of units takes a prefix, whatever divides it" (first: u8, factors: List<Factor>) {
  product = pick(metric_units, first) + factors.map(factor => factor.spelled()).join("")
  unit = product + each("", "/s", " / day", " per second squared", "/100 g", " /24h", "/ %")
  expect_prefix(unit)
}

// No list could have every way to write a power or a unit's name, in every language. So a prefix is
// right only if each word is known to be a unit.
test "an unknown word after a space or a dot could mean anything, so it keeps the exponent" (
  first: u8,
  factors: List<Factor>,
  letters: List<u8>,
) {
  alphabet = "abcdefghijklmnopqrstuvwxyzABCDEFGHIJKLMNOPQRSTUVWXYZéß平方".char_list()
  word = letters.map(at => "{alphabet[Int(at) % alphabet.size]}").join("")
  if word.is_empty() or is_known(word) { return }

  between = factors.map(factor => Factor { ..factor, times: :space }.spelled()).join("")
  unit = pick(metric_units, first) + between + each(" {word}", " ({word})", ".{word}")
  expect_exponent(unit)
}

test "a dotted abbreviation keeps the exponent, even if its letters are units" {
  for first in metric_units.words() {
    for second in metric_units.words() {
      for rest in ["", "/s", " s"] { expect for_unit(3, "{first}.{second}.{rest}") is none }
    }
  }
}

// Returns pairs of the plainest way to join two words, and another that means the same.
fn joints(space: Str) -> List<(Text, Text)> {
  var pairs: List<(Text, Text)> = [(".", "."), (" ", space)]
  for sign in ["/", "·", "⋅", "*", "×"] {
    plainest = if sign == "/" { "/" } else { "·" }
    for spelled in ["{sign}", space + sign, sign + space, space + sign + space] {
      pairs.push((plainest, spelled))
    }
  }

  pairs
}

test "neither spacing nor the choice of a times sign decides whether a unit takes a prefix" {
  pairs = joints(each(" ", "  ", "\u{a0}", "\t\u{2009} "))
  second = each("s", "s⁻¹", "(s", "2", "10³", "²", "*2", "squared", "d.", "per")
  for third in ["s", "2", "squared"] {
    for (plain, spelled) in pairs {
      for (next_plain, next_spelled) in pairs {
        expect for_unit(3, "m{spelled}{second}{next_spelled}{third}")
          == for_unit(3, "m{plain}{second}{next_plain}{third}")
      }
    }
  }
}

test "a divisor never decides whether a unit takes a prefix" (first: u8, divisor: Text) {
  unit = pick(metric_units, first)
  expect for_unit(3, "{unit}/1{divisor}") == "k"
  expect for_unit(3, "{unit}²/1{divisor}") is none
  if not unicode.trim(divisor).is_empty() { expect for_unit(3, "{unit}/{divisor}") == "k" }
}

test "a dotted abbreviation keeps the exponent when it's multiplied, however that's spelled" {
  for (_, joint) in joints(each(" ", "\u{a0}")).filter(pair => pair.0 != ".") {
    expect for_unit(3, "s.d.{joint}m") is none
  }
}
