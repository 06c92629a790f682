// Metric prefixes, and the units that can take one.

import unicode

// Returns the prefix for 10^`exponent`, or none if there isn't one or `unit` can't take it.
pub fn for_unit(exponent: Int, unit: Str) -> Str? {
  claim if result is some(prefix) { stands_for(prefix, exponent) and not unit.is_empty() }

  if takes_prefix(unit) { symbol(exponent) } else { none }
}

// Whether a reader would take `prefix` for 10^`exponent`. Each step from 1 is a factor of 1000.
pub spec fn stands_for(prefix: [u8], exponent: Int) -> Bool {
  steps = exponent.abs() / 3
  letters = if exponent > 0 { "kMGTPEZYRQ" } else { "munpfazyrq" }
  exponent % 3 == 0
    and 1 <= steps <= 10
    and if exponent == -6 { prefix == "µ" } else { prefix == [letters[steps - 1]] }
}

table symbol(exponent: Int) -> Str? {
  -30  => "q"
  -27  => "r"
  -24  => "y"
  -21  => "z"
  -18  => "a"
  -15  => "f"
  -12  => "p"
  -9   => "n"
  -6   => "µ"
  -3   => "m"
  3    => "k"
  6    => "M"
  9    => "G"
  12   => "T"
  15   => "P"
  18   => "E"
  21   => "Z"
  24   => "Y"
  27   => "R"
  30   => "Q"
  else => none
}

// Units are listed because a prefix on the wrong one changes its meaning: milli and "in" would make
// minutes, and "kg" has a prefix already. The ohm is here as both U+03A9 and U+2126.
const prefixable_units = """
  m g s A K mol cd
  rad sr Hz N Pa J W C V F \u{3a9} \u{2126} ohm S Wb T H lm lx Bq Gy Sv kat
  L l eV Da bar Torr cal Wh Ah VA pc Jy Ci B bit
  """

// What else may follow one of those in a product, with no sign between them.
const other_factors = "min h hr d a y yr ha t au Å M atm °C °F √Hz rms ac dc"

// The prefixes that a later factor may have. Micro is here as U+00B5, U+03BC and u.
const all_prefixes = "q r y z a f p n \u{b5} \u{3bc} u m c d da h k M G T P E Z Y R Q"

// A prefix binds to the first symbol before any power does, so km² is 10⁶ m² and not 10³ m². It's
// safe only if that symbol stands alone, or is multiplied or divided by another.
fn takes_prefix(unit: Str) -> Bool {
  prefixable_units.words().any(first => {
    unit.strip_prefix(first) is some(rest)
      and (rest.is_empty() or starts_another_factor(respelled(rest)))
  })
}

// Returns `text` with * for each times sign, and one space for each run of whitespace, or none if
// that's beside a * or a /.
fn respelled(text: Str) -> Text {
  var plain = ""
  for c in text.chars {
    if c.is_space() {
      if plain.bytes.last() is not some(' ' | '*' | '/') { plain.push(' ') }
    } else if c is '/' | '·' | '⋅' | '*' | '×' {
      if plain.ends_with(" ") { _ = plain.pop() }
      plain.push(if c == '/' { '/' } else { '*' })
    } else {
      plain.push_char(c)
    }
  }

  plain
}

fn starts_another_factor(rest: Str) -> Bool {
  if rest.starts_with(" per ") { return true }
  if rest.strip_prefix("/") is some(divisor) { return not divisor.is_empty() }

  // This turns away the power in "m**2".
  if rest.strip_prefix("*") is some(factor) {
    return factor.starts_with("(") or starts_with_symbol(factor)
  }

  // A space or a dot may only look like a product, as in "m to the fourth" and "A.U.".
  (rest.starts_with(" ") or rest.starts_with(".")) and is_product_of_units(rest[1..])
}

// Any word could be a power, so each has to be a known unit, up to where a divisor begins.
fn is_product_of_units(text: Str) -> Bool {
  product = text.cut('/').0.cut_text(" per ").0
  is_abbreviation = product.ends_with(".") or product.contains(". ") or product.contains(".*")
  not is_abbreviation
    and starts_with_symbol(product.trim_prefix("("))
    and symbols_in(product).all(is_unit)
}

// Returns "kg" and "m" for "(kg m²)".
fn symbols_in(text: Str) -> List<Text> {
  var spaced = ""
  for c in text.chars {
    spaced.push_char(if is_in_symbol(c) { c } else { ' ' })
  }

  spaced.words().map(word => "{word}")
}

fn starts_with_symbol(text: Str) -> Bool { text.chars.first() is some(c) and is_in_symbol(c) }

fn is_in_symbol(c: Char) -> Bool { unicode.is_letter(c) or c is '°' | '√' }

fn is_unit(word: Str) -> Bool {
  prefixable_units.words().has(word)
    or other_factors.words().has(word)
    or all_prefixes.words().any(prefix => {
      word.strip_prefix(prefix) is some(unit) and prefixable_units.words().has(unit)
    })
}
