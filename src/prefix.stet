// Metric prefixes, and the units that can take one.

// Returns the prefix for 10^`exponent`, or none if there isn't one or `unit` can't take it.
pub fn for_unit(exponent: Int, unit: Str) -> Str? {
  claim if result is some(prefix) { stands_for(prefix, exponent) }

  if takes_prefix(unit) { symbol(exponent) } else { none }
}

// Whether a reader would take `prefix` for 10^`exponent`. Each step from 1 is a factor of 1000.
pub spec fn stands_for(prefix: [u8], exponent: Int) -> Bool {
  steps = exponent.abs() / 3
  letters = if exponent > 0 { "kMGTPEZYRQ" } else { "munpfazyrq" }
  exponent % 3 == 0
    and 1 <= steps <= 10
    and if exponent == -6 { prefix == "µ" } else { prefix == [letters[steps - 1]] }
}

table symbol(exponent: Int) -> Str? {
  -30  => "q"
  -27  => "r"
  -24  => "y"
  -21  => "z"
  -18  => "a"
  -15  => "f"
  -12  => "p"
  -9   => "n"
  -6   => "µ"
  -3   => "m"
  3    => "k"
  6    => "M"
  9    => "G"
  12   => "T"
  15   => "P"
  18   => "E"
  21   => "Z"
  24   => "Y"
  27   => "R"
  30   => "Q"
  else => none
}

// Units are listed because a prefix on the wrong one changes its meaning: milli and "in" would make
// minutes, and "kg" has a prefix already. The ohm is here as both U+03A9 and U+2126.
const prefixable_units = """
  m g s A K mol cd
  rad sr Hz N Pa J W C V F \u{3a9} \u{2126} ohm S Wb T H lm lx Bq Gy Sv kat
  L l eV Da bar Torr cal Wh Ah VA pc Jy Ci B bit
  """

// A prefix binds to the first symbol before any power does, so km² is 10⁶ m² and not 10³ m². It's
// safe only if that symbol stands alone, or is multiplied or divided by another.
fn takes_prefix(unit: Str) -> Bool {
  unit.is_empty() or prefixable_units.words().any(first => {
    unit.strip_prefix(first) is some(rest) and (rest.is_empty() or starts_another_factor(rest))
  })
}

fn starts_another_factor(rest: Str) -> Bool {
  // These only look like products: "m squared", "m sq.", "m cubed" and "m.p.h.".
  if [" sq", " cu", ".p."].any(start => rest.starts_with(start)) { return false }

  ["/", " / ", " ", "·", "⋅", "*", "."].any(separator => {
    factor = rest.strip_prefix(separator) else return false

    // This turns away the powers in "m**2", "m ^2" and "m ²".
    factor.chars.first() is some(c)
      and c is 'a'..='z' | 'A'..='Z' | '(' | '°' | '√' | 'µ' | 'Α'..='ω'
  })
}
