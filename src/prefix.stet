// Metric prefixes, and the units that can take one.

import ./unit_tokens { Tokens }

// Returns the prefix for 10^`exponent`, or none if there isn't one or `unit` can't take it.
pub fn for_unit(exponent: Int, unit: Str) -> Str? {
  claim if result is some(prefix) { stands_for(prefix, exponent) and not unit.is_empty() }

  if takes_prefix(unit) { symbol(exponent) } else { none }
}

// Whether a reader would take `prefix` for 10^`exponent`. Each step from 1 is a factor of 1000.
pub spec fn stands_for(prefix: [u8], exponent: Int) -> Bool {
  steps = exponent.abs() / 3
  letters = if exponent > 0 { "kMGTPEZYRQ" } else { "munpfazyrq" }
  exponent % 3 == 0
    and 1 <= steps <= 10
    and if exponent == -6 { prefix == "µ" } else { prefix == [letters[steps - 1]] }
}

table symbol(exponent: Int) -> Str? {
  -30  => "q"
  -27  => "r"
  -24  => "y"
  -21  => "z"
  -18  => "a"
  -15  => "f"
  -12  => "p"
  -9   => "n"
  -6   => "µ"
  -3   => "m"
  3    => "k"
  6    => "M"
  9    => "G"
  12   => "T"
  15   => "P"
  18   => "E"
  21   => "Z"
  24   => "Y"
  27   => "R"
  30   => "Q"
  else => none
}

// Units are listed because a prefix on the wrong one changes its meaning: milli and "in" would make
// minutes, and "kg" has a prefix already. The ohm is here as both U+03A9 and U+2126.
const prefixable_units = """
  m g s A K mol cd
  rad sr Hz N Pa J W C V F \u{3a9} \u{2126} ohm S Wb T H lm lx Bq Gy Sv kat
  L l eV Da bar Torr cal Wh Ah VA pc Jy Ci B bit
  """

// A prefix binds to the first symbol before any power does, so km² is 10⁶ m² and not 10³ m². So a
// unit takes one only if it starts with a listed symbol, and what follows can't be a power.
fn takes_prefix(unit: Str) -> Bool {
  var tokens = Tokens(unit)
  :word(first) = tokens.next() else return false
  if not prefixable_units.words().has(first) { return false }

  match tokens.next() {
    :end => true
    // Anything may divide it, as in "g/100 g", since a power there is only the divisor's.
    :per => true
    :slash => tokens.next() is not :end
    // Nobody writes a power in words after a times sign, so a word there is a factor even if it's
    // unknown, as in "N·foo". Anything else may be a power, as in "m**2".
    :times => tokens.next() is :word(_) | :open
    // A space or a dot may only look like a product, as in "m squared" and "A.U.". No list could
    // have every way to say such things, so here each word has to be known.
    :space | :dot => is_product_of_known_words(tokens)
    // This is a power, as in "m²" and "m^2", or something that's not understood.
    :word(_) | :open | :other => false
  }
}

// Whether all that comes before any divisor starts with a word, and has only words that are known.
fn is_product_of_known_words(take tokens: Tokens) -> Bool {
  claim terminates

  var token = tokens.next()
  if token is :open { token = tokens.next() }
  if token is not :word(_) { return false }

  while token is not :end | :slash | :per {
    decreases tokens.rest.size + if token is :end { 0 } else { 1 }

    if token is :word(word) and not is_known_word(word) { return false }
    next = tokens.next()

    // A dot that joins nothing ends an abbreviation, such as "s.d.", whose letters aren't units.
    if token is :dot and next is :end | :space | :times | :slash | :per { return false }
    token = next
  }

  true
}

// Units that may be a later factor, though they take no prefix themselves.
const unprefixed_units = "min h hr d a y yr ha t au Å M atm °C °F √Hz"

// These aren't units, but say how one was measured, as in "V rms". They leave its size alone, so
// "mV rms" is right.
const qualifiers = "rms ac dc"

// The prefixes that a later factor may have. Micro is here as U+00B5, U+03BC and u.
const all_prefixes = "q r y z a f p n \u{b5} \u{3bc} u m c d da h k M G T P E Z Y R Q"

fn is_known_word(word: Str) -> Bool {
  prefixable_units.words().has(word)
    or unprefixed_units.words().has(word)
    or qualifiers.words().has(word)
    or all_prefixes.words().any(prefix => {
      word.strip_prefix(prefix) is some(unit) and prefixable_units.words().has(unit)
    })
}
