// What the tests in several files share.

import uncertainty { Measurement, Number, Part, Policy, Rounded, Style }

pub const parenthesized = Style { notation: :parenthesized }
pub const rounding_up = Policy { rounds_uncertainty_up: true }
pub const to_even = Policy { ties: :to_even }

// Returns `value` ± `uncertainty`, rounded and written as plain text.
pub fn written(
  value: Str,
  uncertainty: Str,
  style: Style = Style {},
  policy: Policy = Policy {},
) -> Text {
  Measurement.parse(value, uncertainty).round(policy).to_text(style)
}

// Returns the value, the first part's sides and their place, such as "981 3 3 e-2".
pub fn counts(rounded: Rounded) -> Text {
  "{rounded.value} {rounded.plus} {rounded.minus} e{rounded.place}"
}

pub fn labelled(value: Str, parts: [(Str, Str)]) -> Measurement {
  Measurement.of_parts(Number.parse(value), parts.map(((label, side)) => Part.parse(side, label)))
}

pub fn unlabelled(value: Str, sides: [Str]) -> Measurement {
  Measurement.of_parts(Number.parse(value), sides.map(side => Part.parse(side)))
}
