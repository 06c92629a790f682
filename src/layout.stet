// What the finished output has to be, for the other modules' claims. None of this runs, and it
// shares no code with the writers that it judges.

import ./figures { Figures }
import ./rounded { Rounded }
import ./scale { Scale }
import ./style { Notation, Symbols }

pub spec type Medium = unicode | ascii

pub spec fn medium_of(symbols: Symbols) -> Medium {
  if symbols is :ascii { :ascii } else { :unicode }
}

// Whether `output` is the whole measurement. Its figures are made for the same power of ten that's
// written after them, or that the prefix stands for.
pub spec fn is_quantity(
  output: [u8],
  rounded: Rounded,
  scale: Scale,
  notation: Notation,
  medium: Medium,
) -> Bool {
  any figures: Figures {
    figures.spell(rounded, scale.exponent, notation)
      and output == quantity(numbers(figures, notation, medium), scale, notation, medium)
  }
}

pub spec fn quantity(numbers: [u8], scale: Scale, notation: Notation, medium: Medium) -> [u8] {
  power = if scale.exponent == 0 or scale.prefix.size > 0 {
    ""
  } else {
    times(scale.exponent, medium)
  }

  unit = if scale.prefix.size + scale.unit.size == 0 {
    ""
  } else {
    " " + prefixed_unit(scale, medium)
  }

  // Without the parentheses, what follows would seem to apply only to the uncertainty.
  is_grouped = notation is :plus_minus and (scale.exponent != 0 or scale.unit.size > 0)
  (if is_grouped { "(" + numbers + ")" } else { numbers }) + power + unit
}

pub spec fn numbers(figures: Figures, notation: Notation, medium: Medium) -> [u8] {
  opaque

  (if figures.is_negative { "-" } else { "" }) + figures.value + margin(figures, notation, medium)
}

pub spec fn margin(figures: Figures, notation: Notation, medium: Medium) -> [u8] {
  match (figures.margin, notation) {
    (:symmetric(both), :plus_minus) => (if medium is :ascii { " +/- " } else { " ± " }) + both
    (:symmetric(both), :parenthesized) => "(" + both + ")"
    (:lopsided(plus, minus), :plus_minus) => " +" + plus + "/-" + minus
    (:lopsided(plus, minus), :parenthesized) => "(+" + plus + "/-" + minus + ")"
  }
}

spec fn times(exponent: Int, medium: Medium) -> [u8] {
  if medium is :ascii {
    "e" + signed_decimal(exponent)
  } else {
    " × 10" + raised(signed_decimal(exponent))
  }
}

spec fn prefixed_unit(scale: Scale, medium: Medium) -> [u8] {
  is_micro = scale.prefix.size > 0 and scale.exponent == -6
  (if is_micro and medium is :ascii { "u" } else { scale.prefix }) + scale.unit
}

pub spec fn raised(number: [u8]) -> [u8] { number.flat_map(raised_char) }

pub spec fn raised_char(c: u8) -> [u8] {
  match c {
    '0' => "⁰"
    '1' => "¹"
    '2' => "²"
    '3' => "³"
    '4' => "⁴"
    '5' => "⁵"
    '6' => "⁶"
    '7' => "⁷"
    '8' => "⁸"
    '9' => "⁹"
    else => "⁻"
  }
}
