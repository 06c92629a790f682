// What the finished output has to be, for the other modules' claims. None of this runs, and it
// shares no code with the writers that it judges.

import ./figures { Figures, Margin, Sides }
import ./rounded { Rounded }
import ./scale { Scale }
import ./style { Notation, Symbols }

pub spec type Medium = unicode | ascii | html

pub spec fn medium_of(symbols: Symbols) -> Medium {
  if symbols is :ascii { :ascii } else { :unicode }
}

// Whether `output` is the whole measurement. Its figures are made for the same power of ten that's
// written after them, or that the prefix stands for.
pub spec fn is_quantity(
  output: [u8],
  rounded: Rounded,
  scale: Scale,
  notation: Notation,
  medium: Medium,
) -> Bool {
  any figures: Figures {
    figures.spell(rounded, scale.exponent, notation)
      and output == quantity(numbers(figures, notation, medium), scale, notation, medium)
  }
}

pub spec fn quantity(numbers: [u8], scale: Scale, notation: Notation, medium: Medium) -> [u8] {
  power = if scale.exponent == 0 or scale.prefix.size > 0 {
    ""
  } else {
    times(scale.exponent, medium)
  }

  unit = if scale.unit.size == 0 { "" } else { space(medium) + prefixed_unit(scale, medium) }

  // Without the parentheses, what follows would seem to apply only to the uncertainty.
  is_grouped = notation is :plus_minus and (scale.exponent != 0 or scale.unit.size > 0)
  (if is_grouped { "(" + numbers + ")" } else { numbers }) + power + unit
}

// What a column's cells count in.
pub spec fn heading(scale: Scale, medium: Medium) -> [u8] {
  if scale.exponent == 0 or scale.prefix.size > 0 { return prefixed_unit(scale, medium) }
  unit = if scale.unit.size == 0 { "" } else { space(medium) + prefixed_unit(scale, medium) }
  power_of_ten(scale.exponent, medium) + unit
}

// Whether `output` is just the figures, as they're made for the heading's power of ten.
pub spec fn is_html_cell(output: [u8], rounded: Rounded, scale: Scale, notation: Notation) -> Bool {
  any figures: Figures {
    figures.spell(rounded, scale.exponent, notation) and output == numbers(figures, notation, :html)
  }
}

// The same for a cell of plain text, which may be padded.
pub spec fn is_text_cell(
  output: [u8],
  rounded: Rounded,
  scale: Scale,
  notation: Notation,
  medium: Medium,
) -> Bool {
  any figures: Figures {
    figures.spell(rounded, scale.exponent, notation)
      and is_padded(output, figures, notation, medium)
  }
}

// How many spaces a cell has before its value, after its value, after each part, and at its end.
pub spec data Padding { before: Int, between: Int, gaps: List<Int>, after: Int }

pub spec fn is_padded(output: [u8], figures: Figures, notation: Notation, medium: Medium) -> Bool {
  opaque

  any padding: Padding {
    (notation is :plus_minus or (padding.between == 0 and padding.gaps.size == 0))
      and output == padded(figures, padding, notation, medium)
  }
}

pub spec fn padded(figures: Figures, padding: Padding, notation: Notation, medium: Medium) -> [u8] {
  repeated_byte(' ', padding.before)
    + signed_value(figures, medium)
    + repeated_byte(' ', padding.between)
    + margins(figures.margins, padding.gaps, notation, medium)
    + repeated_byte(' ', padding.after)
}

// A padded cell is still one with more spaces at its end.
pub proof fn may_end_in_spaces(
  cell: [u8],
  count: Int,
  figures: Figures,
  notation: Notation,
  medium: Medium,
) {
  require is_padded(cell, figures, notation, medium)
  claim is_padded(cell + repeated_byte(' ', count), figures, notation, medium)

  prove every padding: Padding {
    if cell == padded(figures, padding, notation, medium) {
      cell + repeated_byte(' ', count) == padded(
        figures,
        Padding { ..padding, after: max(padding.after, 0) + max(count, 0) },
        notation,
        medium,
      )
    }
  }
}

pub spec fn numbers(figures: Figures, notation: Notation, medium: Medium) -> [u8] {
  opaque

  signed_value(figures, medium) + margins(figures.margins, [], notation, medium)
}

pub spec fn signed_value(figures: Figures, medium: Medium) -> [u8] {
  (if figures.is_negative { minus_sign(medium) } else { "" }) + figures.value
}

// Every part, one after another, each followed by its gap if it has one.
pub spec fn margins(parts: [Margin], gaps: [Int], notation: Notation, medium: Medium) -> [u8] {
  last = parts.last() else return ""
  at = parts.size - 1
  margins(parts[..at], gaps, notation, medium)
    + margin(last, at == 0, notation, medium)
    + repeated_byte(' ', gaps.get(at) else 0)
}

pub spec fn margin(part: Margin, is_first: Bool, notation: Notation, medium: Medium) -> [u8] {
  opaque

  label = if notation is :parenthesized or part.label.size == 0 {
    ""
  } else {
    space(medium) + "(" + escaped(part.label, medium) + ")"
  }

  unlabelled(part.sides, is_first, notation, medium) + label
}

pub spec fn unlabelled(part: Sides, is_first: Bool, notation: Notation, medium: Medium) -> [u8] {
  match (part, notation) {
    (:symmetric(both), :plus_minus) =>
      space(medium) + (if medium is :ascii { "+/-" } else { "±" }) + space(medium) + both
    (:symmetric(both), :parenthesized) => "(" + both + ")"
    (:lopsided(plus, minus), :plus_minus) =>
      (if medium is :html and is_first { "" } else { space(medium) }) + sides(plus, minus, medium)
    (:lopsided(plus, minus), :parenthesized) => "(" + sides(plus, minus, medium) + ")"
  }
}

spec fn sides(plus: [u8], minus: [u8], medium: Medium) -> [u8] {
  if medium is :html {
    "<sup>+" + plus + "</sup><sub>−" + minus + "</sub>"
  } else {
    "+" + plus + "/-" + minus
  }
}

spec fn times(exponent: Int, medium: Medium) -> [u8] {
  if medium is :ascii { return "e" + signed_decimal(exponent) }
  space(medium) + "×" + space(medium) + power_of_ten(exponent, medium)
}

pub spec fn power_of_ten(exponent: Int, medium: Medium) -> [u8] {
  sign = if exponent < 0 { minus_sign(medium) } else { "" }
  match medium {
    :unicode => "10" + raised(signed_decimal(exponent))
    :ascii => "1e" + signed_decimal(exponent)
    :html => "10<sup>" + sign + decimal(exponent.abs()) + "</sup>"
  }
}

spec fn prefixed_unit(scale: Scale, medium: Medium) -> [u8] {
  is_micro = scale.prefix.size > 0 and scale.exponent == -6
  prefix = if is_micro and medium is :ascii { "u" } else { scale.prefix }
  prefix + escaped(scale.unit, medium)
}

spec fn escaped(text: [u8], medium: Medium) -> [u8] {
  if medium is :html { text.html_escaped() } else { text }
}

spec fn space(medium: Medium) -> [u8] {
  if medium is :html { "&nbsp;" } else { " " }
}

spec fn minus_sign(medium: Medium) -> [u8] {
  if medium is :html { "−" } else { "-" }
}

pub spec fn raised(number: [u8]) -> [u8] { number.flat_map(raised_char) }

pub spec fn raised_char(c: u8) -> [u8] {
  match c {
    '0' => "⁰"
    '1' => "¹"
    '2' => "²"
    '3' => "³"
    '4' => "⁴"
    '5' => "⁵"
    '6' => "⁶"
    '7' => "⁷"
    '8' => "⁸"
    '9' => "⁹"
    else => "⁻"
  }
}
