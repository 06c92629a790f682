// Writes measurements as plain text.

import ./figures { Figures, Margin }
import ./layout { medium_of }
import ./rounded { Rounded }
import ./scale { Scale }
import ./style { Style, Symbols }

const superscript_digits = ['⁰', '¹', '²', '³', '⁴', '⁵', '⁶', '⁷', '⁸', '⁹']

// Returns the whole measurement, such as "(9.813 ± 0.030) × 10³ m".
pub fn quantity(rounded: Rounded, scale: Scale, style: Style) -> Text {
  claim layout.is_quantity(result, rounded, scale, style.notation, medium_of(style.symbols))

  figures = Figures(rounded, scale.exponent, style.notation)
  var text = with_margins(value(figures), figures, [], style)
  if scale.needs_grouping(style.notation) { text = "({text})" }
  if scale.has_power() { text += times_power(scale.exponent, style.symbols) }
  if scale.has_unit() { text += " {unit(scale, style.symbols)}" }
  text
}

// Returns the exponent and the unit by themselves, such as "10³ m".
pub fn heading(scale: Scale, symbols: Symbols) -> Text {
  claim result == layout.heading(scale, medium_of(symbols))

  if not scale.has_power() { return unit(scale, symbols) }
  power = match symbols {
    :unicode => "10{superscript(scale.exponent)}"
    :ascii => "1e{scale.exponent}"
  }

  if scale.has_unit() { "{power} {unit(scale, symbols)}" } else { power }
}

// Returns each value and its uncertainty, padded to one width, with the decimal points in line.
pub fn aligned(rows: [Figures], style: Style) -> List<Text> {
  spec medium = medium_of(style.symbols)
  claim result.size == rows.size
  claim every at, cell in result { layout.is_padded(cell, rows[at], style.notation, medium) }

  bare = rows.map(value)
  whole_width = widest(bare, whole_size)
  values = bare.map(text => " ".repeat(whole_width - whole_size(text)) + text)

  // A ± lines up too, but parentheses have to touch the digits that they count.
  value_width = if style.notation is :plus_minus { widest(values, Str.char_count) } else { 0 }
  widths: List<Size> = if style.notation is :plus_minus { margin_widths(rows, style) } else { [] }
  cells = List.filled_by(rows.size, i => {
    with_margins(values[i].pad_end(value_width), rows[i], widths, style)
  })

  cell_width = widest(cells, Str.char_count)
  prove every at in 0..rows.size {
    layout.is_padded(cells[at].pad_end(cell_width), rows[at], style.notation, medium)
  } by {
    padding = layout.Padding {
      before: whole_width - whole_size(bare[at]),
      between: max(value_width - values[at].char_count(), 0),
      widths,
      after: cell_width - cells[at].char_count(),
    }

    prove cells[at].pad_end(cell_width) == layout.padded(rows[at], padding, style.notation, medium)
  }

  cells.map(cell => cell.pad_end(cell_width))
}

// Returns how wide the widest first part is, then the widest second, and so on. It leaves out the
// last position, since nothing comes after that.
fn margin_widths(rows: [Figures], style: Style) -> List<Size> {
  most_parts = rows.map(row => row.margins.size).max() else 0
  var widths = List<Size>.filled(max(most_parts - 1, 0), 0)
  for row in rows {
    for at, part in row.margins.first_items(widths.size) {
      widths[at] = max(widths[at], margin(part, style).char_count())
    }
  }

  widths
}

fn whole_size(number: Str) -> Size { number.find_or_end('.') }

fn widest(texts: [Text], width: fn(Str) -> Size) -> Size {
  var most: Size = 0
  for text in texts { most = max(most, width(text)) }
  most
}

fn value(figures: Figures) -> Text {
  if figures.is_negative { "-{figures.value}" } else { figures.value }
}

// Returns `start` and then every part, each padded to its width if it has one.
fn with_margins(take start: Text, figures: Figures, widths: [Size], style: Style) -> Text {
  spec medium = medium_of(style.symbols)
  claim result == start + layout.margins(figures.margins, widths, style.notation, medium)

  var text = start
  for at, part in figures.margins {
    bare = margin(part, style)
    text += if widths.get(at) is some(width) { bare.pad_end(width) } else { bare }
  }

  text
}

fn margin(part: Margin, style: Style) -> Text {
  claim every is_first: Bool {
    result == layout.margin(part, is_first, style.notation, medium_of(style.symbols))
  }

  sides = match (style.notation, part.sides) {
    (:plus_minus, :symmetric(both)) => " {style.symbols.plus_minus} {both}"
    (:plus_minus, :lopsided(plus, minus)) => " +{plus}/-{minus}"
    (:parenthesized, :symmetric(both)) => "({both})"
    (:parenthesized, :lopsided(plus, minus)) => "(+{plus}/-{minus})"
  }

  if part.shows_label(style.notation) { "{sides} ({part.label})" } else { sides }
}

fn times_power(exponent: Int, symbols: Symbols) -> Text {
  match symbols {
    :unicode => " × 10{superscript(exponent)}"
    :ascii => "e{exponent}"
  }
}

fn unit(scale: Scale, symbols: Symbols) -> Text {
  if scale.prefix == "µ" and symbols is :ascii {
    "u{scale.unit}"
  } else {
    scale.prefix + scale.unit
  }
}

fn superscript(n: Int) -> Text {
  claim result == layout.raised(signed_decimal(n))

  var text = ""
  for at, c in "{n}".bytes {
    invariant text == layout.raised(signed_decimal(n)[..at])

    text.push_char(if c.to_digit(10) is some(digit) { superscript_digits[digit] } else { '⁻' })
  }

  text
}
