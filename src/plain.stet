// Writes measurements as plain text.

import unicode
import ./figures { Figures, Margin }
import ./layout { medium_of }
import ./rounded { Rounded }
import ./scale { Scale }
import ./style { Style, Symbols }

const superscript_digits = ['⁰', '¹', '²', '³', '⁴', '⁵', '⁶', '⁷', '⁸', '⁹']

// Returns the whole measurement, such as "(9.813 ± 0.030) × 10³ m".
pub fn quantity(rounded: Rounded, scale: Scale, style: Style) -> Text {
  claim layout.is_quantity(result, rounded, scale, style.notation, medium_of(style.symbols))

  figures = Figures(rounded, scale.exponent, style.notation)
  var text = with_margins(value(figures), figures, [], style)
  if scale.needs_grouping(style.notation) { text = "({text})" }
  if scale.has_power() { text += times_power(scale.exponent, style.symbols) }
  if scale.has_unit() { text += " {unit(scale, style.symbols)}" }
  text
}

// Returns the exponent and the unit by themselves, such as "10³ m".
pub fn heading(scale: Scale, symbols: Symbols) -> Text {
  claim result == layout.heading(scale, medium_of(symbols))

  if not scale.has_power() { return unit(scale, symbols) }
  power = match symbols {
    :unicode => "10{superscript(scale.exponent)}"
    :ascii => "1e{scale.exponent}"
  }

  if scale.has_unit() { "{power} {unit(scale, symbols)}" } else { power }
}

// Returns each value and its uncertainty, padded to one width in a terminal, with the decimal
// points in line.
pub fn aligned(rows: [Figures], style: Style) -> List<Text> {
  spec medium = medium_of(style.symbols)
  claim result.size == rows.size
  claim every at, cell in result { layout.is_padded(cell, rows[at], style.notation, medium) }

  cells = lined_up(rows, style)
  width = widest(cells, columns)
  List.filled_by(rows.size, at => {
    after = width - columns(cells[at])
    proof layout.may_end_in_spaces(cells[at], after, rows[at], style.notation, medium)
    cells[at] + " ".repeat(after)
  })
}

// Returns the cells with their points and their parts in line, but not yet their ends.
fn lined_up(rows: [Figures], style: Style) -> List<Text> {
  spec medium = medium_of(style.symbols)
  claim result.size == rows.size
  claim every at, cell in result { layout.is_padded(cell, rows[at], style.notation, medium) }

  values = rows.map(value)
  whole_width = widest(values, whole_size)
  fraction_width = widest(values, fraction_size)
  gaps = margin_gaps(rows, style)
  List.filled_by(rows.size, at => {
    before = whole_width - whole_size(values[at])

    // A ± lines up too, but parentheses have to touch the digits that they count.
    between = if style.notation is :plus_minus {
      fraction_width - fraction_size(values[at])
    } else {
      0
    }

    start = " ".repeat(before) + values[at] + " ".repeat(between)
    cell = with_margins(start, rows[at], gaps[at], style)
    spec padding = layout.Padding { before, between, gaps: gaps[at], after: 0 }
    prove cell == layout.padded(rows[at], padding, style.notation, medium)
    prove layout.is_padded(cell, rows[at], style.notation, medium)
    cell
  })
}

// Returns, for each row, how many spaces make its first part as wide as any row's, then its second,
// and so on. It leaves out the last position, since nothing comes after that.
fn margin_gaps(rows: [Figures], style: Style) -> List<List<Int>> {
  claim result.size == rows.size
  claim style.notation is :plus_minus or every gaps in result { gaps.size == 0 }

  most_parts = rows.map(row => row.margins.size).max() else 0
  count = if style.notation is :plus_minus { max(most_parts - 1, 0) } else { 0 }
  widths = rows.map(row => row.margins.first_items(count).map(part => columns(margin(part, style))))
  var most = List<Size>.filled(count, 0)
  for row in widths {
    for at, width in row { most[at] = max(most[at], width) }
  }

  widths.map(row => List.filled_by(row.size, at => most[at] - row[at]))
}

// A label may have wide characters or combining marks, so anything that could hold one is measured
// in a terminal's columns.
fn columns(text: Str) -> Size { unicode.display_width(text) }

// A value is all ASCII, so each of its bytes is a column. This counts those before its point.
fn whole_size(number: Str) -> Size { number.find_or_end('.') }

// This counts the rest, including the point.
fn fraction_size(number: Str) -> Size { number.size - whole_size(number) }

fn widest(texts: [Text], width: fn(Str) -> Size) -> Size {
  var most: Size = 0
  for text in texts { most = max(most, width(text)) }
  most
}

fn value(figures: Figures) -> Text {
  if figures.is_negative { "-{figures.value}" } else { figures.value }
}

// Returns `start` and then every part, each followed by its gap if it has one.
fn with_margins(take start: Text, figures: Figures, gaps: [Int], style: Style) -> Text {
  spec medium = medium_of(style.symbols)
  claim result == start + layout.margins(figures.margins, gaps, style.notation, medium)

  var text = start
  for at, part in figures.margins {
    text += margin(part, style)
    if gaps.get(at) is some(gap) { text += " ".repeat(gap) }
  }

  text
}

fn margin(part: Margin, style: Style) -> Text {
  claim every is_first: Bool {
    result == layout.margin(part, is_first, style.notation, medium_of(style.symbols))
  }

  sides = match (style.notation, part.sides) {
    (:plus_minus, :symmetric(both)) => " {style.symbols.plus_minus} {both}"
    (:plus_minus, :lopsided(plus, minus)) => " +{plus}/-{minus}"
    (:parenthesized, :symmetric(both)) => "({both})"
    (:parenthesized, :lopsided(plus, minus)) => "(+{plus}/-{minus})"
  }

  if part.shows_label(style.notation) { "{sides} ({part.label})" } else { sides }
}

fn times_power(exponent: Int, symbols: Symbols) -> Text {
  match symbols {
    :unicode => " × 10{superscript(exponent)}"
    :ascii => "e{exponent}"
  }
}

fn unit(scale: Scale, symbols: Symbols) -> Text {
  if scale.prefix == "µ" and symbols is :ascii {
    "u{scale.unit}"
  } else {
    scale.prefix + scale.unit
  }
}

fn superscript(n: Int) -> Text {
  claim result == layout.raised(signed_decimal(n))

  var text = ""
  for at, c in "{n}".bytes {
    invariant text == layout.raised(signed_decimal(n)[..at])

    text.push_char(if c.to_digit(10) is some(digit) { superscript_digits[digit] } else { '⁻' })
  }

  text
}
