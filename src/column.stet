// A set of measurements that share one exponent or prefix.

import markup
import ./figures { Figures }
import ./html
import ./layout { is_html_cell, is_quantity, is_text_cell, medium_of }
import ./measurement { Measurement }
import ./plain
import ./policy { Policy }
import ./rounded { Rounded }
import ./scale { Scale }
import ./style { Style }

// Each row is rounded by itself, so it keeps its own precision. Only the scale is shared.
pub type Column { pub readonly rows: List<Rounded>, style: Style, scale: Scale }
  claim @scale.follows(@style) and every row in @rows { @scale.suits(row, @style) }

// Rounds each measurement, and chooses one exponent for them all, which suits the largest.
pub fn Column.new(
  measurements: [Measurement],
  policy: Policy = Policy {},
  style: Style = Style {},
) -> Column {
  claim result.style == style and result.exponent() == result.scale.exponent
  claim result.rows.size == measurements.size
  claim every at, row in result.rows { row == measurements[at].round(policy) }
  claim every at, row in result.rows { row.is_rounding_of(measurements[at], policy) }
  claim scale.obeys(result.exponent(), style.exponent)
  claim style.exponent is :fixed(_)
    or every row in result.rows { scale.needs_no_padding(row, result.exponent()) }

  rows = measurements.map(measurement => measurement.round(policy))
  Column { scale: Scale.shared_by(rows, style), rows, style }
}

// The same, with only the total of each measurement's parts.
pub fn Column.of_totals(
  measurements: [Measurement],
  policy: Policy = Policy {},
  style: Style = Style {},
) -> Column {
  claim result.style == style and result.exponent() == result.scale.exponent
  claim result.rows.size == measurements.size
  claim every at, row in result.rows { row == measurements[at].round_total(policy) }
  claim every at, row in result.rows { row.is_total_of(measurements[at], policy) }
  claim scale.obeys(result.exponent(), style.exponent)
  claim style.exponent is :fixed(_)
    or every row in result.rows { scale.needs_no_padding(row, result.exponent()) }

  rows = measurements.map(measurement => measurement.round_total(policy))
  Column { scale: Scale.shared_by(rows, style), rows, style }
}

// Returns the power of ten that's factored out of every row, whether or not a prefix stands for it.
pub fn Column.exponent(self) -> Int { @scale.exponent }

// Returns each row in full, with the shared exponent and unit, such as "(4.70 ± 0.12) kΩ".
pub fn Column.texts(self) -> List<Text> {
  claim result.size == @rows.size
  claim every at, text in result {
    is_quantity(text, @rows[at], @scale, @style.notation, medium_of(@style.symbols))
  }

  @rows.map(row => plain.quantity(row, @scale, @style))
}

// The same as `texts`, in HTML.
pub fn Column.htmls(self) -> List<Html> {
  claim result.size == @rows.size
  claim every at, row in result {
    is_quantity(row.text(), @rows[at], @scale, @style.notation, :html)
  }

  @rows.map(row => html.quantity(row, @scale, @style.notation))
}

// Returns what the cells count in, such as "10⁻⁵ m" or "kΩ", for the top of a table's column. It's
// empty if there's no exponent or unit.
pub fn Column.text_heading(self) -> Text {
  claim result == layout.heading(@scale, medium_of(@style.symbols))

  plain.heading(@scale, @style.symbols)
}

// The same as `text_heading`, in HTML.
pub fn Column.html_heading(self) -> Html {
  claim result.text() == layout.heading(@scale, :html)

  html.heading(@scale)
}

// Returns each row without its exponent and unit, to go under the heading. The cells are padded to
// one width, with their values' decimal points in line, and in plus-minus notation their parts too.
pub fn Column.text_cells(self) -> List<Text> {
  claim result.size == @rows.size
  claim every at, cell in result {
    is_text_cell(cell, @rows[at], @scale, @style.notation, medium_of(@style.symbols))
  }

  plain.aligned(@figures(), @style)
}

// The same as `text_cells`, in HTML and with no padding.
pub fn Column.html_cells(self) -> List<Html> {
  claim result.size == @rows.size
  claim every at, cell in result {
    is_html_cell(cell.text(), @rows[at], @scale, @style.notation)
  }

  @figures().map(figures => html.numbers(figures, @style.notation))
}

fn Column.figures(self) -> List<Figures> {
  claim result.size == @rows.size
  claim every at, figures in result {
    figures.spell(@rows[at], @scale.exponent, @style.notation) and figures.are_numerals()
  }

  @rows.map(row => Figures(row, @scale.exponent, @style.notation))
}
