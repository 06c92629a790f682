// Compares each kind of output with the model.

import uncertainty { Style }
import ./alignment { check_alignment }
import ./answers { given_margins, is_exact_zero, model_amounts, model_exponent, model_place }
import ./inputs { Choices, Detail, Row, column_of }
import ./reader { html_as_ascii, read_back, unicode_as_ascii }

// Checks just a measurement's ASCII text, which is quick enough for a long sweep.
pub fn check_text(row: Row, choices: Choices, detail: Detail = :parts) {
  text = row.round(choices.policy(), detail).to_text(choices.style())
  _ = check_printed(text, row, choices, detail)
}

// Checks every way of writing one measurement.
pub fn check_row(row: Row, choices: Choices, detail: Detail = :parts) {
  result = row.round(choices.policy(), detail)
  expect "{result}" == result.to_text(Style {})

  text = result.to_text(choices.style())
  expect check_printed(text, row, choices, detail) == model_exponent([row], choices, detail)
  expect unicode_as_ascii(result.to_text(Style { ..choices.style(), symbols: :unicode })) == text
  expect html_as_ascii(result.to_html(choices.style()), choices.notation) == text
}

// Checks every way of writing a column.
pub fn check_rows(rows: [Row], choices: Choices, detail: Detail = :parts) {
  column = column_of(rows, choices.policy(), choices.style(), detail)
  unicode =
    column_of(rows, choices.policy(), Style { ..choices.style(), symbols: :unicode }, detail)
  expect column.exponent() == model_exponent(rows, choices, detail)

  texts = column.texts()
  expect texts.size == rows.size
  expect unicode.texts().map(unicode_as_ascii) == texts
  expect column.htmls().map(html => html_as_ascii(html, choices.notation)) == texts

  heading = column.text_heading()
  expect unicode_as_ascii(unicode.text_heading()) == heading
  expect html_as_ascii(column.html_heading(), choices.notation) == heading

  cells = column.text_cells()
  html_cells = column.html_cells()
  expect cells.size == rows.size and html_cells.size == rows.size
  for at, row in rows {
    expect check_printed(texts[at], row, choices, detail) == column.exponent()

    // A cell and its heading say the same as the full text.
    suffix = if heading.starts_with("1e") { heading[1..] } else { " {heading}" }
    expect check_printed(cells[at].trim() + suffix, row, choices, detail) == column.exponent()
    expect html_as_ascii(html_cells[at], choices.notation) == squeezed(cells[at])
  }

  check_alignment(cells, choices.notation)

  unicode_cells = unicode.text_cells()
  expect unicode_cells.map(cell => squeezed(unicode_as_ascii(cell))) == cells.map(squeezed)
  expect unicode_cells.all(cell => cell.char_count() == unicode_cells[0].char_count())
}

// Checks one printed measurement against the model, and returns its exponent.
fn check_printed(text: Str, row: Row, choices: Choices, detail: Detail) -> Int {
  reading = read_back(text, choices.notation)
  var expected = model_amounts(row, choices, detail)
  if choices.notation is :parenthesized {
    for edit margin in expected.margins { margin.label = "" }
  }

  expect reading.amounts == expected
  for at, given in given_margins(row, detail) {
    expect (reading.amounts.margins[at].plus > 0) == (given.plus > 0)
    expect (reading.amounts.margins[at].minus > 0) == (given.minus > 0)
  }

  // Only a fixed exponent may add zeros after the last significant place. An exact zero has the
  // decimals that it was given with, or none if there's an exponent.
  place = model_place(row, choices, detail)
  last_place = if is_exact_zero(row) {
    if reading.exponent == 0 { min(place, 0) } else { reading.exponent }
  } else if choices.scaling is :fixed(_) {
    min(place, reading.exponent)
  } else {
    place
  }

  expect reading.last_places.all(each_place => each_place == last_place)

  if choices.scaling is :engineering | :prefix { expect reading.exponent % 3 == 0 }
  if choices.scaling is :fixed(exponent) { expect reading.exponent == exponent }
  reading.exponent
}

fn squeezed(cell: Str) -> Text { cell.words().list().join(" ") }
