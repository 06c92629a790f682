// How wide a terminal shows the labels in a column's text cells.

import uncertainty { Column, Measurement, Number, Part, Style, Symbols }
import ./helpers { labelled }

test "each part of a cell starts after the widest part before it in any row" {
  column = Column([
    labelled("1", [("µ", "0.3"), ("", "0.4"), ("c", "0.1")]),
    labelled("2", [("long", "0.5")]),
    labelled("3", [("é€", "0.3"), ("b", "0.4")]),
  ])

  expect column.text_cells() == [
    "1.00 ± 0.30 (µ)    ± 0.40     ± 0.10 (c)",
    "2.00 ± 0.50 (long)                      ",
    "3.00 ± 0.30 (é€)   ± 0.40 (b)           ",
  ]
}

test "cells line up in a terminal, with wide characters and combining marks in their labels" {
  labels = [("統計", "系統"), ("stat", "syst"), ("the\u{301}", "σ")]
  column = Column(labels.map(((a, b)) => labelled("125.38", [(a, "0.11"), (b, "0.08")])))
  expect column.text_cells() == [
    "125.38 ± 0.11 (統計) ± 0.08 (系統)",
    "125.38 ± 0.11 (stat) ± 0.08 (syst)",
    "125.38 ± 0.11 (the\u{301})  ± 0.08 (σ)   ",
  ]
}

test "an emoji in a label takes two columns" {
  column = Column(["🔬", "lab"].map(label => labelled("1", [(label, "0.3"), ("", "0.4")])))
  expect column.text_cells() == ["1.00 ± 0.30 (🔬)  ± 0.40", "1.00 ± 0.30 (lab) ± 0.40"]
}

// What a label may be made of, and how many columns a terminal gives it.
table Glyph | spelling: Str | columns: Int {
  latin     | "a"           | 1
  greek     | "σ"           | 1
  sign      | "±"           | 1
  han       | "統"          | 2
  hangul    | "한"          | 2
  fullwidth | "Ａ"          | 2
  halfwidth | "ｱ"           | 1
  astral    | "\u{20bb7}"   | 2
  accent    | "\u{301}"     | 0
  voicing   | "\u{3099}"    | 0
}

// Returns `text` with an x for each column that a glyph takes.
fn as_columns(text: Str) -> Text {
  var ascii: Text = text
  for glyph in Glyph.all {
    ascii = ascii.replace(glyph.spelling, "x".repeat(glyph.columns))
  }

  ascii
}

// Each label ends in its position, so that none is repeated.
fn labelled_cells(rows: [List<Text>], style: Style) -> List<Text> {
  measurements = rows.map(labels => {
    var parts = [Part(Number(1))].list()
    for at, label in labels { parts.push(Part(Number(at), "{label}{at}")) }
    Measurement.of_parts(Number(7), parts)
  })

  Column(measurements, style: style).text_cells()
}

test "cells take the same columns as they would with ASCII labels of the same widths" (
  glyphs: List<List<List<Glyph>>>,
  symbols: Symbols,
) {
  rows = glyphs.map(row => row.map(label => label.map(glyph => glyph.spelling).join("")))
  cells = labelled_cells(rows, Style { symbols }).map(as_columns)
  expect cells.all(cell => cell.size == cells[0].size)
  expect cells
    == labelled_cells(rows.map(row => row.map(as_columns)), Style { symbols }).map(as_columns)
}
