// Uncertainties with several parts, as a caller meets them.

import markup
import uncertainty { Column, Measurement, Number, Part, Policy, Rounded, Style }
import ./helpers { labelled, parenthesized, rounding_up, to_even, unlabelled }

test "a label follows its part, except in parentheses" {
  mass = labelled("125.3812", [("stat", "0.1123"), ("syst", "0.0794")])
  expect mass.round().to_text() == "125.38 ± 0.11 (stat) ± 0.08 (syst)"
  expect mass.round().to_text(parenthesized) == "125.38(11)(8)"
  expect mass.round().to_text(Style { symbols: :ascii, exponent: :scientific })
    == "(1.2538 +/- 0.0011 (stat) +/- 0.0008 (syst))e2"
  expect mass.round_total().to_text() == "125.38 ± 0.14"
}

test "a stray space doesn't get a source counted twice" {
  again = each("stat ", "\u{a0}stat")
  expect labelled("12.3456", [("stat", "0.3"), (again, "0.3")]) fails :repeated_label("stat")
}

test "a label is written and read back without the whitespace around it" {
  spaced = labelled("12.3456", [(" stat", "0.3"), ("Stat ", "0.4")])
  expect spaced.round().to_text() == "12.35 ± 0.30 (stat) ± 0.40 (Stat)"
  expect spaced.parts().map(part => part.label) == ["stat", "Stat"]
  expect spaced.round().parts().map(part => part.label) == ["stat", "Stat"]
}

test "a label that's all whitespace is no label" {
  expect labelled("12.3456", [(" ", "0.3"), (" ", "0.4")]).round().to_text()
    == "12.35 ± 0.30 ± 0.40"
}

test "a prefix applies to every part" {
  mass = labelled("80369.5e6", [("stat", "6.8e6"), ("exp", "10.6e6"), ("model", "13.6e6")])
  style = Style { exponent: :prefix, unit: "eV" }
  expect mass.round().to_text(style) == "(80.370 ± 0.007 (stat) ± 0.011 (exp) ± 0.014 (model)) GeV"
  expect mass.round_total().to_text(style) == "(80.370 ± 0.019) GeV"
}

test "a part may be lopsided" {
  parts = [Part.parse("0.0412", "stat"), Part.parse_lopsided("0.0131", "0.0218", "A&B")]
  ratio = Measurement.of_parts(Number.parse("0.8462"), parts)
  expect ratio.round().to_text() == "0.846 ± 0.041 (stat) +0.013/-0.022 (A&B)"
  expect ratio.round().to_text(parenthesized) == "0.846(41)(+13/-22)"
  expect ratio.round().to_html().text()
    == "0.846&nbsp;±&nbsp;0.041&nbsp;(stat)&nbsp;<sup>+0.013</sup><sub>−0.022</sub>&nbsp;(A&amp;B)"
  expect ratio.round_total().to_text() == "0.846 +0.043/-0.047"
}

test "plus and minus are the first part's or the total's, as fields or in a pattern" {
  parts = [Part.parse_lopsided("0.1123", "0.0456", "stat"), Part.parse("0.0794", "syst")]
  mass = Measurement.of_parts(Number.parse("125.3812"), parts)
  expect mass.plus == Number(1123, -4) and mass.minus == Number(456, -4)

  Measurement { plus, minus, .. } = mass
  expect plus == Number(1123, -4) and minus == Number(456, -4)

  rounded = mass.round()
  expect rounded.to_text() == "125.381 +0.112/-0.046 (stat) ± 0.079 (syst)"
  expect rounded.place == -3 and rounded.plus.to_int() == 112 and rounded.minus.to_int() == 46

  total = mass.round_total()
  expect total.to_text() == "125.381 +0.138/-0.092"

  Rounded { plus: upper, minus: lower, .. } = total
  expect upper.to_int() == 138 and lower.to_int() == 92
}

test "a part that would vanish takes every number to a finer place" {
  uneven = unlabelled("512.345", ["12.3", "0.04"])
  expect uneven.round().to_text() == "512.35 ± 12.30 ± 0.04"
  expect uneven.round_total().to_text() == "512 ± 12"
  expect uneven.round(rounding_up).to_text() == "512 ± 13 ± 1"
  expect uneven.round_total(rounding_up).to_text() == "512 ± 13"
  expect unlabelled("512.345", ["12.3", "0.6"]).round().to_text() == "512 ± 12 ± 1"
}

test "the choice for ties says whether half a unit vanishes" {
  half = unlabelled("512.345", ["0.05", "12.3"])
  expect half.round().to_text() == "512.3 ± 0.1 ± 12.3"
  expect half.round(to_even).to_text() == "512.34 ± 0.05 ± 12.30"
}

test "either side of a part is kept from vanishing" {
  parts = [Part.parse("12.3"), Part.parse_lopsided("3", "0.004")]
  expect Measurement.of_parts(Number(512), parts).round().to_text()
    == "512.000 ± 12.300 +3.000/-0.004"
}

test "the parts end where their total does after a carry" {
  carried = unlabelled("1.2345", ["0.0704", "0.0706"])
  expect carried.round().to_text() == "1.23 ± 0.07 ± 0.07"
  expect carried.round_total().to_text() == "1.23 ± 0.10"
}

test "parts that are all zero leave the value as it was given" {
  expect labelled("1.50", [("a", "0"), ("b", "0")]).round().to_text()
    == "1.50 ± 0.00 (a) ± 0.00 (b)"
}

test "an exact zero under an exponent has a bare 0 for each part" {
  style = Style { exponent: :fixed(3) }
  expect labelled("0.0", [("a", "0"), ("b", "0.00")]).round().to_text(style)
    == "(0 ± 0 (a) ± 0 (b)) × 10³"
  expect labelled("0.0", [("a", "0"), ("b", "12")]).round().to_text(style)
    == "(0.000 ± 0.000 (a) ± 0.012 (b)) × 10³"
}

test "a total is the exact root, rounded once" {
  tie = unlabelled("1", ["0.075", "0.1"])
  expect tie.round_total().to_text() == "1.00 ± 0.13"
  expect tie.round_total(to_even).to_text() == "1.00 ± 0.12"

  over = unlabelled("1", ["0.075", "0.1", "1e-30"])
  expect over.round_total(each(Policy {}, to_even)).to_text() == "1.00 ± 0.13"

  expect unlabelled("1", ["0.20", "0.21"]).round_total(rounding_up).to_text() == "1.00 ± 0.29"
  floats = Measurement.of_parts(Number(1), [Part.of_float(0.20), Part.of_float(0.21)])
  expect floats.round_total(rounding_up).to_text() == "1.00 ± 0.29"
}

test "a total has no label, even if it's of one part" {
  single = labelled("1.234", [("stat", "0.056")])
  expect single.round().to_text() == "1.234 ± 0.056 (stat)"
  expect single.round_total() == Measurement.parse("1.234", "0.056").round()
}

test "the smaller nonzero side of a total sets the place" {
  parts = [Part.parse_lopsided("1", "0.003"), Part.parse_lopsided("1", "0.004")]
  expect Measurement.of_parts(Number(10), parts).round_total().to_text()
    == "10.0000 +1.4142/-0.0050"

  upward = [Part.parse_lopsided("3", "0"), Part.parse_lopsided("4", "0")]
  expect Measurement.of_parts(Number(10), upward).round_total().to_text() == "10.0 +5.0/-0.0"
}

test "an exponent goes by the numbers that are written" {
  style = Style { exponent: :scientific }
  small = unlabelled("1", ["8", "9"])
  expect small.round().to_text(style) == "1 ± 8 ± 9"
  expect small.round_total().to_text(style) == "(0.1 ± 1.2) × 10¹"
}

const in_meters = Style { exponent: :prefix, unit: "m" }

fn lengths() -> List<Measurement> {
  [
    labelled("4712.6", [("stat", "47"), ("syst", "12")]),
    labelled("12340", [("stat", "310"), ("lumi", "220")]),
    Measurement.parse("980.2", "5.5"),
    unlabelled("0.0", ["0", "0"]),
  ]
}

test "a column may have only the totals" {
  column = Column.of_totals(lengths(), style: in_meters)
  expect column.text_heading() == "km"
  expect column.texts()
    == ["(4.713 ± 0.049) km", "(12.34 ± 0.38) km", "(0.9802 ± 0.0055) km", "(0 ± 0) km"]
}

test "the parts of plus-minus cells line up" {
  column = Column(lengths(), style: in_meters)
  expect column.text_heading() == "km"
  expect column.text_cells() == [
    " 4.713  ± 0.047 (stat) ± 0.012 (syst)",
    "12.34   ± 0.31 (stat)  ± 0.22 (lumi) ",
    " 0.9802 ± 0.0055                     ",
    " 0      ± 0            ± 0           ",
  ]
}

test "parenthesized cells have no spaces between their parts" {
  column = Column(lengths(), style: Style { ..in_meters, notation: :parenthesized })
  expect column.text_cells()
    == [" 4.713(47)(12)", "12.34(31)(22) ", " 0.9802(55)   ", " 0(0)(0)      "]
}

test "full rows and HTML cells keep their labels, and aren't padded" {
  column = Column(lengths(), style: in_meters)
  expect column.texts()[1] == "(12.34 ± 0.31 (stat) ± 0.22 (lumi)) km"
  cell = "12.34&nbsp;±&nbsp;0.31&nbsp;(stat)&nbsp;±&nbsp;0.22&nbsp;(lumi)"
  expect column.html_cells()[1].text() == cell
  expect column.htmls()[1].text() == "({cell})&nbsp;km"
}
