// A short lab report: a few single results, and then a table whose rows share a prefix.

import uncertainty { Column, Measurement, Policy, Style }

fn print_results() {
  gravity = Measurement.parse("9.81264", "0.0296").round()
  Console.print("g   = {gravity.to_text(Style { unit: "m/s²" })}")

  constant = Measurement.of_floats(6.674302e-11, 1.5e-15).round()
  concise = Style { notation: :parenthesized, unit: "m³/(kg s²)" }
  Console.print("G   = {constant.to_text(concise)}")

  mass = Measurement.parse_lopsided("125.094e9", "0.42e9", "0.96e9").round(Policy { digits: :pdg })
  with_prefix = Style { exponent: :prefix, unit: "eV" }
  Console.print("m   = {mass.to_text(with_prefix)}")
  Console.print("HTML: {mass.to_html(with_prefix).text()}")
}

fn print_table() {
  resistors = [
    Measurement.parse("329.84", "3.3"),
    Measurement.parse("4712.6", "99.7"),
    Measurement.parse_lopsided("68250", "1400", "3100"),
  ]

  column = Column(resistors, style: Style { exponent: :prefix, unit: "Ω" })
  Console.print("Part  Resistance ({column.text_heading()})")
  for row, cell in column.text_cells() { Console.print("R{row + 1}    {cell.trim_end()}") }
}

fn main() {
  print_results()
  Console.print("")
  print_table()
}
