// Compares what the package prints with a slow model. The model and the reader here share no code
// with the package, and count everything but squares in an i128.

import big
import markup
import uncertainty {
  Column, Exponent, Measurement, Notation, Number, Part, Policy, Rounded, Style, Symbols, Ties,
}

// Numbers are counted in units of this place, which is finer than any that can be printed here.
const finest_place = -14

type SmallExponent = Int where -7 <= it <= 7

// Plain random digits seldom tie, carry or sit where the Particle Data Group's rule changes.
type Coefficient = plain(u16) | near(Edge, i8)

table Edge | value: Int {
  tie      | 12_500
  pdg_low  | 35_500
  pdg_high | 95_000
  carry    | 99_500
  power    | 100_000
}

data Input { coefficient: Coefficient, exponent: SmallExponent }
data Source { plus: Input, minus: Input? = none, is_labelled: Bool = false }
type Sources = List<Source> where it.size >= 1

// A measurement, with a source for each of its parts.
data Row { is_negative: Bool = false, value: Input, sources: Sources }

// What's written of an uncertainty.
type Detail = parts | total

type Rule = one | two | three | pdg
type Scaling = automatic | scientific | engineering | prefix | fixed(SmallExponent)
type SmallLimit = u8 where it <= 10

data Choices {
  rule: Rule,
  ties: Ties,
  rounds_up: Bool,
  notation: Notation,
  scaling: Scaling,
  limit: SmallLimit? = none,
}

data Margin { plus: i128, minus: i128, label: Text }
data Amounts { value: i128, margins: List<Margin> }

// What a reader makes of a printed measurement. `last_places` has one for each of its numbers.
data Reading { amounts: Amounts, exponent: Int, last_places: List<Int> }

fn ones(count: Int) -> Input { Input { coefficient: :plain(u16(count)), exponent: 0 } }

fn thousandths(count: Int) -> Input { Input { coefficient: :plain(u16(count)), exponent: -3 } }

fn Input.digits(self) -> Int {
  match @coefficient {
    :plain(n) => Int(n)
    :near(edge, offset) => edge.value + offset
  }
}

fn Input.amount(self) -> i128 { i128(@digits()) * one_at(@exponent) }

fn Input.number(self, sign: Int = 1) -> Number { Number(sign * @digits(), i32(@exponent)) }

fn Source.label(self, at: Int) -> Text {
  if @is_labelled { "x".repeat(at + 1) } else { "" }
}

// Returns the row with only its first part, and no label. A drawn row is seldom that plain.
fn Row.plain(self) -> Row {
  Row { ..self, sources: [Source { ..@sources[0], is_labelled: false }] }
}

fn Row.measurement(self) -> Measurement {
  value = @value.number(if @is_negative { -1 } else { 1 })
  if @sources is [only] and not only.is_labelled {
    return Measurement.lopsided(value, only.plus.number(), (only.minus else only.plus).number())
  }

  var parts = List<Part>()
  for at, source in @sources {
    minus = source.minus else source.plus
    parts.push(Part.lopsided(source.plus.number(), minus.number(), source.label(at)))
  }

  Measurement.of_parts(value, parts)
}

// Returns the parts or their total, before any rounding.
fn Row.margins(self, detail: Detail) -> List<Margin> {
  var parts = List<Margin>()
  for at, source in @sources {
    minus = source.minus else source.plus
    parts.push(Margin {
      plus: source.plus.amount(),
      minus: minus.amount(),
      label: source.label(at),
    })
  }

  if detail is :parts { return parts }
  plus = root_of_squares(parts.map(part => part.plus))
  [Margin { plus, minus: root_of_squares(parts.map(part => part.minus)), label: "" }]
}

fn Row.is_exact_zero(self) -> Bool {
  @value.digits() == 0 and nonzero_sides(@margins(:parts)).is_empty()
}

fn nonzero_sides(margins: [Margin]) -> List<i128> {
  (margins.map(margin => margin.plus) + margins.map(margin => margin.minus)).filter(
    side => side > 0
  )
}

fn square(amount: i128) -> big.Integer { big.Integer.from_i128(amount).pow(2) }

// Finds the root by bisection. If it isn't whole, the answer doesn't end in 0 or 5, so that it
// can't pass for a round number or a tie.
fn root_of_squares(sides: [i128]) -> i128 {
  var squares = square(0)
  for side in sides { squares = squares.add(square(side)) }

  var low = sides.max() else 0, high = sides.sum() + 1
  while high - low > 1 {
    middle = (low + high) / 2
    if square(middle).compare(squares) <= 0 { low = middle } else { high = middle }
  }

  if square(low) != squares and low % 5 == 0 { low + 1 } else { low }
}

fn Choices.policy(self) -> Policy {
  Policy {
    digits: if @rule is :pdg { :pdg } else { :significant(u8(Int(@rule) + 1)) },
    ties: @ties,
    rounds_uncertainty_up: @rounds_up,
    max_decimals: @limit,
  }
}

fn Choices.style(self) -> Style {
  exponent: Exponent = match @scaling {
    :automatic => :automatic
    :scientific => :scientific
    :engineering => :engineering
    :prefix => :prefix
    :fixed(n) => :fixed(i32(n))
  }

  Style { notation: @notation, exponent, unit: "V", symbols: :ascii }
}

fn one_at(place: Int) -> i128 {
  var amount: i128 = 1
  for _ in finest_place..place { amount *= 10 }
  amount
}

fn rounded(amount: i128, place: Int, ties: Ties, is_up: Bool) -> i128 {
  step = one_at(place)
  rest = amount % step
  wins_tie = ties is :away_from_zero or amount / step % 2 == 1
  goes_up = if is_up { rest > 0 } else { 2 * rest > step or (2 * rest == step and wins_tie) }
  amount - rest + if goes_up { step } else { 0 }
}

// Tries each place from the finest, until the total is short enough.
fn total_place(row: Row, choices: Choices) -> Int {
  smaller = nonzero_sides(row.margins(:total)).min() else return row.value.exponent
  var place = finest_place + 1
  loop {
    is_short = if choices.rule is :pdg {
      smaller < 355 * one_at(place - 1)
    } else {
      rounded(smaller, place, choices.ties, choices.rounds_up)
        < one_at(place + Int(choices.rule) + 1)
    }

    if is_short { return place }
    place += 1
  }
}

// Tries each place from `start` down, until nothing that's written vanishes.
fn visible_place(sides: [i128], start: Int, choices: Choices) -> Int {
  var place = start
  while sides.any(side => rounded(side, place, choices.ties, choices.rounds_up) == 0) { place -= 1 }
  place
}

// Finds where the row would end with no limit, and starts again from the limit if that's coarser.
fn model_place(row: Row, choices: Choices, detail: Detail) -> Int {
  sides = nonzero_sides(row.margins(detail))
  usual = visible_place(sides, total_place(row, choices), choices)
  decimals = Int(choices.limit else return usual)
  if sides.is_empty() or usual >= -decimals {
    usual
  } else {
    visible_place(sides, -decimals, choices)
  }
}

fn model_amounts(row: Row, choices: Choices, detail: Detail) -> Amounts {
  place = model_place(row, choices, detail)
  value = rounded(row.value.amount(), place, choices.ties, false)
  Amounts {
    value: if row.is_negative { -value } else { value },
    margins: row.margins(detail).map(margin => Margin {
      plus: rounded(margin.plus, place, choices.ties, choices.rounds_up),
      minus: rounded(margin.minus, place, choices.ties, choices.rounds_up),
      label: margin.label,
    }),
  }
}

// Reads any ASCII form, such as "(-1.20 +0.30/-0.10)e4 V" or "1.20(30)(4) kV".
fn read_back(text: Str, notation: Notation) -> Reading {
  (body, unit) = text.cut_last(' ')
  (figures, power) = body.cut('e')
  step = ["fV", "pV", "nV", "uV", "mV", "V", "kV", "MV", "GV", "TV", "PV"].find(unit else "")
  exponent =
    3 * (step else panic("a known unit")) - 15 + ((power else "0").to_int() else panic("a power"))

  // The first of these is the value, and each of the others is a part.
  pieces = figures.split(if notation is :plus_minus { '+' } else { '(' }).list()
  var value: i128 = 0, margins = List<Margin>(), last_places = List<Int>()
  for index, piece in pieces {
    words = piece.split_in(ascii_set("()+/- ")).filter(word => not word.is_empty())
    var amounts = List<i128>()
    for number in words.filter(word => not word.starts_with("x")) {
      place = if index > 0 and notation is :parenthesized {
        expect not number.has('.')
        last_places[0]
      } else {
        exponent - (number.cut('.').1 else "").size
      }

      expect not number.starts_with("0") or number.cut('.').0 == "0"

      var amount: i128 = 0
      for digit in number.replace(".", "").bytes { amount = 10 * amount + (digit - '0') }
      amounts.push(amount * one_at(place))
      last_places.push(place)
    }

    // Two sides that round alike are written once.
    expect (amounts.size == 1) == (amounts[0] == amounts[amounts.size - 1])

    if index == 0 {
      value = amounts[0]
    } else {
      label = words.filter(word => word.starts_with("x")).join(" ")
      margins.push(Margin { plus: amounts[0], minus: amounts[amounts.size - 1], label })
    }
  }

  is_negative = figures.trim_prefix("(").starts_with("-")
  expect not (is_negative and value == 0)
  Reading {
    amounts: Amounts { value: if is_negative { -value } else { value }, margins },
    exponent,
    last_places,
  }
}

// Checks one printed measurement against the model, and returns its exponent.
fn check_printed(text: Str, row: Row, choices: Choices, detail: Detail) -> Int {
  reading = read_back(text, choices.notation)
  var expected = model_amounts(row, choices, detail)
  if choices.notation is :parenthesized {
    for edit margin in expected.margins { margin.label = "" }
  }

  expect reading.amounts == expected
  for at, given in row.margins(detail) {
    expect (reading.amounts.margins[at].plus > 0) == (given.plus > 0)
    expect (reading.amounts.margins[at].minus > 0) == (given.minus > 0)
  }

  // Only a fixed exponent may add zeros after the last significant place. An exact zero has the
  // decimals that it was given with, or none if there's an exponent.
  place = model_place(row, choices, detail)
  last_place = if row.is_exact_zero() {
    if reading.exponent == 0 { min(place, 0) } else { reading.exponent }
  } else if choices.scaling is :fixed(_) {
    min(place, reading.exponent)
  } else {
    place
  }

  expect reading.last_places.all(each_place => each_place == last_place)

  if choices.scaling is :engineering | :prefix { expect reading.exponent % 3 == 0 }
  if choices.scaling is :fixed(exponent) { expect reading.exponent == exponent }
  reading.exponent
}

// Returns HTML as ASCII would have it. A heading's power has no × before it, and becomes 1e3.
fn html_as_ascii(html: Html, notation: Notation) -> Text {
  var text: Text = html.text()
  before_plus = if notation is :plus_minus { " +" } else { "+" }
  for (markup, ascii) in [
    ("&nbsp;×&nbsp;10<sup>", "e"),
    ("&nbsp;<sup>+", " +"),
    ("<sup>+", before_plus),
    ("10<sup>", "1e"),
    ("</sup><sub>", "/"),
    ("</sup>", ""),
    ("</sub>", ""),
    ("&nbsp;", " "),
    ("±", "+/-"),
    ("−", "-"),
    ("µ", "u"),
  ] {
    text = text.replace(markup, ascii)
  }

  text
}

// The same for Unicode text.
fn unicode_as_ascii(unicode: Str) -> Text {
  var text = unicode.replace(" × 10", "e").replace("±", "+/-").replace("µ", "u")
  for at, raised in "⁰¹²³⁴⁵⁶⁷⁸⁹⁻".char_list() {
    if text.starts_with("10{raised}") { text = "1e{text[2..]}" }
    text = text.replace("{raised}", "0123456789-"[at..at + 1])
  }

  text
}

// Tries each exponent from the lowest, until the largest number is short enough and none is padded.
fn model_exponent(rows: [Row], choices: Choices, detail: Detail) -> Int {
  if choices.scaling is :fixed(exponent) { return exponent }
  var largest: i128 = 0, coarsest = finest_place
  for row in rows {
    amounts = model_amounts(row, choices, detail)
    size = max(max(amounts.value, -amounts.value), nonzero_sides(amounts.margins).max() else 0)
    if size > 0 { coarsest = max(coarsest, model_place(row, choices, detail)) }
    largest = max(largest, size)
  }

  if largest == 0 { return 0 }
  if choices.scaling is :automatic and coarsest <= 0 and largest >= one_at(-4) { return 0 }
  step = if choices.scaling is :engineering | :prefix { 3 } else { 1 }
  var exponent = -12
  while largest >= one_at(exponent + step) or exponent < coarsest { exponent += step }
  exponent
}

fn Row.round(self, policy: Policy, detail: Detail) -> Rounded {
  match detail {
    :parts => @measurement().round(policy)
    :total => @measurement().round_total(policy)
  }
}

fn column_of(rows: [Row], policy: Policy, style: Style, detail: Detail) -> Column {
  measurements = rows.map(row => row.measurement())
  match detail {
    :parts => Column(measurements, policy, style)
    :total => Column.of_totals(measurements, policy, style)
  }
}

// Checks just a measurement's ASCII text, which is quick enough for a long sweep.
fn check_text(row: Row, choices: Choices, detail: Detail = :parts) {
  text = row.round(choices.policy(), detail).to_text(choices.style())
  _ = check_printed(text, row, choices, detail)
}

// Checks every way of writing one measurement.
fn check_row(row: Row, choices: Choices, detail: Detail = :parts) {
  result = row.round(choices.policy(), detail)
  expect "{result}" == result.to_text(Style {})

  text = result.to_text(choices.style())
  expect check_printed(text, row, choices, detail) == model_exponent([row], choices, detail)
  expect unicode_as_ascii(result.to_text(Style { ..choices.style(), symbols: :unicode })) == text
  expect html_as_ascii(result.to_html(choices.style()), choices.notation) == text
}

// Checks every way of writing a column.
fn check_rows(rows: [Row], choices: Choices, detail: Detail = :parts) {
  column = column_of(rows, choices.policy(), choices.style(), detail)
  unicode =
    column_of(rows, choices.policy(), Style { ..choices.style(), symbols: :unicode }, detail)
  expect column.exponent() == model_exponent(rows, choices, detail)

  texts = column.texts()
  expect texts.size == rows.size
  expect unicode.texts().map(unicode_as_ascii) == texts
  expect column.htmls().map(html => html_as_ascii(html, choices.notation)) == texts

  heading = column.text_heading()
  expect unicode_as_ascii(unicode.text_heading()) == heading
  expect html_as_ascii(column.html_heading(), choices.notation) == heading

  cells = column.text_cells()
  html_cells = column.html_cells()
  expect cells.size == rows.size and html_cells.size == rows.size
  for at, row in rows {
    expect check_printed(texts[at], row, choices, detail) == column.exponent()

    // A cell and its heading say the same as the full text.
    suffix = if heading.starts_with("1e") { heading[1..] } else { " {heading}" }
    expect check_printed(cells[at].trim() + suffix, row, choices, detail) == column.exponent()
    expect html_as_ascii(html_cells[at], choices.notation) == squeezed(cells[at])
  }

  check_alignment(cells, choices.notation)

  unicode_cells = unicode.text_cells()
  expect unicode_cells.map(cell => squeezed(unicode_as_ascii(cell))) == cells.map(squeezed)
  expect unicode_cells.all(cell => cell.char_count() == unicode_cells[0].char_count())
}

// The cells have one width and no more than they need, and their points and margins are in line.
fn check_alignment(cells: [Text], notation: Notation) {
  first = cells.first() else return
  expect cells.any(cell => not cell.starts_with(" ")) and cells.any(cell => not cell.ends_with(" "))
  all_starts = cells.map(part_starts).max_by(starts => starts.size) else []
  for cell in cells {
    expect cell.size == first.size and point_at(cell) == point_at(first)
    if notation is :plus_minus {
      starts = part_starts(cell)
      expect starts == all_starts[..starts.size]
    }
  }
}

// In ASCII's plus-minus notation, each part has one +, at its start.
fn part_starts(cell: Str) -> List<Int> {
  List.filled_by(cell.size, at => at).filter(at => cell[at] == '+')
}

// Returns where the value's decimal point is, or would be.
fn point_at(cell: Str) -> Int {
  cell.skip(cell.skip(0, ascii_set(" -")), ascii_set("0123456789"))
}

fn squeezed(cell: Str) -> Text { cell.words().list().join(" ") }

// Returns all that can be written of the measurements, in a column and singly.
fn every_output(measurements: [Measurement], policy: Policy, style: Style) -> List<Text> {
  column = Column(measurements, policy, style)
  texts = [column.text_heading()] + column.texts() + column.text_cells()
  htmls = [column.html_heading()] + column.htmls() + column.html_cells()
  texts
    + htmls.map(html => html.into_text())
    + column.rows.map(row => row.to_text(style))
    + column.rows.map(row => row.to_html(style).into_text())
}

test "what's printed reads back as the model's answer" (row: Row, choices: Choices) {
  check_row(row.plain(), choices)
}

test "so does each row of a column, with one exponent" (rows: List<Row>, choices: Choices) {
  check_rows(rows.map(Row.plain), choices)
}

// What a label may be made of, and how many columns a terminal gives it.
table Glyph | spelling: Str | columns: Int {
  latin     | "a"           | 1
  greek     | "σ"           | 1
  sign      | "±"           | 1
  han       | "統"          | 2
  hangul    | "한"          | 2
  fullwidth | "Ａ"          | 2
  halfwidth | "ｱ"           | 1
  astral    | "\u{20bb7}"   | 2
  accent    | "\u{301}"     | 0
  voicing   | "\u{3099}"    | 0
}

// Returns `text` with an x for each column that a glyph takes.
fn as_columns(text: Str) -> Text {
  var ascii: Text = text
  for glyph in Glyph.all {
    ascii = ascii.replace(glyph.spelling, "x".repeat(glyph.columns))
  }

  ascii
}

// Each label ends in its position, so that none is repeated.
fn labelled_cells(rows: [List<Text>], style: Style) -> List<Text> {
  measurements = rows.map(labels => {
    var parts = [Part(Number(1))].list()
    for at, label in labels { parts.push(Part(Number(at), "{label}{at}")) }
    Measurement.of_parts(Number(7), parts)
  })

  Column(measurements, style: style).text_cells()
}

test "cells take the same columns as they would with ASCII labels of the same widths" (
  glyphs: List<List<List<Glyph>>>,
  symbols: Symbols,
) {
  rows = glyphs.map(row => row.map(label => label.map(glyph => glyph.spelling).join("")))
  cells = labelled_cells(rows, Style { symbols }).map(as_columns)
  expect cells.all(cell => cell.size == cells[0].size)
  expect cells
    == labelled_cells(rows.map(row => row.map(as_columns)), Style { symbols }).map(as_columns)
}

// A random row seldom has all three numbers zero.
test "so does an exact zero, singly or anywhere in a column" (
  rows: List<Row>,
  choices: Choices,
  exponents: [SmallExponent; 3],
  at: u8,
) {
  zeros = exponents.map(exponent => Input { coefficient: :plain(0), exponent })
  zero = Row { value: zeros[0], sources: [Source { plus: zeros[1], minus: zeros[2] }] }
  check_row(zero, choices)

  var column = rows.map(Row.plain)
  column.insert(Int(at) % (rows.size + 1), zero)
  check_rows(column, choices)
}

test "with no unit, asking for a prefix writes what an engineering exponent does" (
  rows: List<Row>,
  choices: Choices,
) {
  prefix = Style { notation: choices.notation, exponent: :prefix, symbols: each(Symbols.all) }
  engineering = Style { ..prefix, exponent: :engineering }
  measurements = rows.map(row => row.plain().measurement())
  expect every_output(measurements, choices.policy(), prefix)
    == every_output(measurements, choices.policy(), engineering)
}

// A random column seldom has only small rows, so it would miss a prefix such as micro.
test "a column of each size agrees with the model, in every style" {
  choices = Choices {
    rule: :two,
    ties: :away_from_zero,
    rounds_up: false,
    notation: each(Notation.all),
    scaling: each(Scaling.automatic, :scientific, :engineering, :prefix, :fixed(0), :fixed(-6)),
  }

  for exponent in -7..=7 {
    small = Input { coefficient: :plain(3), exponent }
    middle = Input { coefficient: :plain(47), exponent }
    large = Input { coefficient: :plain(8125), exponent }
    rows = [
      Row { value: small, sources: [Source { plus: small }] },
      Row { is_negative: true, value: middle, sources: [Source { plus: small, minus: middle }] },
      Row { value: large, sources: [Source { plus: middle }] },
    ]

    for count in 1..=rows.size {
      check_row(rows[count - 1], choices)
      check_rows(rows[..count], choices)
    }
  }
}

test "every uncertainty up to 1100 agrees with the model" {
  choices = Choices {
    rule: each(Rule.all),
    ties: each(Ties.all),
    rounds_up: each(false, true),
    notation: :plus_minus,
    scaling: :automatic,
  }

  for digits in 0..=1100 {
    row = Row {
      is_negative: digits % 2 == 1,
      value: thousandths(9000 + digits),
      sources: [Source { plus: thousandths(digits) }],
    }

    check_text(row, choices)
  }
}

test "parts and their total read back as the model's answer" (row: Row, choices: Choices) {
  check_row(row, choices, each(Detail.all))
}

// Random parts are seldom alike in size, and then the total is little more than the largest.
test "so do parts of about one size" (row: Row, sides: [(u8, u8)], choices: Choices) {
  exponent = row.sources[0].plus.exponent
  later = sides.map(((plus, minus)) => Source {
    plus: Input { coefficient: :plain(200 * u16(plus)), exponent },
    minus: Input { coefficient: :plain(200 * u16(minus)), exponent },
    is_labelled: plus % 2 == 0,
  })

  check_row(Row { ..row, sources: row.plain().sources + later }, choices, each(Detail.all))
}

test "so does a column of rows with any parts" (rows: List<Row>, choices: Choices) {
  check_rows(rows, choices, each(Detail.all))
}

// The sides are 3 and 4 fifths of the total, so it lands on every tie, carry and limit.
test "every fifth total up to 1100 agrees with the model, and so does one that's a hair over" {
  choices = Choices {
    rule: each(Rule.all),
    ties: each(Ties.all),
    rounds_up: each(false, true),
    notation: :plus_minus,
    scaling: :automatic,
  }

  detail = each(Detail.all)
  hair = Input { coefficient: :plain(each(0, 1)), exponent: -7 }
  for fifth in 0..=220 {
    sources = [
      Source { plus: ones(3 * fifth) },
      Source { plus: ones(4 * fifth), is_labelled: true },
      Source { plus: hair, is_labelled: true },
    ]

    check_text(Row { value: ones(9000 + fifth), sources }, choices, detail)
  }
}

// A random limit is seldom just above the place where a row would end.
test "a limit near the last place agrees with the model, and never adds a decimal" (
  row: Row,
  choices: Choices,
) {
  detail = each(Detail.all)
  usual = row.round(Choices { ..choices, limit: none }.policy(), detail)
  for decimals in -usual.place - 4..=-usual.place + 1 {
    limited = Choices { ..choices, limit: SmallLimit.of(decimals) else continue }
    check_row(row, limited, detail)

    result = row.round(limited.policy(), detail)
    expect result.place >= usual.place
    if usual.place >= -decimals { expect result == usual }
  }
}

// Under these limits, an uncertainty of 0.005, 0.05 or 0.5 is a tie between vanishing and not.
test "every fifth uncertainty or total up to 1100 agrees with the model, under each limit" {
  choices = Choices {
    rule: each(Rule.all),
    ties: each(Ties.all),
    rounds_up: each(false, true),
    notation: :plus_minus,
    scaling: :automatic,
    limit: each(0, 1, 2),
  }

  for fifth in 0..=220 {
    value = thousandths(9000 + 5 * fifth)
    single = Row { value, sources: [Source { plus: thousandths(5 * fifth) }] }
    check_text(single, choices)

    first = Source { plus: thousandths(3 * fifth) }
    second = Source { plus: thousandths(4 * fifth), is_labelled: true }
    for detail in Detail.all {
      check_text(Row { value, sources: [first, second] }, choices, detail)
    }
  }
}
