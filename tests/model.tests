// Compares what the package prints with a slow model. The model and the reader here share no code
// with the package, and count everything in an i128.

import markup
import uncertainty { Column, Exponent, Measurement, Notation, Number, Policy, Style, Symbols, Ties }

// Numbers are counted in units of this place, which is finer than any that can be printed here.
const finest_place = -14

type SmallExponent = Int where -7 <= it <= 7

// Plain random digits seldom tie, carry or sit where the Particle Data Group's rule changes.
type Coefficient = plain(u16) | near(Edge, i8)

table Edge | value: Int {
  tie      | 12_500
  pdg_low  | 35_500
  pdg_high | 95_000
  carry    | 99_500
  power    | 100_000
}

data Input { coefficient: Coefficient, exponent: SmallExponent }
data Sample { is_negative: Bool, value: Input, plus: Input, minus: Input? }

type Rule = one | two | three | pdg
type Scaling = automatic | scientific | engineering | prefix | fixed(SmallExponent)
data Choices { rule: Rule, ties: Ties, rounds_up: Bool, notation: Notation, scaling: Scaling }

data Amounts { value: i128, plus: i128, minus: i128 }

// What a reader makes of a printed measurement. `last_places` has one for each of its numbers.
data Reading { amounts: Amounts, exponent: Int, last_places: List<Int> }

fn Input.digits(self) -> Int {
  match @coefficient {
    :plain(n) => Int(n)
    :near(edge, offset) => edge.value + offset
  }
}

fn Input.amount(self) -> i128 { i128(@digits()) * one_at(@exponent) }

fn Input.number(self, sign: Int = 1) -> Number { Number(sign * @digits(), i32(@exponent)) }

fn Sample.measurement(self) -> Measurement {
  value = @value.number(if @is_negative { -1 } else { 1 })
  Measurement.lopsided(value, @plus.number(), (@minus else @plus).number())
}

fn Sample.is_exact_zero(self) -> Bool {
  @value.digits() == 0 and @plus.digits() == 0 and (@minus else @plus).digits() == 0
}

fn Choices.policy(self) -> Policy {
  Policy {
    digits: if @rule is :pdg { :pdg } else { :significant(u8(Int(@rule) + 1)) },
    ties: @ties,
    rounds_uncertainty_up: @rounds_up,
  }
}

fn Choices.style(self) -> Style {
  exponent: Exponent = match @scaling {
    :automatic => :automatic
    :scientific => :scientific
    :engineering => :engineering
    :prefix => :prefix
    :fixed(n) => :fixed(i32(n))
  }

  Style { notation: @notation, exponent, unit: "V", symbols: :ascii }
}

fn one_at(place: Int) -> i128 {
  var amount: i128 = 1
  for _ in finest_place..place { amount *= 10 }
  amount
}

fn rounded(amount: i128, place: Int, ties: Ties, is_up: Bool) -> i128 {
  step = one_at(place)
  rest = amount % step
  wins_tie = ties is :away_from_zero or amount / step % 2 == 1
  goes_up = if is_up { rest > 0 } else { 2 * rest > step or (2 * rest == step and wins_tie) }
  amount - rest + if goes_up { step } else { 0 }
}

// Tries each place from the finest, until the uncertainty is short enough.
fn model_place(sample: Sample, choices: Choices) -> Int {
  sides = [sample.plus.amount(), (sample.minus else sample.plus).amount()]
  smaller = sides.filter(side => side > 0).min() else return sample.value.exponent
  var place = finest_place + 1
  loop {
    is_short = if choices.rule is :pdg {
      smaller < 355 * one_at(place - 1)
    } else {
      rounded(smaller, place, choices.ties, choices.rounds_up)
        < one_at(place + Int(choices.rule) + 1)
    }

    if is_short { return place }
    place += 1
  }
}

fn model_amounts(sample: Sample, choices: Choices) -> Amounts {
  place = model_place(sample, choices)
  value = rounded(sample.value.amount(), place, choices.ties, false)
  Amounts {
    value: if sample.is_negative { -value } else { value },
    plus: rounded(sample.plus.amount(), place, choices.ties, choices.rounds_up),
    minus: rounded(
      (sample.minus else sample.plus).amount(),
      place,
      choices.ties,
      choices.rounds_up,
    ),
  }
}

// Reads any ASCII form, such as "(-1.20 +0.30/-0.10)e4 V" or "1.20(30) kV".
fn read_back(text: Str, notation: Notation) -> Reading {
  (body, unit) = text.cut_last(' ')
  (figures, power) = body.cut('e')
  step = ["fV", "pV", "nV", "uV", "mV", "V", "kV", "MV", "GV", "TV", "PV"].find(unit else "")
  exponent =
    3 * (step else panic("a known unit")) - 15 + ((power else "0").to_int() else panic("a power"))

  numbers = figures.split_in(ascii_set("()+/- ")).filter(part => not part.is_empty())
  var amounts = List<i128>(), last_places = List<Int>()
  for index, number in numbers {
    place = if index > 0 and notation is :parenthesized {
      expect not number.has('.')
      last_places[0]
    } else {
      exponent - (number.cut('.').1 else "").size
    }

    expect not number.starts_with("0") or number.cut('.').0 == "0"

    var amount: i128 = 0
    for digit in number.replace(".", "").bytes { amount = 10 * amount + (digit - '0') }
    amounts.push(amount * one_at(place))
    last_places.push(place)
  }

  // Two sides that round alike are written once.
  expect (numbers.size == 2) == (amounts[1] == amounts[amounts.size - 1])

  is_negative = figures.trim_prefix("(").starts_with("-")
  expect not (is_negative and amounts[0] == 0)
  value = if is_negative { -amounts[0] } else { amounts[0] }
  Reading {
    amounts: Amounts { value, plus: amounts[1], minus: amounts[amounts.size - 1] },
    exponent,
    last_places,
  }
}

// Checks one printed measurement against the model, and returns its exponent.
fn check_printed(text: Str, sample: Sample, choices: Choices) -> Int {
  reading = read_back(text, choices.notation)
  expect reading.amounts == model_amounts(sample, choices)
  expect (reading.amounts.plus > 0) == (sample.plus.amount() > 0)
  expect (reading.amounts.minus > 0) == ((sample.minus else sample.plus).amount() > 0)

  // Only a fixed exponent may add zeros after the last significant place. An exact zero has the
  // decimals that it was given with, or none if there's an exponent.
  place = model_place(sample, choices)
  last_place = if sample.is_exact_zero() {
    if reading.exponent == 0 { min(place, 0) } else { reading.exponent }
  } else if choices.scaling is :fixed(_) {
    min(place, reading.exponent)
  } else {
    place
  }

  expect reading.last_places.all(each_place => each_place == last_place)

  if choices.scaling is :engineering | :prefix { expect reading.exponent % 3 == 0 }
  if choices.scaling is :fixed(exponent) { expect reading.exponent == exponent }
  reading.exponent
}

// Returns HTML as ASCII would have it. A heading's power has no × before it, and becomes 1e3.
fn html_as_ascii(html: Html, notation: Notation) -> Text {
  var text: Text = html.text()
  before_plus = if notation is :plus_minus { " +" } else { "+" }
  for (markup, ascii) in [
    ("&nbsp;×&nbsp;10<sup>", "e"),
    ("<sup>+", before_plus),
    ("10<sup>", "1e"),
    ("</sup><sub>", "/"),
    ("</sup>", ""),
    ("</sub>", ""),
    ("&nbsp;", " "),
    ("±", "+/-"),
    ("−", "-"),
    ("µ", "u"),
  ] {
    text = text.replace(markup, ascii)
  }

  text
}

// The same for Unicode text.
fn unicode_as_ascii(unicode: Str) -> Text {
  var text = unicode.replace(" × 10", "e").replace("±", "+/-").replace("µ", "u")
  for at, raised in "⁰¹²³⁴⁵⁶⁷⁸⁹⁻".char_list() {
    if text.starts_with("10{raised}") { text = "1e{text[2..]}" }
    text = text.replace("{raised}", "0123456789-"[at..at + 1])
  }

  text
}

// Tries each exponent from the lowest, until the largest number is short enough and none is padded.
fn model_exponent(samples: [Sample], choices: Choices) -> Int {
  if choices.scaling is :fixed(exponent) { return exponent }
  var largest: i128 = 0, coarsest = finest_place
  for sample in samples {
    amounts = model_amounts(sample, choices)
    size = max(max(amounts.value, -amounts.value), max(amounts.plus, amounts.minus))
    if size > 0 { coarsest = max(coarsest, model_place(sample, choices)) }
    largest = max(largest, size)
  }

  if largest == 0 { return 0 }
  if choices.scaling is :automatic and coarsest <= 0 and largest >= one_at(-4) { return 0 }
  step = if choices.scaling is :engineering | :prefix { 3 } else { 1 }
  var exponent = -12
  while largest >= one_at(exponent + step) or exponent < coarsest { exponent += step }
  exponent
}

// Checks every way of writing one measurement.
fn check_single(sample: Sample, choices: Choices) {
  result = sample.measurement().round(choices.policy())
  expect "{result}" == result.to_text(Style {})

  text = result.to_text(choices.style())
  expect check_printed(text, sample, choices) == model_exponent([sample], choices)
  expect unicode_as_ascii(result.to_text(Style { ..choices.style(), symbols: :unicode })) == text
  expect html_as_ascii(result.to_html(choices.style()), choices.notation) == text
}

// Checks every way of writing a column.
fn check_column(samples: [Sample], choices: Choices) {
  measurements = samples.map(sample => sample.measurement())
  column = Column(measurements, choices.policy(), choices.style())
  unicode = Column(measurements, choices.policy(), Style { ..choices.style(), symbols: :unicode })
  expect column.exponent() == model_exponent(samples, choices)

  texts = column.texts()
  expect texts.size == samples.size
  expect unicode.texts().map(unicode_as_ascii) == texts
  expect column.htmls().map(html => html_as_ascii(html, choices.notation)) == texts

  heading = column.text_heading()
  expect unicode_as_ascii(unicode.text_heading()) == heading
  expect html_as_ascii(column.html_heading(), choices.notation) == heading

  cells = column.text_cells()
  html_cells = column.html_cells()
  expect cells.size == samples.size and html_cells.size == samples.size
  for row, sample in samples {
    expect check_printed(texts[row], sample, choices) == column.exponent()

    // A cell and its heading say the same as the full text.
    suffix = if heading.starts_with("1e") { heading[1..] } else { " {heading}" }
    expect check_printed(cells[row].trim() + suffix, sample, choices) == column.exponent()
    expect html_as_ascii(html_cells[row], choices.notation) == squeezed(cells[row])
  }

  check_alignment(cells, choices.notation)

  unicode_cells = unicode.text_cells()
  expect unicode_cells.map(cell => squeezed(unicode_as_ascii(cell))) == cells.map(squeezed)
  expect unicode_cells.all(cell => cell.char_count() == unicode_cells[0].char_count())
}

// The cells have one width and no more than they need, and their points and margins are in line.
fn check_alignment(cells: [Text], notation: Notation) {
  first = cells.first() else return
  expect cells.any(cell => not cell.starts_with(" ")) and cells.any(cell => not cell.ends_with(" "))
  for cell in cells {
    expect cell.size == first.size and point_at(cell) == point_at(first)
    if notation is :plus_minus { expect cell.find('+') == first.find('+') }
  }
}

// Returns where the value's decimal point is, or would be.
fn point_at(cell: Str) -> Int {
  cell.skip(cell.skip(0, ascii_set(" -")), ascii_set("0123456789"))
}

fn squeezed(cell: Str) -> Text { cell.words().list().join(" ") }

// Returns all that can be written of the measurements, in a column and singly.
fn every_output(measurements: [Measurement], policy: Policy, style: Style) -> List<Text> {
  column = Column(measurements, policy, style)
  texts = [column.text_heading()] + column.texts() + column.text_cells()
  htmls = [column.html_heading()] + column.htmls() + column.html_cells()
  texts
    + htmls.map(html => html.into_text())
    + column.rows.map(row => row.to_text(style))
    + column.rows.map(row => row.to_html(style).into_text())
}

test "what's printed reads back as the model's answer" (sample: Sample, choices: Choices) {
  check_single(sample, choices)
}

test "so does each row of a column, with one exponent" (samples: List<Sample>, choices: Choices) {
  check_column(samples, choices)
}

// A random sample seldom has all three numbers zero.
test "so does an exact zero, singly or anywhere in a column" (
  samples: List<Sample>,
  choices: Choices,
  exponents: [SmallExponent; 3],
  at: u8,
) {
  zeros = exponents.map(exponent => Input { coefficient: :plain(0), exponent })
  zero = Sample { is_negative: false, value: zeros[0], plus: zeros[1], minus: zeros[2] }
  check_single(zero, choices)

  row = Int(at) % (samples.size + 1)
  check_column(samples[..row] + [zero] + samples[row..], choices)
}

test "with no unit, asking for a prefix writes what an engineering exponent does" (
  samples: List<Sample>,
  choices: Choices,
) {
  prefix = Style { notation: choices.notation, exponent: :prefix, symbols: each(Symbols.all) }
  engineering = Style { ..prefix, exponent: :engineering }
  measurements = samples.map(sample => sample.measurement())
  expect every_output(measurements, choices.policy(), prefix)
    == every_output(measurements, choices.policy(), engineering)
}

// A random column seldom has only small rows, so it would miss a prefix such as micro.
test "a column of each size agrees with the model, in every style" {
  choices = Choices {
    rule: :two,
    ties: :away_from_zero,
    rounds_up: false,
    notation: each(Notation.all),
    scaling: each(Scaling.automatic, :scientific, :engineering, :prefix, :fixed(0), :fixed(-6)),
  }

  for exponent in -7..=7 {
    small = Input { coefficient: :plain(3), exponent }
    middle = Input { coefficient: :plain(47), exponent }
    large = Input { coefficient: :plain(8125), exponent }
    rows = [
      Sample { is_negative: false, value: small, plus: small, minus: none },
      Sample { is_negative: true, value: middle, plus: small, minus: middle },
      Sample { is_negative: false, value: large, plus: middle, minus: none },
    ]

    for count in 1..=rows.size {
      check_single(rows[count - 1], choices)
      check_column(rows[..count], choices)
    }
  }
}

test "every uncertainty up to 1100 agrees with the model" {
  choices = Choices {
    rule: each(Rule.all),
    ties: each(Ties.all),
    rounds_up: each(false, true),
    notation: :plus_minus,
    scaling: :automatic,
  }

  for digits in 0..=1100 {
    sample = Sample {
      is_negative: digits % 2 == 1,
      value: Input { coefficient: :plain(u16(9000 + digits)), exponent: -3 },
      plus: Input { coefficient: :plain(u16(digits)), exponent: -3 },
      minus: none,
    }

    text = sample.measurement().round(choices.policy()).to_text(choices.style())
    _ = check_printed(text, sample, choices)
  }
}
