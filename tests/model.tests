// Compares what the package prints with a slow model. The model and the reader here share no code
// with the package, and count everything in an i128.

import uncertainty { Column, Exponent, Measurement, Notation, Number, Policy, Style, Ties }

// Numbers are counted in units of this place, which is finer than any that can be printed here.
const finest_place = -14

type SmallExponent = Int where -7 <= it <= 7

// Plain random digits seldom tie, carry or sit where the Particle Data Group's rule changes.
type Coefficient = plain(u16) | near(Edge, i8)

table Edge | value: Int {
  tie      | 12_500
  pdg_low  | 35_500
  pdg_high | 95_000
  carry    | 99_500
  power    | 100_000
}

data Input { coefficient: Coefficient, exponent: SmallExponent }
data Sample { is_negative: Bool, value: Input, plus: Input, minus: Input? }

type Rule = one | two | three | pdg
type Scaling = automatic | scientific | engineering | prefix | fixed(SmallExponent)
data Choices { rule: Rule, ties: Ties, rounds_up: Bool, notation: Notation, scaling: Scaling }

data Amounts { value: i128, plus: i128, minus: i128 }

// What a reader makes of a printed measurement. `last_places` has one for each of its numbers.
data Reading { amounts: Amounts, exponent: Int, last_places: List<Int> }

fn Input.digits(self) -> Int {
  match @coefficient {
    :plain(n) => Int(n)
    :near(edge, offset) => edge.value + offset
  }
}

fn Input.amount(self) -> i128 { i128(@digits()) * one_at(@exponent) }

fn Input.number(self, sign: Int = 1) -> Number { Number(sign * @digits(), i32(@exponent)) }

fn Sample.measurement(self) -> Measurement {
  value = @value.number(if @is_negative { -1 } else { 1 })
  Measurement.lopsided(value, @plus.number(), (@minus else @plus).number())
}

fn Choices.policy(self) -> Policy {
  Policy {
    digits: if @rule is :pdg { :pdg } else { :significant(u8(Int(@rule) + 1)) },
    ties: @ties,
    rounds_uncertainty_up: @rounds_up,
  }
}

fn Choices.style(self) -> Style {
  exponent: Exponent = match @scaling {
    :automatic => :automatic
    :scientific => :scientific
    :engineering => :engineering
    :prefix => :prefix
    :fixed(n) => :fixed(i32(n))
  }

  Style { notation: @notation, exponent, unit: "V", symbols: :ascii }
}

fn one_at(place: Int) -> i128 {
  var amount: i128 = 1
  for _ in finest_place..place { amount *= 10 }
  amount
}

fn rounded(amount: i128, place: Int, ties: Ties, is_up: Bool) -> i128 {
  step = one_at(place)
  rest = amount % step
  wins_tie = ties is :away_from_zero or amount / step % 2 == 1
  goes_up = if is_up { rest > 0 } else { 2 * rest > step or (2 * rest == step and wins_tie) }
  amount - rest + if goes_up { step } else { 0 }
}

// Tries each place from the finest, until the uncertainty is short enough.
fn model_place(sample: Sample, choices: Choices) -> Int {
  sides = [sample.plus.amount(), (sample.minus else sample.plus).amount()]
  smaller = sides.filter(side => side > 0).min() else return sample.value.exponent
  var place = finest_place + 1
  loop {
    is_short = if choices.rule is :pdg {
      smaller < 355 * one_at(place - 1)
    } else {
      rounded(smaller, place, choices.ties, choices.rounds_up)
        < one_at(place + Int(choices.rule) + 1)
    }

    if is_short { return place }
    place += 1
  }
}

fn model_amounts(sample: Sample, choices: Choices) -> Amounts {
  place = model_place(sample, choices)
  value = rounded(sample.value.amount(), place, choices.ties, false)
  Amounts {
    value: if sample.is_negative { -value } else { value },
    plus: rounded(sample.plus.amount(), place, choices.ties, choices.rounds_up),
    minus: rounded(
      (sample.minus else sample.plus).amount(),
      place,
      choices.ties,
      choices.rounds_up,
    ),
  }
}

// Reads any ASCII form, such as "(-1.20 +0.30/-0.10)e4 V" or "1.20(30) kV".
fn read_back(text: Str, notation: Notation) -> Reading {
  (body, unit) = text.cut_last(' ')
  (figures, power) = body.cut('e')
  step = ["fV", "pV", "nV", "uV", "mV", "V", "kV", "MV", "GV", "TV", "PV"].find(unit else "")
  exponent =
    3 * (step else panic("a known unit")) - 15 + ((power else "0").to_int() else panic("a power"))

  numbers = figures.split_in(ascii_set("()+/- ")).filter(part => not part.is_empty())
  var amounts = List<i128>(), last_places = List<Int>()
  for index, number in numbers {
    place = if index > 0 and notation is :parenthesized {
      expect not number.has('.')
      last_places[0]
    } else {
      exponent - (number.cut('.').1 else "").size
    }

    var amount: i128 = 0
    for digit in number.replace(".", "").bytes { amount = 10 * amount + (digit - '0') }
    amounts.push(amount * one_at(place))
    last_places.push(place)
  }

  is_negative = figures.trim_prefix("(").starts_with("-")
  expect not (is_negative and amounts[0] == 0)
  value = if is_negative { -amounts[0] } else { amounts[0] }
  Reading {
    amounts: Amounts { value, plus: amounts[1], minus: amounts[amounts.size - 1] },
    exponent,
    last_places,
  }
}

// Checks one printed measurement against the model, and returns its exponent.
fn check_printed(text: Str, sample: Sample, choices: Choices) -> Int {
  reading = read_back(text, choices.notation)
  expect reading.amounts == model_amounts(sample, choices)
  expect (reading.amounts.plus > 0) == (sample.plus.amount() > 0)
  expect (reading.amounts.minus > 0) == ((sample.minus else sample.plus).amount() > 0)

  // Only a fixed exponent may add zeros after the last significant place, and a 0 never gets any.
  place = model_place(sample, choices)
  may_pad = choices.scaling is :fixed(_)
    or reading.amounts == Amounts { value: 0, plus: 0, minus: 0 }
  last_place = if may_pad { min(place, reading.exponent) } else { place }
  expect reading.last_places.all(each_place => each_place == last_place)

  if choices.scaling is :engineering | :prefix { expect reading.exponent % 3 == 0 }
  if choices.scaling is :fixed(exponent) { expect reading.exponent == exponent }
  reading.exponent
}

test "what's printed reads back as the model's answer" (sample: Sample, choices: Choices) {
  text = sample.measurement().round(choices.policy()).to_text(choices.style())
  _ = check_printed(text, sample, choices)
}

test "so does each row of a column, with one exponent" (samples: List<Sample>, choices: Choices) {
  column = Column(samples.map(sample => sample.measurement()), choices.policy(), choices.style())
  texts = column.texts()
  cells = column.text_cells()
  expect texts.size == samples.size and cells.size == samples.size
  for row, sample in samples {
    expect check_printed(texts[row], sample, choices) == column.exponent()

    // A cell and its heading say the same as the full text.
    heading = column.text_heading()
    suffix = if heading.starts_with("1e") { heading[1..] } else { " {heading}" }
    _ = check_printed(cells[row].trim() + suffix, sample, choices)
    expect cells[row].size == cells[0].size
  }
}

test "HTML says what plain text does" (sample: Sample, choices: Choices) {
  result = sample.measurement().round(choices.policy())
  var text = result.to_html(choices.style()).into_text()
  before_plus = if choices.notation is :plus_minus { " +" } else { "+" }
  for (markup, ascii) in [
    ("&nbsp;×&nbsp;10<sup>", "e"),
    ("<sup>+", before_plus),
    ("</sup><sub>", "/"),
    ("</sup>", ""),
    ("</sub>", ""),
    ("&nbsp;", " "),
    ("±", "+/-"),
    ("−", "-"),
    ("µ", "u"),
  ] {
    text = text.replace(markup, ascii)
  }

  expect text == result.to_text(choices.style())
}

test "every uncertainty up to 1100 agrees with the model" {
  choices = Choices {
    rule: each(Rule.all),
    ties: each(Ties.all),
    rounds_up: each(false, true),
    notation: :plus_minus,
    scaling: :automatic,
  }

  for digits in 0..=1100 {
    sample = Sample {
      is_negative: digits % 2 == 1,
      value: Input { coefficient: :plain(u16(9000 + digits)), exponent: -3 },
      plus: Input { coefficient: :plain(u16(digits)), exponent: -3 },
      minus: none,
    }

    text = sample.measurement().round(choices.policy()).to_text(choices.style())
    _ = check_printed(text, sample, choices)
  }
}
