// A slow model of what the package should print. It shares no code with the package, and counts
// everything but squares in an i128.

import big
import uncertainty { Ties }
import ./inputs { Choices, Detail, Input, Row }

// Numbers are counted in units of this place, which is finer than any that can be printed here.
const finest_place = -14

pub data Margin { plus: i128, minus: i128, label: Text }
pub data Amounts { value: i128, margins: List<Margin> }

pub fn one_at(place: Int) -> i128 {
  var amount: i128 = 1
  for _ in finest_place..place { amount *= 10 }
  amount
}

fn amount_of(input: Input) -> i128 { i128(input.digits()) * one_at(input.exponent) }

// Returns the parts or their total, before any rounding.
pub fn given_margins(row: Row, detail: Detail) -> List<Margin> {
  var parts = List<Margin>()
  for at, source in row.sources {
    minus = source.minus else source.plus
    parts.push(Margin {
      plus: amount_of(source.plus),
      minus: amount_of(minus),
      label: source.label(at),
    })
  }

  if detail is :parts { return parts }
  plus = root_of_squares(parts.map(part => part.plus))
  [Margin { plus, minus: root_of_squares(parts.map(part => part.minus)), label: "" }]
}

pub fn is_exact_zero(row: Row) -> Bool {
  row.value.digits() == 0 and nonzero_sides(given_margins(row, :parts)).is_empty()
}

fn nonzero_sides(margins: [Margin]) -> List<i128> {
  (margins.map(margin => margin.plus) + margins.map(margin => margin.minus)).filter(
    side => side > 0
  )
}

fn square(amount: i128) -> big.Integer { big.Integer.from_i128(amount).pow(2) }

// Finds the root by bisection. If it isn't whole, the answer doesn't end in 0 or 5, so that it
// can't pass for a round number or a tie.
fn root_of_squares(sides: [i128]) -> i128 {
  var squares = square(0)
  for side in sides { squares = squares.add(square(side)) }

  var low = sides.max() else 0, high = sides.sum() + 1
  while high - low > 1 {
    middle = (low + high) / 2
    if square(middle).compare(squares) <= 0 { low = middle } else { high = middle }
  }

  if square(low) != squares and low % 5 == 0 { low + 1 } else { low }
}

fn rounded(amount: i128, place: Int, ties: Ties, is_up: Bool) -> i128 {
  step = one_at(place)
  rest = amount % step
  wins_tie = ties is :away_from_zero or amount / step % 2 == 1
  goes_up = if is_up { rest > 0 } else { 2 * rest > step or (2 * rest == step and wins_tie) }
  amount - rest + if goes_up { step } else { 0 }
}

// Tries each place from the finest, until the total is short enough.
fn total_place(row: Row, choices: Choices) -> Int {
  smaller = nonzero_sides(given_margins(row, :total)).min() else return row.value.exponent
  var place = finest_place + 1
  loop {
    is_short = if choices.rule is :pdg {
      smaller < 355 * one_at(place - 1)
    } else {
      rounded(smaller, place, choices.ties, choices.rounds_up)
        < one_at(place + Int(choices.rule) + 1)
    }

    if is_short { return place }
    place += 1
  }
}

// Tries each place from `start` down, until nothing that's written vanishes.
fn visible_place(sides: [i128], start: Int, choices: Choices) -> Int {
  var place = start
  while sides.any(side => rounded(side, place, choices.ties, choices.rounds_up) == 0) { place -= 1 }
  place
}

// Finds where the row would end with no limit, and starts again from the limit if that's coarser.
pub fn model_place(row: Row, choices: Choices, detail: Detail) -> Int {
  sides = nonzero_sides(given_margins(row, detail))
  usual = visible_place(sides, total_place(row, choices), choices)
  decimals = Int(choices.limit else return usual)
  if sides.is_empty() or usual >= -decimals {
    usual
  } else {
    visible_place(sides, -decimals, choices)
  }
}

pub fn model_amounts(row: Row, choices: Choices, detail: Detail) -> Amounts {
  place = model_place(row, choices, detail)
  value = rounded(amount_of(row.value), place, choices.ties, false)
  Amounts {
    value: if row.is_negative { -value } else { value },
    margins: given_margins(row, detail).map(margin => Margin {
      plus: rounded(margin.plus, place, choices.ties, choices.rounds_up),
      minus: rounded(margin.minus, place, choices.ties, choices.rounds_up),
      label: margin.label,
    }),
  }
}

// Tries each exponent from the lowest, until the largest number is short enough and none is padded.
pub fn model_exponent(rows: [Row], choices: Choices, detail: Detail) -> Int {
  if choices.scaling is :fixed(exponent) { return exponent }
  var largest: i128 = 0, coarsest = finest_place
  for row in rows {
    amounts = model_amounts(row, choices, detail)
    size = max(max(amounts.value, -amounts.value), nonzero_sides(amounts.margins).max() else 0)
    if size > 0 { coarsest = max(coarsest, model_place(row, choices, detail)) }
    largest = max(largest, size)
  }

  if largest == 0 { return 0 }
  if choices.scaling is :automatic and coarsest <= 0 and largest >= one_at(-4) { return 0 }
  step = if choices.scaling is :engineering | :prefix { 3 } else { 1 }
  var exponent = -12
  while largest >= one_at(exponent + step) or exponent < coarsest { exponent += step }
  exponent
}
