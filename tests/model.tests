// Compares what the package prints with the slow model in model/.

import markup
import uncertainty { Column, Measurement, Notation, Policy, Style, Symbols, Ties }
import ./model/checks { check_row, check_rows, check_text }
import ./model/inputs {
  Choices, Detail, Input, Row, Rule, Scaling, SmallExponent, SmallLimit, Source, ones, thousandths,
}

test "what's printed reads back as the model's answer" (row: Row, choices: Choices) {
  check_row(row.plain(), choices)
}

test "each row of a column reads back as the model's answer, with one exponent" (
  rows: List<Row>,
  choices: Choices,
) {
  check_rows(rows.map(Row.plain), choices)
}

// A random row seldom has all three numbers zero.
test "an exact zero reads back as the model's answer, singly or anywhere in a column" (
  rows: List<Row>,
  choices: Choices,
  exponents: [SmallExponent; 3],
  at: u8,
) {
  zeros = exponents.map(exponent => Input { coefficient: :plain(0), exponent })
  zero = Row { value: zeros[0], sources: [Source { plus: zeros[1], minus: zeros[2] }] }
  check_row(zero, choices)

  var column = rows.map(Row.plain)
  column.insert(Int(at) % (rows.size + 1), zero)
  check_rows(column, choices)
}

// Returns all that can be written of the measurements, in a column and singly.
fn every_output(measurements: [Measurement], policy: Policy, style: Style) -> List<Text> {
  column = Column(measurements, policy, style)
  texts = [column.text_heading()] + column.texts() + column.text_cells()
  htmls = [column.html_heading()] + column.htmls() + column.html_cells()
  texts
    + htmls.map(html => html.into_text())
    + column.rows.map(row => row.to_text(style))
    + column.rows.map(row => row.to_html(style).into_text())
}

test "with no unit, asking for a prefix writes what an engineering exponent does" (
  rows: List<Row>,
  choices: Choices,
) {
  prefix = Style { notation: choices.notation, exponent: :prefix, symbols: each(Symbols.all) }
  engineering = Style { ..prefix, exponent: :engineering }
  measurements = rows.map(row => row.plain().measurement())
  expect every_output(measurements, choices.policy(), prefix)
    == every_output(measurements, choices.policy(), engineering)
}

// A random column seldom has only small rows, so it would miss a prefix such as micro.
test "a column of each size agrees with the model, in every style" {
  choices = Choices {
    rule: :two,
    ties: :away_from_zero,
    rounds_up: false,
    notation: each(Notation.all),
    scaling: each(Scaling.automatic, :scientific, :engineering, :prefix, :fixed(0), :fixed(-6)),
  }

  for exponent in -7..=7 {
    small = Input { coefficient: :plain(3), exponent }
    middle = Input { coefficient: :plain(47), exponent }
    large = Input { coefficient: :plain(8125), exponent }
    rows = [
      Row { value: small, sources: [Source { plus: small }] },
      Row { is_negative: true, value: middle, sources: [Source { plus: small, minus: middle }] },
      Row { value: large, sources: [Source { plus: middle }] },
    ]

    for count in 1..=rows.size {
      check_row(rows[count - 1], choices)
      check_rows(rows[..count], choices)
    }
  }
}

test "every uncertainty up to 1100 agrees with the model" {
  choices = Choices {
    rule: each(Rule.all),
    ties: each(Ties.all),
    rounds_up: each(false, true),
    notation: :plus_minus,
    scaling: :automatic,
  }

  for digits in 0..=1100 {
    row = Row {
      is_negative: digits % 2 == 1,
      value: thousandths(9000 + digits),
      sources: [Source { plus: thousandths(digits) }],
    }

    check_text(row, choices)
  }
}

test "parts and their total read back as the model's answer" (row: Row, choices: Choices) {
  check_row(row, choices, each(Detail.all))
}

// Random parts are seldom alike in size, and then the total is little more than the largest.
test "parts of about one size read back as the model's answer" (
  row: Row,
  sides: [(u8, u8)],
  choices: Choices,
) {
  exponent = row.sources[0].plus.exponent
  later = sides.map(((plus, minus)) => Source {
    plus: Input { coefficient: :plain(200 * u16(plus)), exponent },
    minus: Input { coefficient: :plain(200 * u16(minus)), exponent },
    is_labelled: plus % 2 == 0,
  })

  check_row(Row { ..row, sources: row.plain().sources + later }, choices, each(Detail.all))
}

test "a column of rows with any parts reads back as the model's answer" (
  rows: List<Row>,
  choices: Choices,
) {
  check_rows(rows, choices, each(Detail.all))
}

// The sides are 3 and 4 fifths of the total, so it lands on every tie, carry and limit.
test "every fifth total up to 1100 agrees with the model, and so does one that's a hair over" {
  choices = Choices {
    rule: each(Rule.all),
    ties: each(Ties.all),
    rounds_up: each(false, true),
    notation: :plus_minus,
    scaling: :automatic,
  }

  detail = each(Detail.all)
  hair = Input { coefficient: :plain(each(0, 1)), exponent: -7 }
  for fifth in 0..=220 {
    sources = [
      Source { plus: ones(3 * fifth) },
      Source { plus: ones(4 * fifth), is_labelled: true },
      Source { plus: hair, is_labelled: true },
    ]

    check_text(Row { value: ones(9000 + fifth), sources }, choices, detail)
  }
}

// A random limit is seldom just above the place where a row would end.
test "a limit near the last place agrees with the model, and never adds a decimal" (
  row: Row,
  choices: Choices,
) {
  detail = each(Detail.all)
  usual = row.round(Choices { ..choices, limit: none }.policy(), detail)
  for decimals in -usual.place - 4..=-usual.place + 1 {
    limited = Choices { ..choices, limit: SmallLimit.of(decimals) else continue }
    check_row(row, limited, detail)

    result = row.round(limited.policy(), detail)
    expect result.place >= usual.place
    if usual.place >= -decimals { expect result == usual }
  }
}

// Under these limits, an uncertainty of 0.005, 0.05 or 0.5 is a tie between vanishing and not.
test "every fifth uncertainty or total up to 1100 agrees with the model, under each limit" {
  choices = Choices {
    rule: each(Rule.all),
    ties: each(Ties.all),
    rounds_up: each(false, true),
    notation: :plus_minus,
    scaling: :automatic,
    limit: each(0, 1, 2),
  }

  for fifth in 0..=220 {
    value = thousandths(9000 + 5 * fifth)
    single = Row { value, sources: [Source { plus: thousandths(5 * fifth) }] }
    check_text(single, choices)

    first = Source { plus: thousandths(3 * fifth) }
    second = Source { plus: thousandths(4 * fifth), is_labelled: true }
    for detail in Detail.all {
      check_text(Row { value, sources: [first, second] }, choices, detail)
    }
  }
}
