// The inputs that the tests draw, and how each is given to the package.

import uncertainty {
  Column, Exponent, Measurement, Notation, Number, Part, Policy, Rounded, Style, Ties,
}

pub type SmallExponent = Int where -7 <= it <= 7

// Plain random digits seldom tie, carry or sit where the Particle Data Group's rule changes.
pub type Coefficient = plain(u16) | near(Edge, i8)

pub table Edge | value: Int {
  tie          | 12_500
  pdg_low      | 35_500
  pdg_high     | 95_000
  carry        | 99_500
  power        | 100_000
}

pub data Input { coefficient: Coefficient, exponent: SmallExponent }
pub data Source { plus: Input, minus: Input? = none, is_labelled: Bool = false }
pub type Sources = List<Source> where it.size >= 1

// A measurement, with a source for each of its parts.
pub data Row { is_negative: Bool = false, value: Input, sources: Sources }

// What's written of an uncertainty.
pub type Detail = parts | total

pub type Rule = one | two | three | pdg
pub type Scaling = automatic | scientific | engineering | prefix | fixed(SmallExponent)
pub type SmallLimit = u8 where it <= 10

pub data Choices {
  rule: Rule,
  ties: Ties,
  rounds_up: Bool,
  notation: Notation,
  scaling: Scaling,
  limit: SmallLimit? = none,
}

pub fn ones(count: Int) -> Input { Input { coefficient: :plain(u16(count)), exponent: 0 } }

pub fn thousandths(count: Int) -> Input { Input { coefficient: :plain(u16(count)), exponent: -3 } }

pub fn Input.digits(self) -> Int {
  match @coefficient {
    :plain(n) => Int(n)
    :near(edge, offset) => edge.value + offset
  }
}

fn Input.number(self, sign: Int = 1) -> Number { Number(sign * @digits(), i32(@exponent)) }

pub fn Source.label(self, at: Int) -> Text {
  if @is_labelled { "x".repeat(at + 1) } else { "" }
}

// Returns the row with only its first part, and no label. A drawn row is seldom that plain.
pub fn Row.plain(self) -> Row {
  Row { ..self, sources: [Source { ..@sources[0], is_labelled: false }] }
}

pub fn Row.measurement(self) -> Measurement {
  value = @value.number(if @is_negative { -1 } else { 1 })
  if @sources is [only] and not only.is_labelled {
    return Measurement.lopsided(value, only.plus.number(), (only.minus else only.plus).number())
  }

  var parts = List<Part>()
  for at, source in @sources {
    minus = source.minus else source.plus
    parts.push(Part.lopsided(source.plus.number(), minus.number(), source.label(at)))
  }

  Measurement.of_parts(value, parts)
}

pub fn Row.round(self, policy: Policy, detail: Detail) -> Rounded {
  match detail {
    :parts => @measurement().round(policy)
    :total => @measurement().round_total(policy)
  }
}

pub fn column_of(rows: [Row], policy: Policy, style: Style, detail: Detail) -> Column {
  measurements = rows.map(row => row.measurement())
  match detail {
    :parts => Column(measurements, policy, style)
    :total => Column.of_totals(measurements, policy, style)
  }
}

pub fn Choices.policy(self) -> Policy {
  Policy {
    digits: if @rule is :pdg { :pdg } else { :significant(u8(Int(@rule) + 1)) },
    ties: @ties,
    rounds_uncertainty_up: @rounds_up,
    max_decimals: @limit,
  }
}

pub fn Choices.style(self) -> Style {
  exponent: Exponent = match @scaling {
    :automatic => :automatic
    :scientific => :scientific
    :engineering => :engineering
    :prefix => :prefix
    :fixed(n) => :fixed(i32(n))
  }

  Style { notation: @notation, exponent, unit: "V", symbols: :ascii }
}
