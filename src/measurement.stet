// A value with its uncertainty, as the caller gave them.

import ./number { Number, Problem }
import ./part { Part, PartsProblem }
import ./policy { Policy }
import ./rounded { Rounded }
import ./total { Total }

// The value may be as much as `plus` higher, or `minus` lower. If there are several parts, those
// are only the first's, and `parts` returns them all. If every side is zero, the value is exact.
pub type Measurement {
  pub readonly value: Number,
  pub readonly plus: Number,
  pub readonly minus: Number,
  internal readonly label: Text = "",
  internal readonly later_parts: List<Part> = [],
}
  claim not @plus.coefficient.negative and not @minus.coefficient.negative

pub Measurement is Equal

// Returns `value` ± `uncertainty`.
pub fn Measurement.new(value: Number, uncertainty: Number) -> Measurement fails Problem {
  claim fails == uncertainty.coefficient.negative
  claim if succeeds {
    result.value == value and result.plus == uncertainty and result.minus == uncertainty
  }

  Measurement.lopsided(value, uncertainty, uncertainty)
}

// Returns `value` +`plus`/-`minus`. Both are distances from the value.
pub fn Measurement.lopsided(value: Number, plus: Number, minus: Number) -> Measurement
    fails Problem {
  claim fails == (plus.coefficient.negative or minus.coefficient.negative)
  claim if succeeds {
    result.value == value and result.plus == plus and result.minus == minus
  }

  // In some fields a negative side means that both shifts point the same way, so dropping its sign
  // could report the wrong interval.
  if plus.coefficient.negative or minus.coefficient.negative { fail :negative_uncertainty }
  Measurement { value, plus, minus }
}

// Reads `value` ± `uncertainty`, each as `Number.parse` does.
pub fn Measurement.parse(value: Str, uncertainty: Str) -> Measurement fails Problem {
  Measurement(Number.parse(value), Number.parse(uncertainty))
}

// Reads `value` +`plus`/-`minus`, each as `Number.parse` does.
pub fn Measurement.parse_lopsided(value: Str, plus: Str, minus: Str) -> Measurement fails Problem {
  Measurement.lopsided(Number.parse(value), Number.parse(plus), Number.parse(minus))
}

// Returns `value` ± `uncertainty`, each as the decimal that it prints as.
pub fn Measurement.of_floats(value: F64, uncertainty: F64) -> Measurement fails Problem {
  Measurement(Number.of_float(value), Number.of_float(uncertainty))
}

// Returns `value` with an uncertainty of one or more parts, which are written in this order.
pub fn Measurement.of_parts(value: Number, parts: [Part]) -> Measurement fails PartsProblem {
  first = parts.first() else fail :no_parts
  var labels = Set<Text>()
  for part in parts {
    if part.label.is_empty() { continue }
    if not labels.add(part.label) { fail :repeated_label(part.label) }
  }

  Measurement {
    value,
    plus: first.plus,
    minus: first.minus,
    label: first.label,
    later_parts: parts[1..],
  }
}

// Returns each part of the uncertainty, in order.
pub fn Measurement.parts(self) -> List<Part> {
  [Part.of_checked(@plus, @minus, @label)] + @later_parts
}

// Returns the totals of the upper sides and of the lower sides.
internal fn Measurement.totals(self) -> (Total, Total) {
  parts = @parts()
  (Total(parts.map(part => part.plus)), Total(parts.map(part => part.minus)))
}

// Rounds the value and each part at the place that the policy gives their total, or at a finer one
// if a part would vanish there.
pub fn Measurement.round(self, policy: Policy = Policy {}) -> Rounded {
  claim result.is_rounding_of(self, policy)

  // An exact zero may be written without its decimals, so nothing else may round to one.
  claim result.is_exact_zero()
    == (@value.coefficient.is_zero()
      and @plus.coefficient.is_zero()
      and @minus.coefficient.is_zero())

  Rounded(self, policy)
}

// Rounds the total of the parts as if it were a single uncertainty, and the value at the same
// place. Each side is the square root of the sum of their squares, which assumes independent
// sources.
pub fn Measurement.round_total(self, policy: Policy = Policy {}) -> Rounded {
  Rounded.of_total(self, policy)
}
