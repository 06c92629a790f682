// A value with its uncertainty, as the caller gave them.

part measurement_part

import unicode
import ./float_input { FloatInput }
import ./number { Number }
import ./part_view { PartView }
import ./policy { Policy }
import ./problem { Problem }
import ./root
import ./rounded { Rounded }
import ./total { Total }

// The value may be as much as `plus` higher, or `minus` lower. If there are several parts, those
// are only the first's, and `parts` returns them all. If every side is zero, the value is exact.
pub type Measurement {
  pub readonly value: Number,
  pub readonly plus: Number,
  pub readonly minus: Number,
  // The first part is kept apart from the rest, for the reason in part_view.stet.
  label: Text = "",
  later_parts: List<Part> = [],
}
  claim not @plus.coefficient.negative and not @minus.coefficient.negative
  claim unicode.trim(@label) == @label

pub Measurement is Equal

// Returns `value` ± `uncertainty`.
pub fn Measurement.new(value: Number, uncertainty: Number) -> Measurement fails Problem {
  claim fails == uncertainty.coefficient.negative
  claim if succeeds {
    result.value == value
      and result.plus == uncertainty
      and result.minus == uncertainty
      and result.label == ""
      and result.later_parts.size == 0
  }

  Measurement.lopsided(value, uncertainty, uncertainty)
}

// Returns `value` +`plus`/-`minus`. Both are distances from the value.
pub fn Measurement.lopsided(value: Number, plus: Number, minus: Number) -> Measurement
    fails Problem {
  claim fails == (plus.coefficient.negative or minus.coefficient.negative)
  claim if succeeds {
    result.value == value
      and result.plus == plus
      and result.minus == minus
      and result.label == ""
      and result.later_parts.size == 0
  }

  check_sides(plus, minus)
  Measurement { value, plus, minus }
}

// Reads `value` ± `uncertainty`, each as `Number.parse` does.
pub fn Measurement.parse(value: Str, uncertainty: Str) -> Measurement fails Problem {
  Measurement(Number.parse(value), Number.parse(uncertainty))
}

// Reads `value` +`plus`/-`minus`, each as `Number.parse` does.
pub fn Measurement.parse_lopsided(value: Str, plus: Str, minus: Str) -> Measurement fails Problem {
  Measurement.lopsided(Number.parse(value), Number.parse(plus), Number.parse(minus))
}

// Returns `value` ± `uncertainty`, each as the decimal that it prints as.
pub fn Measurement.of_floats(value: any FloatInput, uncertainty: any FloatInput) -> Measurement
    fails Problem {
  Measurement(Number.of_float(value), Number.of_float(uncertainty))
}

// Returns `value` with an uncertainty of one or more parts, which are written in this order.
pub fn Measurement.of_parts(value: Number, parts: [Part]) -> Measurement fails PartsProblem {
  claim fails == (parts.size == 0 or repeats_a_label(parts))
  claim if succeeds { result.value == value and result.all_parts() == parts }

  first = parts.first() else fail :no_parts
  var labels = Set<Text>()
  for at, part in parts {
    invariant every label: Text {
      labels.has(label) == (label != "" and any done in parts[..at] { done.label == label })
    }

    if part.label.is_empty() { continue }
    if not labels.add(part.label) { fail :repeated_label(part.label) }
  }

  Measurement {
    value,
    plus: first.plus,
    minus: first.minus,
    label: first.label,
    later_parts: parts[1..],
  }
}

// Returns each part of the uncertainty, in order.
pub fn Measurement.parts(self) -> List<Part> {
  claim result == @all_parts()

  [Part { plus: @plus, minus: @minus, label: @label }] + @later_parts
}

internal fn Measurement.part_count(self) -> Size {
  claim result == @all_parts().size

  1 + @later_parts.size
}

// Returns `parts()[at]`, without copying anything.
internal inline fn Measurement.part(self, at: Int) -> PartView<Number> {
  proved require 0 <= at < @part_count()
  spec part = @all_parts()[at]
  claim result.plus == part.plus and result.minus == part.minus and result.label == part.label

  if at == 0 {
    return PartView { plus: @plus, minus: @minus, label: @label }
  }

  later = @later_parts[at - 1]
  PartView { plus: later.plus, minus: later.minus, label: later.label }
}

// Returns the totals of the upper sides and of the lower sides.
internal fn Measurement.totals(self) -> (Total, Total) {
  claim result.0.sum() == @upper_squares() and result.1.sum() == @lower_squares()

  parts = @parts()
  (Total(parts.map(part => part.plus)), Total(parts.map(part => part.minus)))
}

// Rounds the value and each part at the place that the policy gives their total, or at a finer one
// if a part would vanish there.
pub fn Measurement.round(self, policy: Policy = Policy {}) -> Rounded {
  claim result.is_rounding_of(self, policy)

  // An exact zero may be written without its decimals, so nothing else may round to one.
  claim result.is_exact_zero() == (@value.coefficient.is_zero() and @is_exact())

  Rounded(self, policy)
}

// Rounds the total of the parts as if it were a single uncertainty, and the value at the same
// place. Each side is the square root of the sum of their squares, which assumes independent
// sources.
pub fn Measurement.round_total(self, policy: Policy = Policy {}) -> Rounded {
  claim result.is_total_of(self, policy)
  claim result.is_exact_zero() == (@value.coefficient.is_zero() and @is_exact())

  Rounded.of_total(self, policy)
}

// The same as `parts`, for claims.
pub spec fn Measurement.all_parts(self) -> [Part] {
  [Part { plus: @plus, minus: @minus, label: @label }] + @later_parts
}

internal spec fn Measurement.is_exact(self) -> Bool {
  every part in @all_parts() {
    part.plus.coefficient.value() == 0 and part.minus.coefficient.value() == 0
  }
}

internal spec fn Measurement.upper_squares(self) -> Int {
  claim result >= 0
  claim (result > 0) == any part in @all_parts() { part.plus.coefficient.value() > 0 }

  root.squares(@all_parts().map(part => part.plus))
}

internal spec fn Measurement.lower_squares(self) -> Int {
  claim result >= 0
  claim (result > 0) == any part in @all_parts() { part.minus.coefficient.value() > 0 }

  root.squares(@all_parts().map(part => part.minus))
}

spec fn repeats_a_label(parts: [Part]) -> Bool {
  any at, part in parts {
    part.label != "" and any earlier in parts[..at] { earlier.label == part.label }
  }
}
