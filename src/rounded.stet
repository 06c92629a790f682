// A measurement that has been rounded to the digits that it supports.

part rounded_spec, limit_proof

import big
import markup
import ./html
import ./last_place
import ./last_place_spec { loses_a_side }
import ./layout { is_quantity, medium_of }
import ./measurement { Measurement }
import ./number { Place }
import ./plain
import ./policy { Policy }
import ./policy_spec { total_has_its_digits }
import ./scale { Scale }
import ./style { Style }

// The value and every side of its uncertainty are whole counts of the one `place`, so they can't
// end at different places. 9.81 ± 0.03 is 981 ± 3 at place -2. If there are several parts, `plus`
// and `minus` are only the first's, and `parts` returns them all.
pub type Rounded {
  pub readonly place: Place,
  pub readonly value: big.Integer,
  pub readonly plus: big.Integer,
  pub readonly minus: big.Integer,
  internal readonly label: Text = "",
  internal readonly later_parts: List<RoundedPart> = [],
}

pub data RoundedPart { plus: big.Integer, minus: big.Integer, label: Text }

pub Rounded is Equal

pub Rounded is Shown {
  fn text(self) -> Text { @to_text() }
}

// Writes the measurement as plain text, such as "9.813 ± 0.030".
pub fn Rounded.to_text(self, style: Style = Style {}) -> Text {
  claim any scale: Scale {
    scale.suits(self, style)
      and is_quantity(result, self, scale, style.notation, medium_of(style.symbols))
  }

  plain.quantity(self, Scale(self, style), style)
}

// Writes the measurement as HTML, with the unit escaped.
pub fn Rounded.to_html(self, style: Style = Style {}) -> Html {
  claim any scale: Scale {
    scale.suits(self, style) and is_quantity(result.text(), self, scale, style.notation, :html)
  }

  html.quantity(self, Scale(self, style), style.notation)
}

// Returns each part of the uncertainty that's written, in order.
pub fn Rounded.parts(self) -> List<RoundedPart> {
  claim result == @all_parts()

  [RoundedPart { plus: @plus, minus: @minus, label: @label }] + @later_parts
}

// The same, for claims.
pub spec fn Rounded.all_parts(self) -> [RoundedPart] {
  [RoundedPart { plus: @plus, minus: @minus, label: @label }] + @later_parts
}

// Whether the value and every side are zero.
internal fn Rounded.is_zero(self) -> Bool {
  claim result == @is_exact_zero()

  @value.is_zero()
    and @plus.is_zero()
    and @minus.is_zero()
    and @later_parts.all(part => part.plus.is_zero() and part.minus.is_zero())
}

// The same, for claims.
internal spec fn Rounded.is_exact_zero(self) -> Bool {
  @value.value() == 0
    and every part in @all_parts() { part.plus.value() == 0 and part.minus.value() == 0 }
}

// Each count is rounded from the caller's own number, since rounding in stages can be off by one.
internal fn Rounded.new(measurement: Measurement, policy: Policy) -> Rounded {
  claim result.is_rounding_of(measurement, policy)

  place = last_place.of_parts(policy, measurement)
  prove not loses_a_side(measurement.all_parts(), policy, place)
  prove every at in 0..measurement.later_parts.size {
    measurement.later_parts[at] == measurement.all_parts()[at + 1]
  }

  Rounded {
    place,
    value: measurement.value.count_at(place, policy.ties.mode),
    plus: policy.count_of(measurement.plus, place),
    minus: policy.count_of(measurement.minus, place),
    label: measurement.label,
    later_parts: measurement.later_parts.map(part => RoundedPart {
      plus: policy.count_of(part.plus, place),
      minus: policy.count_of(part.minus, place),
      label: part.label,
    }),
  }
}

internal fn Rounded.of_total(measurement: Measurement, policy: Policy) -> Rounded {
  claim result.is_total_of(measurement, policy)

  (upper, lower) = measurement.totals()
  place = last_place.of_totals(policy, upper, lower, measurement)
  plus = policy.count_of_total(upper, place)
  minus = policy.count_of_total(lower, place)
  proof total_has_its_digits(policy, plus.value(), upper.sum(), place)
  proof total_has_its_digits(policy, minus.value(), lower.sum(), place)
  Rounded { place, value: measurement.value.count_at(place, policy.ties.mode), plus, minus }
}
