// A measurement that has been rounded to the digits that it supports.

part rounded_spec, limit_proof

import big
import markup
import ./html
import ./last_place
import ./last_place_spec { loses_a_side }
import ./layout { is_quantity, medium_of }
import ./measurement { Measurement }
import ./number { Place }
import ./part_view { PartView }
import ./plain
import ./policy { Policy }
import ./policy_spec { total_has_its_digits }
import ./scale { Scale }
import ./style { Style }

// The value and every side of its uncertainty are whole counts of the one `place`, so they can't
// end at different places. 9.81 ± 0.03 is 981 ± 3 at place -2. If there are several parts, `plus`
// and `minus` are only the first's, and `parts` returns them all.
pub type Rounded {
  pub readonly place: Place,
  pub readonly value: big.Integer,
  pub readonly plus: big.Integer,
  pub readonly minus: big.Integer,
  // The first part is kept apart from the rest, for the reason in part_view.stet.
  label: Text = "",
  later_parts: List<RoundedPart> = [],
}

pub data RoundedPart { plus: big.Integer, minus: big.Integer, label: Text }

pub Rounded is Equal

pub Rounded is Shown {
  fn text(self) -> Text { @to_text() }
}

// Writes the measurement as plain text, such as "9.813 ± 0.030".
pub fn Rounded.to_text(self, style: Style = Style {}) -> Text {
  claim any scale: Scale {
    scale.suits(self, style)
      and is_quantity(result, self, scale, style.notation, medium_of(style.symbols))
  }

  plain.quantity(self, Scale(self, style), style)
}

// Writes the measurement as HTML, with the unit escaped.
pub fn Rounded.to_html(self, style: Style = Style {}) -> Html {
  claim any scale: Scale {
    scale.suits(self, style) and is_quantity(result.text(), self, scale, style.notation, :html)
  }

  html.quantity(self, Scale(self, style), style.notation)
}

// Returns each part of the uncertainty that's written, in order.
pub fn Rounded.parts(self) -> List<RoundedPart> {
  claim result == @all_parts()

  [RoundedPart { plus: @plus, minus: @minus, label: @label }] + @later_parts
}

// The same, for claims.
pub spec fn Rounded.all_parts(self) -> [RoundedPart] {
  [RoundedPart { plus: @plus, minus: @minus, label: @label }] + @later_parts
}

internal fn Rounded.part_count(self) -> Size {
  claim result == @all_parts().size

  1 + @later_parts.size
}

// Returns `parts()[at]`, without copying anything.
internal inline fn Rounded.part(self, at: Int) -> PartView<big.Integer> {
  proved require 0 <= at < @part_count()
  spec part = @all_parts()[at]
  claim result.plus == part.plus and result.minus == part.minus and result.label == part.label

  if at == 0 {
    return PartView { plus: @plus, minus: @minus, label: @label }
  }

  later = @later_parts[at - 1]
  PartView { plus: later.plus, minus: later.minus, label: later.label }
}

// Whether the value and every side are zero.
internal fn Rounded.is_zero(self) -> Bool {
  claim result == @is_exact_zero()

  @value.is_zero()
    and @part_count().all_below(at => @part(at).plus.is_zero() and @part(at).minus.is_zero())
}

// The same, for claims.
internal spec fn Rounded.is_exact_zero(self) -> Bool {
  @value.value() == 0
    and every part in @all_parts() { part.plus.value() == 0 and part.minus.value() == 0 }
}

// Each count is rounded from the caller's own number, since rounding in stages can be off by one.
internal fn Rounded.new(measurement: Measurement, policy: Policy) -> Rounded {
  claim result.is_rounding_of(measurement, policy)

  place = last_place.of_parts(policy, measurement)
  prove not loses_a_side(measurement.all_parts(), policy, place)
  value = measurement.value.count_at(place, policy.ties.mode)
  Rounded.of_parts(place, value, measurement.part_count(), at => {
    part = measurement.part(at)
    RoundedPart {
      plus: policy.count_of(part.plus, place),
      minus: policy.count_of(part.minus, place),
      label: part.label,
    }
  })
}

internal fn Rounded.of_total(measurement: Measurement, policy: Policy) -> Rounded {
  claim result.is_total_of(measurement, policy)

  (upper, lower) = measurement.totals()
  place = last_place.of_totals(policy, upper, lower, measurement)
  plus = policy.count_of_total(upper, place)
  minus = policy.count_of_total(lower, place)
  proof total_has_its_digits(policy, plus.value(), upper.sum(), place)
  proof total_has_its_digits(policy, minus.value(), lower.sum(), place)
  value = measurement.value.count_at(place, policy.ties.mode)
  Rounded { place, value, plus, minus }
}

// Returns `value` with `count` parts, each of which `part_at` makes from its position.
inline fn Rounded.of_parts(
  place: Place,
  take value: big.Integer,
  count: Size,
  part_at: fn(Int) -> RoundedPart,
) -> Rounded {
  proved require count > 0

  RoundedPart { plus, minus, label } = part_at(0)
  later_parts = List.filled_by(count - 1, at => part_at(at + 1))
  Rounded { place, value, plus, minus, label, later_parts }
}
