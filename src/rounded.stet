// A measurement that has been rounded to the digits that it supports.

import big
import markup
import ./exact
import ./html
import ./layout { is_quantity, medium_of }
import ./measurement { Measurement }
import ./number { Place }
import ./plain
import ./policy { Policy, is_nearest, is_too_fine, rounds_side }
import ./scale { Scale }
import ./style { Style }

// The value and every side of its uncertainty are whole counts of the one `place`, so they can't
// end at different places. 9.81 ± 0.03 is 981 ± 3 at place -2. If there are several parts, `plus`
// and `minus` are only the first's, and `parts` returns them all.
pub type Rounded {
  pub readonly place: Place,
  pub readonly value: big.Integer,
  pub readonly plus: big.Integer,
  pub readonly minus: big.Integer,
  internal readonly label: Text = "",
  internal readonly later_parts: List<RoundedPart> = [],
}

pub data RoundedPart { plus: big.Integer, minus: big.Integer, label: Text }

pub Rounded is Equal

pub Rounded is Shown {
  fn text(self) -> Text { @to_text() }
}

// Writes the measurement as plain text, such as "9.813 ± 0.030".
pub fn Rounded.to_text(self, style: Style = Style {}) -> Text {
  claim any scale: Scale {
    scale.suits(self, style)
      and is_quantity(result, self, scale, style.notation, medium_of(style.symbols))
  }

  plain.quantity(self, Scale(self, style), style)
}

// Writes the measurement as HTML, with the unit escaped.
pub fn Rounded.to_html(self, style: Style = Style {}) -> Html {
  claim any scale: Scale {
    scale.suits(self, style) and is_quantity(result.text(), self, scale, style.notation, :html)
  }

  html.quantity(self, Scale(self, style), style.notation)
}

// Returns each part of the uncertainty that's written, in order.
pub fn Rounded.parts(self) -> List<RoundedPart> {
  claim result == @all_parts()

  [RoundedPart { plus: @plus, minus: @minus, label: @label }] + @later_parts
}

// The same, for claims.
pub spec fn Rounded.all_parts(self) -> [RoundedPart] {
  [RoundedPart { plus: @plus, minus: @minus, label: @label }] + @later_parts
}

// Whether the value and every side are zero.
internal fn Rounded.is_zero(self) -> Bool {
  claim result == @is_exact_zero()

  @value.is_zero()
    and @plus.is_zero()
    and @minus.is_zero()
    and @later_parts.all(part => part.plus.is_zero() and part.minus.is_zero())
}

// The same, for claims.
internal spec fn Rounded.is_exact_zero(self) -> Bool {
  @value.value() == 0
    and every part in @all_parts() { part.plus.value() == 0 and part.minus.value() == 0 }
}

// Each count is rounded from the caller's own number, since rounding in stages can be off by one.
internal fn Rounded.new(measurement: Measurement, policy: Policy) -> Rounded {
  claim result.is_rounding_of(measurement, policy)

  place = last_place(measurement, policy)
  mode = policy.uncertainty_mode()
  Rounded {
    place,
    value: measurement.value.count_at(place, policy.ties.mode),
    plus: measurement.plus.count_at(place, mode),
    minus: measurement.minus.count_at(place, mode),
    label: measurement.label,
    later_parts: measurement.later_parts.map(part => RoundedPart {
      plus: part.plus.count_at(place, mode),
      minus: part.minus.count_at(place, mode),
      label: part.label,
    }),
  }
}

internal fn Rounded.of_total(measurement: Measurement, policy: Policy) -> Rounded {
  (plus, minus) = measurement.totals()
  place = finer_of(policy.place_for_total(plus), policy.place_for_total(minus), measurement)
  Rounded {
    place,
    value: measurement.value.count_at(place, policy.ties.mode),
    plus: plus.count_at(place, policy.uncertainty_mode()),
    minus: minus.count_at(place, policy.uncertainty_mode()),
  }
}

fn last_place(measurement: Measurement, policy: Policy) -> Place {
  // One part is its own total, and needs no square root.
  if measurement.later_parts.is_empty() {
    return finer_of(
      policy.place_for(measurement.plus),
      policy.place_for(measurement.minus),
      measurement,
    )
  }

  (plus, minus) = measurement.totals()
  var place = finer_of(policy.place_for_total(plus), policy.place_for_total(minus), measurement)
  for part in measurement.parts() {
    place = policy.place_that_keeps(part.plus, place)
    place = policy.place_that_keeps(part.minus, place)
  }

  place
}

// The side that needs the finer place decides, so that neither is rounded away. An exact value
// keeps the digits that it was given with.
fn finer_of(upper: Place?, lower: Place?, measurement: Measurement) -> Place {
  match (upper, lower) {
    (some(plus), some(minus)) => min(plus, minus)
    (some(place), none) | (none, some(place)) => place
    (none, none) => measurement.value.exponent
  }
}

// All that rounding promises.
internal spec fn Rounded.is_rounding_of(self, measurement: Measurement, policy: Policy) -> Bool {
  @is_rounded_once(measurement, policy)
    and @keeps_each_side(measurement)
    and @has_digits_of(policy)
    and @ends_where_it_should(measurement, policy)
}

// All three are the caller's numbers, rounded once at the same place.
spec fn Rounded.is_rounded_once(self, measurement: Measurement, policy: Policy) -> Bool {
  is_nearest(@value.value(), measurement.value, @place, policy.ties)
    and rounds_side(policy, @plus.value(), measurement.plus, @place)
    and rounds_side(policy, @minus.value(), measurement.minus, @place)
}

// No uncertainty is lost or invented.
spec fn Rounded.keeps_each_side(self, measurement: Measurement) -> Bool {
  (@plus.value() > 0) == (measurement.plus.coefficient.value() > 0)
    and (@minus.value() > 0) == (measurement.minus.coefficient.value() > 0)
}

// The smaller side that isn't zero has exactly the digits that were asked for.
spec fn Rounded.has_digits_of(self, policy: Policy) -> Bool {
  :significant(count) = policy.digits else return true
  smaller = smaller_nonzero(@plus.value(), @minus.value())
  smaller == 0 or exact.has_digits(smaller, count)
}

// An exact value ends where it was given, with the same digits. Any other ends at the finest place
// that the policy allows for either side that isn't zero.
spec fn Rounded.ends_where_it_should(self, measurement: Measurement, policy: Policy) -> Bool {
  sides = [measurement.plus, measurement.minus].filter(side => side.coefficient.value() > 0)
  if sides.size == 0 {
    @place == measurement.value.exponent and @value.value() == measurement.value.coefficient.value()
  } else {
    (every side in sides { is_too_fine(policy, side, @place - 1) })
      and any side in sides { not is_too_fine(policy, side, @place) }
  }
}

spec fn smaller_nonzero(a: Int, b: Int) -> Int {
  if a == 0 or b == 0 { max(a, b) } else { min(a, b) }
}
