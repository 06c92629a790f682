// A measurement that has been rounded to the digits that it supports.

import big
import markup
import ./exact
import ./html
import ./layout { is_quantity, medium_of }
import ./measurement { Measurement }
import ./number { Place }
import ./plain
import ./policy { Policy, is_nearest, is_too_fine, rounds_side }
import ./scale { Scale }
import ./style { Style }

// The value and both sides of its uncertainty are whole counts of the one `place`, so they can't
// end at different places. 9.81 ± 0.03 is 981 ± 3 at place -2.
pub type Rounded {
  pub readonly place: Place,
  pub readonly value: big.Integer,
  pub readonly plus: big.Integer,
  pub readonly minus: big.Integer,
}

pub Rounded is Equal

pub Rounded is Shown {
  fn text(self) -> Text { @to_text() }
}

// Writes the measurement as plain text, such as "9.813 ± 0.030".
pub fn Rounded.to_text(self, style: Style = Style {}) -> Text {
  claim any scale: Scale {
    scale.suits(self, style)
      and is_quantity(result, self, scale, style.notation, medium_of(style.symbols))
  }

  plain.quantity(self, Scale(self, style), style)
}

// Writes the measurement as HTML, with the unit escaped.
pub fn Rounded.to_html(self, style: Style = Style {}) -> Html {
  claim any scale: Scale {
    scale.suits(self, style) and is_quantity(result.text(), self, scale, style.notation, :html)
  }

  html.quantity(self, Scale(self, style), style.notation)
}

// Each count is rounded from the caller's own number, since rounding in stages can be off by one.
internal fn Rounded.new(measurement: Measurement, policy: Policy) -> Rounded {
  // All three are the caller's numbers, rounded once at the same place.
  claim is_nearest(result.value.value(), measurement.value, result.place, policy.ties)
  claim rounds_side(policy, result.plus.value(), measurement.plus, result.place)
  claim rounds_side(policy, result.minus.value(), measurement.minus, result.place)

  // No uncertainty is lost or invented.
  claim (result.plus.value() > 0) == (measurement.plus.coefficient.value() > 0)
  claim (result.minus.value() > 0) == (measurement.minus.coefficient.value() > 0)

  // The smaller side that isn't zero has exactly the digits that were asked for.
  claim if policy.digits is :significant(count) {
    smaller = smaller_nonzero(result.plus.value(), result.minus.value())
    smaller == 0 or exact.has_digits(smaller, count)
  }

  // They end at the finest place that the policy allows for either side that isn't zero.
  spec sides = [measurement.plus, measurement.minus].filter(side => side.coefficient.value() > 0)
  claim every side in sides { is_too_fine(policy, side, result.place - 1) }
  claim sides.size == 0 or any side in sides { not is_too_fine(policy, side, result.place) }

  // An exact value ends where it was given, with the same digits.
  claim if measurement.plus.coefficient.value() == 0
      and measurement.minus.coefficient.value() == 0 {
    result.place == measurement.value.exponent
      and result.value.value() == measurement.value.coefficient.value()
  }

  place = last_place(measurement, policy)
  Rounded {
    place,
    value: measurement.value.count_at(place, policy.ties.mode),
    plus: measurement.plus.count_at(place, policy.uncertainty_mode()),
    minus: measurement.minus.count_at(place, policy.uncertainty_mode()),
  }
}

// The side that needs the finer place decides, so that neither is rounded away. An exact value
// keeps the digits that it was given with.
fn last_place(measurement: Measurement, policy: Policy) -> Place {
  match (policy.place_for(measurement.plus), policy.place_for(measurement.minus)) {
    (some(plus), some(minus)) => min(plus, minus)
    (some(place), none) | (none, some(place)) => place
    (none, none) => measurement.value.exponent
  }
}

spec fn smaller_nonzero(a: Int, b: Int) -> Int {
  if a == 0 or b == 0 { max(a, b) } else { min(a, b) }
}
