// A measurement that has been rounded to the digits that it supports.

import big
import markup
import ./exact
import ./html
import ./layout { is_quantity, medium_of }
import ./measurement { Measurement }
import ./number { Place }
import ./part { Part }
import ./plain
import ./policy { Policy }
import ./policy_spec {
  finer_is_too_fine, finer_is_too_fine_for_total, is_nearest, is_past_limit, is_too_fine,
  is_too_fine_for_total, keeps_digits, rounds_side, rounds_total, sides_vanish_with_their_total,
  total_has_its_digits, total_vanishes, vanishes, vanishes_at_a_coarser_place,
}
import ./root
import ./scale { Scale }
import ./style { Style }

// The value and every side of its uncertainty are whole counts of the one `place`, so they can't
// end at different places. 9.81 ± 0.03 is 981 ± 3 at place -2. If there are several parts, `plus`
// and `minus` are only the first's, and `parts` returns them all.
pub type Rounded {
  pub readonly place: Place,
  pub readonly value: big.Integer,
  pub readonly plus: big.Integer,
  pub readonly minus: big.Integer,
  internal readonly label: Text = "",
  internal readonly later_parts: List<RoundedPart> = [],
}

pub data RoundedPart { plus: big.Integer, minus: big.Integer, label: Text }

pub Rounded is Equal

pub Rounded is Shown {
  fn text(self) -> Text { @to_text() }
}

// Writes the measurement as plain text, such as "9.813 ± 0.030".
pub fn Rounded.to_text(self, style: Style = Style {}) -> Text {
  claim any scale: Scale {
    scale.suits(self, style)
      and is_quantity(result, self, scale, style.notation, medium_of(style.symbols))
  }

  plain.quantity(self, Scale(self, style), style)
}

// Writes the measurement as HTML, with the unit escaped.
pub fn Rounded.to_html(self, style: Style = Style {}) -> Html {
  claim any scale: Scale {
    scale.suits(self, style) and is_quantity(result.text(), self, scale, style.notation, :html)
  }

  html.quantity(self, Scale(self, style), style.notation)
}

// Returns each part of the uncertainty that's written, in order.
pub fn Rounded.parts(self) -> List<RoundedPart> {
  claim result == @all_parts()

  [RoundedPart { plus: @plus, minus: @minus, label: @label }] + @later_parts
}

// The same, for claims.
pub spec fn Rounded.all_parts(self) -> [RoundedPart] {
  [RoundedPart { plus: @plus, minus: @minus, label: @label }] + @later_parts
}

// Whether the value and every side are zero.
internal fn Rounded.is_zero(self) -> Bool {
  claim result == @is_exact_zero()

  @value.is_zero()
    and @plus.is_zero()
    and @minus.is_zero()
    and @later_parts.all(part => part.plus.is_zero() and part.minus.is_zero())
}

// The same, for claims.
internal spec fn Rounded.is_exact_zero(self) -> Bool {
  @value.value() == 0
    and every part in @all_parts() { part.plus.value() == 0 and part.minus.value() == 0 }
}

// Each count is rounded from the caller's own number, since rounding in stages can be off by one.
internal fn Rounded.new(measurement: Measurement, policy: Policy) -> Rounded {
  claim result.is_rounding_of(measurement, policy)

  // One part is its own total, and needs no square root.
  place = if measurement.later_parts.is_empty() {
    finer_of(policy.place_for(measurement.plus), policy.place_for(measurement.minus), measurement)
  } else {
    place_of_parts(measurement, policy)
  }

  prove not loses_a_side(measurement.all_parts(), policy, place)
  prove every at in 0..measurement.later_parts.size {
    measurement.later_parts[at] == measurement.all_parts()[at + 1]
  }

  Rounded {
    place,
    value: measurement.value.count_at(place, policy.ties.mode),
    plus: policy.count_of(measurement.plus, place),
    minus: policy.count_of(measurement.minus, place),
    label: measurement.label,
    later_parts: measurement.later_parts.map(part => RoundedPart {
      plus: policy.count_of(part.plus, place),
      minus: policy.count_of(part.minus, place),
      label: part.label,
    }),
  }
}

internal fn Rounded.of_total(measurement: Measurement, policy: Policy) -> Rounded {
  claim result.is_total_of(measurement, policy)

  (upper, lower) = measurement.totals()
  place = finer_of(policy.place_for_total(upper), policy.place_for_total(lower), measurement)
  plus = policy.count_of_total(upper, place)
  minus = policy.count_of_total(lower, place)
  proof total_has_its_digits(policy, plus.value(), upper.sum(), place)
  proof total_has_its_digits(policy, minus.value(), lower.sum(), place)
  Rounded { place, value: measurement.value.count_at(place, policy.ties.mode), plus, minus }
}

// Returns the total's place, or the first finer one at which no part vanishes.
fn place_of_parts(measurement: Measurement, policy: Policy) -> Place {
  claim if measurement.is_exact() {
    result == measurement.value.exponent
  } else {
    is_fine_enough_for_totals(measurement, policy, result)
      and (suits_a_total(measurement, policy, result)
        or loses_a_side(measurement.all_parts(), policy, result + 1))
      and parts_obey_limit(measurement, policy, result)
  }

  claim not loses_a_side(measurement.all_parts(), policy, result)

  (upper, lower) = measurement.totals()
  total_place = finer_of(policy.place_for_total(upper), policy.place_for_total(lower), measurement)
  parts = measurement.parts()
  proof a_lost_total_loses_a_side(measurement, policy, total_place + 1)
  var place = total_place
  for at, part in parts {
    invariant place <= total_place and not loses_a_side(parts[..at], policy, place)

    // It only ever moves as far as some side needs.
    invariant place == total_place or loses_a_side(parts, policy, place + 1)

    place = policy.place_that_keeps(part.plus, place)
    place = policy.place_that_keeps(part.minus, place)
  }

  place
}

// The side that needs the finer place decides, so that neither is rounded away. An exact value
// keeps the digits that it was given with.
fn finer_of(upper: Place?, lower: Place?, measurement: Measurement) -> Place {
  match (upper, lower) {
    (some(plus), some(minus)) => min(plus, minus)
    (some(place), none) | (none, some(place)) => place
    (none, none) => measurement.value.exponent
  }
}

// All that rounding promises, when the parts are written.
internal spec fn Rounded.is_rounding_of(self, measurement: Measurement, policy: Policy) -> Bool {
  parts = @all_parts()
  given = measurement.all_parts()
  is_nearest(@value.value(), measurement.value, @place, policy.ties)
    and parts.size == given.size
    and (every at, part in parts { part.is_rounding_of(given[at], policy, @place) })
    and if given.size == 1 {
      @has_digits_of(policy) and @ends_where_it_should(measurement, policy)
    } else {
      @ends_where_parts_should(measurement, policy)
    }
}

// Both sides are the caller's numbers, rounded once at `place`, under the caller's label. No
// uncertainty is lost or invented.
spec fn RoundedPart.is_rounding_of(self, given: Part, policy: Policy, place: Int) -> Bool {
  @label == given.label
    and rounds_side(policy, @plus.value(), given.plus, place)
    and rounds_side(policy, @minus.value(), given.minus, place)
    and (@plus.value() > 0) == (given.plus.coefficient.value() > 0)
    and (@minus.value() > 0) == (given.minus.coefficient.value() > 0)
}

// All that rounding promises, when only the total is written.
internal spec fn Rounded.is_total_of(self, measurement: Measurement, policy: Policy) -> Bool {
  given = measurement.all_parts()
  @later_parts.size == 0
    and @label == ""
    and is_nearest(@value.value(), measurement.value, @place, policy.ties)
    and rounds_total(policy, @plus.value(), measurement.upper_squares(), @place)
    and rounds_total(policy, @minus.value(), measurement.lower_squares(), @place)
    and (@plus.value() > 0) == (any part in given { part.plus.coefficient.value() > 0 })
    and (@minus.value() > 0) == (any part in given { part.minus.coefficient.value() > 0 })
    and @has_digits_of(policy)
    and if measurement.is_exact() {
      @ends_as_given(measurement)
    } else {
      is_fine_enough_for_totals(measurement, policy, @place)
        and suits_a_total(measurement, policy, @place)
        and totals_obey_limit(measurement, policy, @place)
    }
}

// The smaller side that isn't zero has exactly the digits that were asked for, or fewer at the
// limit.
spec fn Rounded.has_digits_of(self, policy: Policy) -> Bool {
  smaller = smaller_nonzero(@plus.value(), @minus.value())
  smaller == 0 or keeps_digits(policy, smaller, @place)
}

// An exact value ends where it was given, with the same digits. Any other ends at the finest place
// that the policy allows for either side that isn't zero.
spec fn Rounded.ends_where_it_should(self, measurement: Measurement, policy: Policy) -> Bool {
  sides = [measurement.plus, measurement.minus].filter(side => side.coefficient.value() > 0)
  if sides.size == 0 {
    @ends_as_given(measurement)
  } else {
    (is_past_limit(policy, @place - 1)
        or every side in sides { is_too_fine(policy, side, @place - 1) })
      and (any side in sides { not is_too_fine(policy, side, @place) })
      and parts_obey_limit(measurement, policy, @place)
  }
}

// Several parts end where their total does, or finer only if one would vanish a place higher.
spec fn Rounded.ends_where_parts_should(self, measurement: Measurement, policy: Policy) -> Bool {
  if measurement.is_exact() { return @ends_as_given(measurement) }
  is_fine_enough_for_totals(measurement, policy, @place)
    and (suits_a_total(measurement, policy, @place)
      or loses_a_side(measurement.all_parts(), policy, @place + 1))
    and parts_obey_limit(measurement, policy, @place)
}

// Whether `place` is within the limit, or else a side of a part would vanish a place higher.
spec fn parts_obey_limit(measurement: Measurement, policy: Policy, place: Int) -> Bool {
  not is_past_limit(policy, place) or loses_a_side(measurement.all_parts(), policy, place + 1)
}

// The same, for a side of the total.
spec fn totals_obey_limit(measurement: Measurement, policy: Policy, place: Int) -> Bool {
  not is_past_limit(policy, place)
    or total_vanishes(policy, measurement.upper_squares(), place + 1)
    or total_vanishes(policy, measurement.lower_squares(), place + 1)
}

spec fn Rounded.ends_as_given(self, measurement: Measurement) -> Bool {
  @place == measurement.value.exponent and @value.value() == measurement.value.coefficient.value()
}

// Whether neither side of the total could keep another digit.
spec fn is_fine_enough_for_totals(measurement: Measurement, policy: Policy, place: Int) -> Bool {
  (upper, lower) = (measurement.upper_squares(), measurement.lower_squares())
  if is_past_limit(policy, place - 1) { return true }
  (upper == 0 or is_too_fine_for_total(policy, upper, place - 1))
    and (lower == 0 or is_too_fine_for_total(policy, lower, place - 1))
}

// Whether a side of the total that isn't zero has no more digits than the policy keeps.
spec fn suits_a_total(measurement: Measurement, policy: Policy, place: Int) -> Bool {
  (upper, lower) = (measurement.upper_squares(), measurement.lower_squares())
  (upper > 0 and not is_too_fine_for_total(policy, upper, place))
    or (lower > 0 and not is_too_fine_for_total(policy, lower, place))
}

spec fn loses_a_side(parts: [Part], policy: Policy, place: Int) -> Bool {
  any part in parts {
    vanishes(policy, part.plus, place) or vanishes(policy, part.minus, place)
  }
}

proof fn a_lost_total_loses_a_side(measurement: Measurement, policy: Policy, place: Int) {
  require root.finest_place <= place
  claim if total_vanishes(policy, measurement.upper_squares(), place)
      or total_vanishes(policy, measurement.lower_squares(), place) {
    loses_a_side(measurement.all_parts(), policy, place)
  }

  if total_vanishes(policy, measurement.upper_squares(), place) {
    sides_vanish_with_their_total(policy, measurement.all_parts().map(part => part.plus), place)
  }

  if total_vanishes(policy, measurement.lower_squares(), place) {
    sides_vanish_with_their_total(policy, measurement.all_parts().map(part => part.minus), place)
  }
}

spec fn smaller_nonzero(a: Int, b: Int) -> Int {
  if a == 0 or b == 0 { max(a, b) } else { min(a, b) }
}

// A limit never adds a decimal, and doesn't move a measurement that was already within it. This
// holds of any two answers that keep the promises of `round`, or of `round_total`.
pub proof fn a_limit_only_drops_decimals(
  measurement: Measurement,
  policy: Policy,
  most: u8,
  usual: Rounded,
  limited: Rounded,
) {
  require policy.max_decimals is none

  spec with_limit = Policy { ..policy, max_decimals: most }
  spec are_parts =
    usual.is_rounding_of(measurement, policy) and limited.is_rounding_of(measurement, with_limit)
  spec are_totals =
    usual.is_total_of(measurement, policy) and limited.is_total_of(measurement, with_limit)
  claim if are_parts or are_totals {
    limited.place >= usual.place and (-usual.place > most or limited.place == usual.place)
  }

  // Neither answer can end higher than the other, unless its own limit makes it.
  if are_parts {
    only_a_limit_ends_higher(measurement, policy, with_limit, usual, limited)
    only_a_limit_ends_higher(measurement, with_limit, policy, limited, usual)
  } else {
    only_a_limit_ends_totals_higher(measurement, policy, with_limit, usual.place, limited.place)
    only_a_limit_ends_totals_higher(measurement, with_limit, policy, limited.place, usual.place)
  }
}

spec fn differ_only_in_limit(a: Policy, b: Policy) -> Bool {
  a.digits == b.digits and a.ties == b.ties and a.rounds_uncertainty_up == b.rounds_uncertainty_up
}

// Only its limit keeps policy `a` from ending as fine as `b` does.
proof fn only_a_limit_ends_higher(
  measurement: Measurement,
  a: Policy,
  b: Policy,
  by_a: Rounded,
  by_b: Rounded,
) {
  require differ_only_in_limit(a, b)
  require by_a.is_rounding_of(measurement, a), by_b.is_rounding_of(measurement, b)
  claim by_a.place <= by_b.place or is_past_limit(a, by_a.place - 1)

  if by_b.place < by_a.place {
    only_a_limit_ends_totals_higher(measurement, a, b, by_a.place, by_b.place)
    finer_is_too_fine(a, measurement.plus, by_b.place, by_a.place - 1)
    finer_is_too_fine(a, measurement.minus, by_b.place, by_a.place - 1)
    prove every at, part in measurement.all_parts() {
      not vanishes(b, part.plus, by_b.place + 1) and not vanishes(b, part.minus, by_b.place + 1)
    } by {
      prove by_a.all_parts()[at].is_rounding_of(part, a, by_a.place)
      vanishes_at_a_coarser_place(a, part.plus, by_b.place + 1, by_a.place)
      vanishes_at_a_coarser_place(a, part.minus, by_b.place + 1, by_a.place)
    }
  }
}

proof fn only_a_limit_ends_totals_higher(
  measurement: Measurement,
  a: Policy,
  b: Policy,
  coarse: Place,
  fine: Place,
) {
  require differ_only_in_limit(a, b)
  claim if fine < coarse
      and is_fine_enough_for_totals(measurement, a, coarse)
      and suits_a_total(measurement, b, fine) {
    is_past_limit(a, coarse - 1)
  }

  if fine < coarse {
    finer_is_too_fine_for_total(a, measurement.upper_squares(), fine, coarse - 1)
    finer_is_too_fine_for_total(a, measurement.lower_squares(), fine, coarse - 1)
  }
}
