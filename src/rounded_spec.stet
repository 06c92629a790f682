// All that rounding promises, for claims. None of this runs.

part of rounded

import ./last_place_spec {
  is_fine_enough_for_totals, loses_a_side, parts_obey_limit, suits_a_total, totals_obey_limit,
}
import ./part { Part }
import ./policy_spec {
  is_nearest, is_past_limit, is_too_fine, keeps_digits, rounds_side, rounds_total,
}

// All that rounding promises, when the parts are written.
internal spec fn Rounded.is_rounding_of(self, measurement: Measurement, policy: Policy) -> Bool {
  parts = @all_parts()
  given = measurement.all_parts()
  is_nearest(@value.value(), measurement.value, @place, policy.ties)
    and parts.size == given.size
    and (every at, part in parts { part.is_rounding_of(given[at], policy, @place) })
    and if given.size == 1 {
      @has_digits_of(policy) and @ends_where_it_should(measurement, policy)
    } else {
      @ends_where_parts_should(measurement, policy)
    }
}

// Both sides are the caller's numbers, rounded once at `place`, under the caller's label. No
// uncertainty is lost or invented.
spec fn RoundedPart.is_rounding_of(self, given: Part, policy: Policy, place: Int) -> Bool {
  @label == given.label
    and rounds_side(policy, @plus.value(), given.plus, place)
    and rounds_side(policy, @minus.value(), given.minus, place)
    and (@plus.value() > 0) == (given.plus.coefficient.value() > 0)
    and (@minus.value() > 0) == (given.minus.coefficient.value() > 0)
}

// All that rounding promises, when only the total is written.
internal spec fn Rounded.is_total_of(self, measurement: Measurement, policy: Policy) -> Bool {
  given = measurement.all_parts()
  @later_parts.size == 0
    and @label == ""
    and is_nearest(@value.value(), measurement.value, @place, policy.ties)
    and rounds_total(policy, @plus.value(), measurement.upper_squares(), @place)
    and rounds_total(policy, @minus.value(), measurement.lower_squares(), @place)
    and (@plus.value() > 0) == (any part in given { part.plus.coefficient.value() > 0 })
    and (@minus.value() > 0) == (any part in given { part.minus.coefficient.value() > 0 })
    and @has_digits_of(policy)
    and if measurement.is_exact() {
      @ends_as_given(measurement)
    } else {
      is_fine_enough_for_totals(measurement, policy, @place)
        and suits_a_total(measurement, policy, @place)
        and totals_obey_limit(measurement, policy, @place)
    }
}

// The smaller side that isn't zero has exactly the digits that were asked for, or fewer at the
// limit.
spec fn Rounded.has_digits_of(self, policy: Policy) -> Bool {
  smaller = smaller_nonzero(@plus.value(), @minus.value())
  smaller == 0 or keeps_digits(policy, smaller, @place)
}

// An exact value ends where it was given, with the same digits. Any other ends at the finest place
// that the policy allows for either side that isn't zero.
spec fn Rounded.ends_where_it_should(self, measurement: Measurement, policy: Policy) -> Bool {
  sides = [measurement.plus, measurement.minus].filter(side => side.coefficient.value() > 0)
  if sides.size == 0 {
    @ends_as_given(measurement)
  } else {
    (is_past_limit(policy, @place - 1)
        or every side in sides { is_too_fine(policy, side, @place - 1) })
      and (any side in sides { not is_too_fine(policy, side, @place) })
      and parts_obey_limit(measurement, policy, @place)
  }
}

// Several parts end where their total does, or finer only if one would vanish a place higher.
spec fn Rounded.ends_where_parts_should(self, measurement: Measurement, policy: Policy) -> Bool {
  if measurement.is_exact() { return @ends_as_given(measurement) }
  is_fine_enough_for_totals(measurement, policy, @place)
    and (suits_a_total(measurement, policy, @place)
      or loses_a_side(measurement.all_parts(), policy, @place + 1))
    and parts_obey_limit(measurement, policy, @place)
}

spec fn Rounded.ends_as_given(self, measurement: Measurement) -> Bool {
  @place == measurement.value.exponent and @value.value() == measurement.value.coefficient.value()
}

spec fn smaller_nonzero(a: Int, b: Int) -> Int {
  if a == 0 or b == 0 { max(a, b) } else { min(a, b) }
}
