// All that rounding promises, for claims. None of this runs.

part of rounded

import ./last_place_spec {
  follows_total_unless_a_part_vanishes, is_finest_allowed_for_one_part,
  no_total_could_keep_more_digits, some_total_fits_its_digits, totals_obey_limit,
}
import ./measurement { Part }
import ./policy_spec { is_nearest, keeps_digits, rounds_side, rounds_total }

// All that rounding promises, when the parts are written.
internal spec fn Rounded.is_rounding_of(self, measurement: Measurement, policy: Policy) -> Bool {
  parts = @all_parts()
  given = measurement.all_parts()
  is_nearest(@value.value(), measurement.value, @place, policy.ties)
    and parts.size == given.size
    and (every at, part in parts { part.is_rounding_of(given[at], policy, @place) })
    and (given.size > 1 or @smaller_side_keeps_digits(policy))
    and if measurement.is_exact() {
      @ends_as_given(measurement)
    } else if given.size == 1 {
      is_finest_allowed_for_one_part(measurement, policy, @place)
    } else {
      follows_total_unless_a_part_vanishes(measurement, policy, @place)
    }
}

// Both sides are the caller's numbers, rounded once at `place`, under the caller's label. No
// uncertainty is lost or invented.
spec fn RoundedPart.is_rounding_of(self, given: Part, policy: Policy, place: Int) -> Bool {
  @label == given.label
    and rounds_side(policy, @plus.value(), given.plus, place)
    and rounds_side(policy, @minus.value(), given.minus, place)
    and (@plus.value() > 0) == (given.plus.coefficient.value() > 0)
    and (@minus.value() > 0) == (given.minus.coefficient.value() > 0)
}

// All that rounding promises, when only the total is written.
internal spec fn Rounded.is_total_of(self, measurement: Measurement, policy: Policy) -> Bool {
  given = measurement.all_parts()
  @all_parts().size == 1
    and @all_parts()[0].label == ""
    and is_nearest(@value.value(), measurement.value, @place, policy.ties)
    and rounds_total(policy, @plus.value(), measurement.upper_squares(), @place)
    and rounds_total(policy, @minus.value(), measurement.lower_squares(), @place)
    and (@plus.value() > 0) == (any part in given { part.plus.coefficient.value() > 0 })
    and (@minus.value() > 0) == (any part in given { part.minus.coefficient.value() > 0 })
    and @smaller_side_keeps_digits(policy)
    and if measurement.is_exact() {
      @ends_as_given(measurement)
    } else {
      no_total_could_keep_more_digits(measurement, policy, @place)
        and some_total_fits_its_digits(measurement, policy, @place)
        and totals_obey_limit(measurement, policy, @place)
    }
}

// The smaller side that isn't zero has exactly the digits that were asked for, or fewer at the
// limit.
spec fn Rounded.smaller_side_keeps_digits(self, policy: Policy) -> Bool {
  smaller = smaller_nonzero(@plus.value(), @minus.value())
  smaller == 0 or keeps_digits(policy, smaller, @place)
}

// An exact value ends where it was given, with the same digits.
spec fn Rounded.ends_as_given(self, measurement: Measurement) -> Bool {
  @place == measurement.value.exponent and @value.value() == measurement.value.coefficient.value()
}

spec fn smaller_nonzero(a: Int, b: Int) -> Int {
  if a == 0 or b == 0 { max(a, b) } else { min(a, b) }
}
