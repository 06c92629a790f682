// Where a whole measurement has to end, for the other modules' claims. None of this runs.

import ./measurement { Measurement, Part }
import ./policy { Policy }
import ./policy_spec {
  is_past_limit, is_too_fine, is_too_fine_for_total, sides_vanish_with_their_total, total_vanishes,
  vanishes,
}
import ./root

// Whether `place` is the finest that the policy allows for either side that isn't zero.
pub spec fn is_finest_allowed_for_one_part(
  measurement: Measurement,
  policy: Policy,
  place: Int,
) -> Bool {
  sides = [measurement.plus, measurement.minus].filter(side => side.coefficient.value() > 0)
  (is_past_limit(policy, place - 1) or every side in sides { is_too_fine(policy, side, place - 1) })
    and (any side in sides { not is_too_fine(policy, side, place) })
    and parts_obey_limit(measurement, policy, place)
}

// Whether `place` is where the total ends, or is finer only because a part would vanish a place
// higher.
pub spec fn follows_total_unless_a_part_vanishes(
  measurement: Measurement,
  policy: Policy,
  place: Int,
) -> Bool {
  no_total_could_keep_more_digits(measurement, policy, place)
    and (some_total_fits_its_digits(measurement, policy, place)
      or loses_a_side(measurement.all_parts(), policy, place + 1))
    and parts_obey_limit(measurement, policy, place)
}

// Whether neither side of the total could keep another digit.
pub spec fn no_total_could_keep_more_digits(
  measurement: Measurement,
  policy: Policy,
  place: Int,
) -> Bool {
  (upper, lower) = (measurement.upper_squares(), measurement.lower_squares())
  if is_past_limit(policy, place - 1) { return true }
  (upper == 0 or is_too_fine_for_total(policy, upper, place - 1))
    and (lower == 0 or is_too_fine_for_total(policy, lower, place - 1))
}

// Whether a side of the total that isn't zero has no more digits than the policy keeps.
pub spec fn some_total_fits_its_digits(
  measurement: Measurement,
  policy: Policy,
  place: Int,
) -> Bool {
  (upper, lower) = (measurement.upper_squares(), measurement.lower_squares())
  (upper > 0 and not is_too_fine_for_total(policy, upper, place))
    or (lower > 0 and not is_too_fine_for_total(policy, lower, place))
}

// Whether `place` is within the limit, or else a side of a part would vanish a place higher.
spec fn parts_obey_limit(measurement: Measurement, policy: Policy, place: Int) -> Bool {
  not is_past_limit(policy, place) or loses_a_side(measurement.all_parts(), policy, place + 1)
}

// The same, for a side of the total.
pub spec fn totals_obey_limit(measurement: Measurement, policy: Policy, place: Int) -> Bool {
  not is_past_limit(policy, place)
    or total_vanishes(policy, measurement.upper_squares(), place + 1)
    or total_vanishes(policy, measurement.lower_squares(), place + 1)
}

pub spec fn loses_a_side(parts: [Part], policy: Policy, place: Int) -> Bool {
  any part in parts {
    vanishes(policy, part.plus, place) or vanishes(policy, part.minus, place)
  }
}

pub proof fn a_lost_total_loses_a_side(measurement: Measurement, policy: Policy, place: Int) {
  require root.finest_place <= place
  claim if total_vanishes(policy, measurement.upper_squares(), place)
      or total_vanishes(policy, measurement.lower_squares(), place) {
    loses_a_side(measurement.all_parts(), policy, place)
  }

  if total_vanishes(policy, measurement.upper_squares(), place) {
    sides_vanish_with_their_total(policy, measurement.all_parts().map(part => part.plus), place)
  }

  if total_vanishes(policy, measurement.lower_squares(), place) {
    sides_vanish_with_their_total(policy, measurement.all_parts().map(part => part.minus), place)
  }
}
