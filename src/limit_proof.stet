// Proves that a limit on decimals only ever drops decimals. None of this runs.

part of rounded

import ./policy_spec {
  finer_is_too_fine, finer_is_too_fine_for_total, is_past_limit, vanishes,
  vanishes_at_a_coarser_place,
}

// A limit never adds a decimal, and doesn't move a measurement that was already within it. This
// holds of any two answers that keep the promises of `round`, or of `round_total`.
pub proof fn a_limit_only_drops_decimals(
  measurement: Measurement,
  policy: Policy,
  most: u8,
  usual: Rounded,
  limited: Rounded,
) {
  require policy.max_decimals is none

  spec with_limit = Policy { ..policy, max_decimals: most }
  spec are_parts =
    usual.is_rounding_of(measurement, policy) and limited.is_rounding_of(measurement, with_limit)
  spec are_totals =
    usual.is_total_of(measurement, policy) and limited.is_total_of(measurement, with_limit)
  claim if are_parts or are_totals {
    limited.place >= usual.place and (-usual.place > most or limited.place == usual.place)
  }

  // Neither answer can end higher than the other, unless its own limit makes it.
  if are_parts {
    only_a_limit_ends_higher(measurement, policy, with_limit, usual, limited)
    only_a_limit_ends_higher(measurement, with_limit, policy, limited, usual)
  } else {
    only_a_limit_ends_totals_higher(measurement, policy, with_limit, usual.place, limited.place)
    only_a_limit_ends_totals_higher(measurement, with_limit, policy, limited.place, usual.place)
  }
}

spec fn differ_only_in_limit(a: Policy, b: Policy) -> Bool {
  a.digits == b.digits and a.ties == b.ties and a.rounds_uncertainty_up == b.rounds_uncertainty_up
}

// Only its limit keeps policy `a` from ending as fine as `b` does.
proof fn only_a_limit_ends_higher(
  measurement: Measurement,
  a: Policy,
  b: Policy,
  by_a: Rounded,
  by_b: Rounded,
) {
  require differ_only_in_limit(a, b)
  require by_a.is_rounding_of(measurement, a), by_b.is_rounding_of(measurement, b)
  claim by_a.place <= by_b.place or is_past_limit(a, by_a.place - 1)

  if by_b.place < by_a.place {
    // These cover several parts, which go by their total, and then a single one.
    only_a_limit_ends_totals_higher(measurement, a, b, by_a.place, by_b.place)
    finer_is_too_fine(a, measurement.plus, by_b.place, by_a.place - 1)
    finer_is_too_fine(a, measurement.minus, by_b.place, by_a.place - 1)
    prove every at, part in measurement.all_parts() {
      not vanishes(b, part.plus, by_b.place + 1) and not vanishes(b, part.minus, by_b.place + 1)
    } by {
      prove by_a.all_parts()[at].is_rounding_of(part, a, by_a.place)
      vanishes_at_a_coarser_place(a, part.plus, by_b.place + 1, by_a.place)
      vanishes_at_a_coarser_place(a, part.minus, by_b.place + 1, by_a.place)
    }
  }
}

proof fn only_a_limit_ends_totals_higher(
  measurement: Measurement,
  a: Policy,
  b: Policy,
  coarse: Place,
  fine: Place,
) {
  require differ_only_in_limit(a, b)
  claim if fine < coarse
      and no_total_could_keep_more_digits(measurement, a, coarse)
      and some_total_fits_its_digits(measurement, b, fine) {
    is_past_limit(a, coarse - 1)
  }

  if fine < coarse {
    finer_is_too_fine_for_total(a, measurement.upper_squares(), fine, coarse - 1)
    finer_is_too_fine_for_total(a, measurement.lower_squares(), fine, coarse - 1)
  }
}
