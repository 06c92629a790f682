// What a policy promises of one side of an uncertainty, and of a total, for the other modules'
// claims. None of this runs.

part policy_lemmas

import big
import ./exact
import ./number { Number, Place }
import ./policy { Policy, Ties }
import ./root { compare }

// The Particle Data Group drops a digit from an uncertainty of 35.5 units or more, which is this
// many tenths. The code has its own constant, so that a slip in either one fails a proof.
pub const pdg_tenths = 355

// Whether a number that ended at `place` would have more decimals than the policy allows.
pub spec fn is_past_limit(policy: Policy, place: Int) -> Bool {
  policy.max_decimals is some(most) and -place > most
}

// Whether `count` units of `place` are the nearest to `number`. This and `rounds_side` say what a
// policy promises without naming a `Round`, so that they'd notice the wrong one.
pub spec fn is_nearest(count: Int, number: Number, place: Int, ties: Ties) -> Bool {
  excess = exact.excess(count, number, place)
  unit = exact.unit_size(number, place)
  2 * excess.abs() < unit
    or 2 * excess.abs() == unit and match ties {
      :away_from_zero => (excess > 0) == (number.coefficient.value() > 0)
      :to_even => count % 2 == 0
    }
}

// Whether `count` units of `place` are what the policy makes of one side of an uncertainty.
pub spec fn rounds_side(policy: Policy, count: Int, side: Number, place: Int) -> Bool {
  if policy.rounds_uncertainty_up {
    0 <= exact.excess(count, side, place) < exact.unit_size(side, place)
  } else {
    is_nearest(count, side, place, policy.ties)
  }
}

// Whether a side that ended at `place` would have more digits than the policy keeps.
pub spec fn is_too_fine(policy: Policy, side: Number, place: Int) -> Bool {
  unit = exact.unit_size(side, place)
  match policy.digits {
    // It would round to 10^count units, or more.
    :significant(count) => {
      gap = exact.excess(big.power(10, count), side, place)
      if policy.rounds_uncertainty_up { gap < unit } else { 2 * gap <= unit }
    }
    :pdg => {
      size = -exact.excess(0, side, place)
      10 * size >= pdg_tenths * unit
    }
  }
}

// Whether `kept` units of `place` have the count of digits that was asked for. They may have fewer
// only if the limit allows no more decimals.
pub spec fn keeps_digits(policy: Policy, kept: Int, place: Int) -> Bool {
  :significant(count) = policy.digits else return true
  exact.has_digits(kept, count)
    or (is_past_limit(policy, place - 1) and kept < big.power(10, count))
}

// Whether a side that isn't zero would round to zero at `place`.
pub spec fn vanishes(policy: Policy, side: Number, place: Int) -> Bool {
  side.coefficient.value() > 0 and rounds_side(policy, 0, side, place)
}

// Whether `count` units of `place` are what the policy makes of the exact root of `sum`.
pub spec fn rounds_total(policy: Policy, count: Int, sum: Int, place: Int) -> Bool {
  if policy.rounds_uncertainty_up {
    return compare(sum, 2 * (count - 1), place) > 0 and compare(sum, 2 * count, place) <= 0
  }

  // These compare the root with the ties on either side of `count`.
  lower = compare(sum, 2 * count - 1, place)
  upper = compare(sum, 2 * count + 1, place)
  match policy.ties {
    :away_from_zero => lower >= 0 and upper < 0
    :to_even => if count % 2 == 0 { lower >= 0 and upper <= 0 } else { lower > 0 and upper < 0 }
  }
}

// The same as `is_too_fine`, for the root of `sum`.
pub spec fn is_too_fine_for_total(policy: Policy, sum: Int, place: Int) -> Bool {
  order = compare(sum, threshold_in_halves(policy), place)
  if policy.rounds_uncertainty_up and policy.digits is :significant(_) {
    order > 0
  } else {
    order >= 0
  }
}

// The same as `vanishes`, for the root of `sum`.
pub spec fn total_vanishes(policy: Policy, sum: Int, place: Int) -> Bool {
  sum > 0 and rounds_total(policy, 0, sum, place)
}

// Where an uncertainty begins to have too many digits, in half units.
pub spec fn threshold_in_halves(policy: Policy) -> Int {
  match policy.digits {
    // It rounds to 10^count from half a unit below that, or from a whole one if it's rounded up.
    :significant(count) => 2 * big.power(10, count)
      - if policy.rounds_uncertainty_up { 2 } else { 1 }
    // Five tenths make a half.
    :pdg => pdg_tenths / 5
  }
}
