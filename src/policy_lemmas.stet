// The facts about policy_spec.stet that the other modules' proofs need. None of this runs.

part of policy_spec

pub proof fn finer_is_too_fine(policy: Policy, side: Number, fine: Int, coarse: Int) {
  about is_too_fine(policy, side, fine), is_too_fine(policy, side, coarse)

  require side.coefficient.value() >= 0, fine <= coarse
  decreases coarse - fine

  claim if is_too_fine(policy, side, coarse) { is_too_fine(policy, side, fine) }

  if fine < coarse { finer_is_too_fine(policy, side, fine, coarse - 1) }
}

pub proof fn finer_is_too_fine_for_total(policy: Policy, sum: Int, fine: Int, coarse: Int) {
  about is_too_fine_for_total(policy, sum, fine), is_too_fine_for_total(policy, sum, coarse)

  require root.finest_place <= fine <= coarse

  claim if is_too_fine_for_total(policy, sum, coarse) { is_too_fine_for_total(policy, sum, fine) }

  root.finer_place_is_passed(sum, threshold_in_halves(policy), fine, coarse)
}

pub proof fn too_fine_is_too_many(policy: Policy, kept: Int, sum: Int, place: Int) {
  require rounds_total(policy, kept, sum, place), sum >= 0
  claim kept >= 0
  claim if policy.digits is :significant(count) {
    is_too_fine_for_total(policy, sum, place) == (kept >= big.power(10, count))
  }

  threshold = threshold_in_halves(policy)
  root.passes_the_smaller(sum, threshold, 2 * kept - 2, place)
  root.passes_the_smaller(sum, threshold, 2 * kept - 1, place)
  root.passes_the_smaller(sum, 2 * kept, threshold, place)
}

// A total that ends no higher than its own place has all the digits that the limit leaves it, and
// at that place no more.
pub proof fn total_has_its_digits(policy: Policy, kept: Int, sum: Int, place: Place) {
  require rounds_total(policy, kept, sum, place), sum >= 0
  require not total_vanishes(policy, sum, place)
  require sum == 0
    or is_too_fine_for_total(policy, sum, place - 1)
    or is_past_limit(policy, place - 1)
  claim kept >= 0 and (kept > 0) == (sum > 0)
  claim if sum > 0 and policy.digits is :significant(count) {
    (kept >= big.power(10, count - 1) or is_past_limit(policy, place - 1))
      and (is_too_fine_for_total(policy, sum, place) or kept < big.power(10, count))
  }

  too_fine_is_too_many(policy, kept, sum, place)
  halves = if policy.rounds_uncertainty_up { 2 * kept } else { 2 * kept + 1 }
  root.compares_alike_at(sum, halves, place - 1, place)
  root.passes_the_smaller(sum, 10 * halves, threshold_in_halves(policy), place - 1)
}

pub proof fn vanishes_at_a_coarser_place(policy: Policy, side: Number, fine: Int, coarse: Int) {
  about vanishes(policy, side, fine), vanishes(policy, side, coarse)

  require fine <= coarse

  claim if vanishes(policy, side, fine) { vanishes(policy, side, coarse) }

  exact.power_grows(fine - side.exponent, coarse - side.exponent)
}

pub proof fn total_vanishes_at_a_coarser_place(policy: Policy, sum: Int, fine: Int, coarse: Int) {
  about total_vanishes(policy, sum, fine), total_vanishes(policy, sum, coarse)

  require root.finest_place <= fine <= coarse

  claim if total_vanishes(policy, sum, fine) { total_vanishes(policy, sum, coarse) }

  root.finer_place_is_passed(sum, 1, fine, coarse)
}

pub proof fn total_survives_at_its_own_place(policy: Policy, sum: Int, place: Int) {
  require root.finest_place < place
  claim if is_too_fine_for_total(policy, sum, place - 1) { not total_vanishes(policy, sum, place) }

  root.compares_alike_at(sum, 1, place - 1, place)
}

// A total is no smaller than any of its sides, so it can't vanish unless they do.
pub proof fn sides_vanish_with_their_total(policy: Policy, sides: [Number], place: Int) {
  require root.finest_place <= place, total_vanishes(policy, root.squares(sides), place)
  claim every side in sides {
    side.coefficient.value() <= 0 or vanishes(policy, side, place)
  }

  prove every side in sides {
    if side.coefficient.value() > 0 { vanishes(policy, side, place) }
  } by {
    root.side_is_no_larger(side, root.squares(sides), place)
  }
}
