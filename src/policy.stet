// How many digits an uncertainty keeps, and so at which decimal place it ends.

import big
import ./exact
import ./number { Number, Place }
import ./root { compare }
import ./total { Total }

pub type DigitCount = u8 where it >= 1

// How many significant digits an uncertainty keeps.
// - `significant(n)`: always n.
// - `pdg`: the Particle Data Group's rule, which goes by the first three digits. It keeps two for
//   100 to 354 and one for 355 to 949, and rounds 950 to 999 up to 1000, of which it keeps two.
pub type Digits = significant(DigitCount) | pdg

// Which way a number goes when it's exactly halfway.
pub table Ties   | mode: Round {
  away_from_zero | :half_up
  to_even        | :half_even
}

pub data Policy {
  digits: Digits = :significant(2),
  ties: Ties = :away_from_zero,
  // Never understates an uncertainty, so 0.121 becomes 0.13. The value still goes to the nearest.
  rounds_uncertainty_up: Bool = false,
  // The most decimals to keep, counted before any exponent or prefix. It doesn't apply to an exact
  // value, and gives way if an uncertainty would round to zero.
  max_decimals: u8? = none,
}

// Returns the place of the last decimal that's allowed, if `place` is finer than that.
fn Policy.limit_above(self, place: Place) -> Place? {
  limit = -Int(try @max_decimals)
  if place < limit { limit } else { none }
}

// Whether a number that ended at `place` would have more decimals than the policy allows.
pub spec fn is_past_limit(policy: Policy, place: Int) -> Bool {
  policy.max_decimals is some(most) and -place > most
}

internal fn Policy.uncertainty_mode(self) -> Round {
  if @rounds_uncertainty_up { :up } else { @ties.mode }
}

// Whether `count` units of `place` are the nearest to `number`. This and `rounds_side` say what a
// policy promises without naming a `Round`, so that they'd notice the wrong one.
pub spec fn is_nearest(count: Int, number: Number, place: Int, ties: Ties) -> Bool {
  excess = exact.excess(count, number, place)
  unit = exact.unit_size(number, place)
  2 * excess.abs() < unit
    or 2 * excess.abs() == unit and match ties {
      :away_from_zero => (excess > 0) == (number.coefficient.value() > 0)
      :to_even => count % 2 == 0
    }
}

// Whether `count` units of `place` are what the policy makes of one side of an uncertainty.
pub spec fn rounds_side(policy: Policy, count: Int, side: Number, place: Int) -> Bool {
  if policy.rounds_uncertainty_up {
    0 <= exact.excess(count, side, place) < exact.unit_size(side, place)
  } else {
    is_nearest(count, side, place, policy.ties)
  }
}

// Whether a side that ended at `place` would have more digits than the policy keeps.
pub spec fn is_too_fine(policy: Policy, side: Number, place: Int) -> Bool {
  unit = exact.unit_size(side, place)
  match policy.digits {
    // It would round to 10^count units, or more.
    :significant(count) => {
      gap = exact.excess(big.power(10, count), side, place)
      if policy.rounds_uncertainty_up { gap < unit } else { 2 * gap <= unit }
    }
    // It's 35.5 units, or more.
    :pdg => 2 * exact.excess(36, side, place) <= unit
  }
}

pub proof fn finer_is_too_fine(policy: Policy, side: Number, fine: Int, coarse: Int) {
  about is_too_fine(policy, side, fine), is_too_fine(policy, side, coarse)

  require side.coefficient.value() >= 0, fine <= coarse
  decreases coarse - fine

  claim if is_too_fine(policy, side, coarse) { is_too_fine(policy, side, fine) }

  if fine < coarse { finer_is_too_fine(policy, side, fine, coarse - 1) }
}

// Whether `kept` units of `place` have the count of digits that was asked for. They may have fewer
// only if the limit allows no more decimals.
pub spec fn keeps_digits(policy: Policy, kept: Int, place: Int) -> Bool {
  :significant(count) = policy.digits else return true
  exact.has_digits(kept, count)
    or (is_past_limit(policy, place - 1) and kept < big.power(10, count))
}

// Returns the place at which an uncertainty ends, or none for zero, which has no significant
// digits.
internal fn Policy.place_for(self, uncertainty: Number) -> Place? {
  require not uncertainty.coefficient.negative
  claim (result is none) == (uncertainty.coefficient.value() == 0)
  claim if result is some(place) {
    kept = exact.units(uncertainty, place, @uncertainty_mode())
    kept >= 1 and keeps_digits(self, kept, place)
  }

  claim if result is some(place) { not vanishes(self, uncertainty, place) }

  // It's the finest place that the policy allows, so 0.0994 doesn't become 0.10.
  claim if result is some(place) {
    not is_too_fine(self, uncertainty, place)
      and (is_too_fine(self, uncertainty, place - 1) or is_past_limit(self, place - 1))
  }

  claim if result is some(place) and is_past_limit(self, place) {
    vanishes(self, uncertainty, place + 1)
  }

  if uncertainty.coefficient.is_zero() { return none }
  place = match @digits {
    :significant(count) => place_of_digit(uncertainty, count, @uncertainty_mode())
    :pdg => pdg_place(uncertainty)
  }

  limit = @limit_above(place) else return place
  @place_that_keeps(uncertainty, limit)
}

// Returns the place at which rounding leaves exactly `count` digits.
fn place_of_digit(uncertainty: Number, count: DigitCount, mode: Round) -> Place {
  proved require uncertainty.coefficient.value() > 0, mode is :half_up | :half_even | :up
  claim exact.has_digits(exact.units(uncertainty, result, mode), count)
  claim exact.units(uncertainty, result - 1, mode) >= big.power(10, count)

  proof exact.a_carry_moves_one_place(uncertainty, count, mode)
  proof exact.keeps_its_digits(uncertainty, count + 1, mode)
  place = uncertainty.leading_place() - count + 1

  // At two digits 0.0996 would come out as 0.100, which has three. So the last place moves up too.
  carries = number.digit_count(uncertainty.count_at(place, mode)) > count
  if carries { place + 1 } else { place }
}

// A carry leaves this place alone, since the rule wants 0.096 to become 0.10.
fn pdg_place(uncertainty: Number) -> Place {
  proved require uncertainty.coefficient.value() > 0
  claim every mode: Round { exact.units(uncertainty, result, mode) >= 1 }
  claim 355 <= exact.units(uncertainty, result - 2, :down) < 3550

  leading = uncertainty.leading_place()
  first_three = uncertainty.count_at(leading - 2, :down)
  if first_three.compare(big.Integer.from_int(355)) < 0 { leading - 1 } else { leading }
}

// The same as `place_for`, for a total. Its first digit isn't known in advance, so this starts at
// the finest place that it could need, and moves up.
internal fn Policy.place_for_total(self, total: Total) -> Place? {
  claim (result is none) == (total.sum() == 0)
  claim if result is some(place) {
    not is_too_fine_for_total(self, total.sum(), place)
      and (is_too_fine_for_total(self, total.sum(), place - 1) or is_past_limit(self, place - 1))
  }

  claim if result is some(place) { not total_vanishes(self, total.sum(), place) }
  claim if result is some(place) and is_past_limit(self, place) {
    total_vanishes(self, total.sum(), place + 1)
  }

  leading = try total.leading_place_of_sides()
  most_digits = if @digits is :significant(count) { count } else { 2 }
  var place: Place = leading - most_digits + 1
  proof root.compares_alike_at(total.sum(), 2, place - 1, leading)
  proof root.passes_the_smaller(
    total.sum(),
    limit_in_halves(self),
    2 * big.power(10, most_digits),
    place - 1,
  )
  while @has_too_many_digits(total, place) {
    // It never skips a place, so it stops at the finest that's allowed.
    invariant is_too_fine_for_total(self, total.sum(), place - 1)

    place = Place.of(place + 1) else panic("no number has 2^56 digits")
  }

  proof total_survives_at_its_own_place(self, total.sum(), place)
  limit = @limit_above(place) else return place
  if not @count_of_total(total, limit).is_zero() { return limit }

  // The total may be billions of places under the limit, so this moves up from its largest side.
  proof root.passes_the_smaller(total.sum(), 1, 2, leading)
  prove not total_vanishes(self, total.sum(), leading)
  prove total_vanishes(self, total.sum(), limit)
  place = leading
  while not @count_of_total(total, place + 1).is_zero() {
    invariant place < limit and not total_vanishes(self, total.sum(), place)

    place += 1
  }

  proof total_survives_at_its_own_place(self, total.sum(), place + 1)
  place
}

fn Policy.has_too_many_digits(self, total: Total, place: Place) -> Bool {
  claim result == is_too_fine_for_total(self, total.sum(), place)

  match @digits {
    :significant(count) => {
      kept = @count_of_total(total, place)
      proof too_fine_is_too_many(self, kept.value(), total.sum(), place)
      proof exact.power_grows(count, exact.digit_count(kept.value().abs()) - 1)
      proof exact.power_grows(exact.digit_count(kept.value().abs()), count)
      number.digit_count(kept) > count
    }
    // This is 35.5 units.
    :pdg => total.quarters_at(place).compare(big.Integer.from_int(142)) >= 0
  }
}

// Rounds one side of an uncertainty at `place`, and returns how many units of that place it comes
// to.
internal fn Policy.count_of(self, side: Number, place: Place) -> big.Integer {
  proved require not side.coefficient.negative
  claim result.value() == exact.units(side, place, @uncertainty_mode())
  claim rounds_side(self, result.value(), side, place)
  claim (result.value() > 0) == (side.coefficient.value() > 0 and not vanishes(self, side, place))

  side.count_at(place, @uncertainty_mode())
}

// The same, for a total.
internal fn Policy.count_of_total(self, total: Total, place: Place) -> big.Integer {
  claim rounds_total(self, result.value(), total.sum(), place)

  total.count_at(place, @uncertainty_mode())
}

// Whether `count` units of `place` are what the policy makes of the exact root of `sum`.
pub spec fn rounds_total(policy: Policy, count: Int, sum: Int, place: Int) -> Bool {
  if policy.rounds_uncertainty_up {
    return compare(sum, 2 * (count - 1), place) > 0 and compare(sum, 2 * count, place) <= 0
  }

  // These compare the root with the ties on either side of `count`.
  lower = compare(sum, 2 * count - 1, place)
  upper = compare(sum, 2 * count + 1, place)
  match policy.ties {
    :away_from_zero => lower >= 0 and upper < 0
    :to_even => if count % 2 == 0 { lower >= 0 and upper <= 0 } else { lower > 0 and upper < 0 }
  }
}

// The same as `is_too_fine`, for the root of `sum`.
pub spec fn is_too_fine_for_total(policy: Policy, sum: Int, place: Int) -> Bool {
  order = compare(sum, limit_in_halves(policy), place)
  if policy.rounds_uncertainty_up and policy.digits is :significant(_) {
    order > 0
  } else {
    order >= 0
  }
}

// Where an uncertainty begins to have too many digits, in half units.
spec fn limit_in_halves(policy: Policy) -> Int {
  match policy.digits {
    :significant(count) => 2 * big.power(10, count)
      - if policy.rounds_uncertainty_up { 2 } else { 1 }
    :pdg => 71
  }
}

proof fn too_fine_is_too_many(policy: Policy, kept: Int, sum: Int, place: Int) {
  require rounds_total(policy, kept, sum, place), sum >= 0
  claim kept >= 0
  claim if policy.digits is :significant(count) {
    is_too_fine_for_total(policy, sum, place) == (kept >= big.power(10, count))
  }

  limit = limit_in_halves(policy)
  root.passes_the_smaller(sum, limit, 2 * kept - 2, place)
  root.passes_the_smaller(sum, limit, 2 * kept - 1, place)
  root.passes_the_smaller(sum, 2 * kept, limit, place)
}

// Returns `place`, or if a side that isn't zero would round to zero there, the first finer place
// where it doesn't.
internal fn Policy.place_that_keeps(self, side: Number, place: Place) -> Place {
  proved require not side.coefficient.negative
  claim result <= place and not vanishes(self, side, result)
  claim result == place or vanishes(self, side, result + 1)

  if side.coefficient.is_zero() or not @count_of(side, place).is_zero() { return place }

  // 0.06 still comes to a tenth, but 0.04 needs its own first digit.
  leading = side.leading_place()
  prove not vanishes(self, side, leading) and vanishes(self, side, place)
  if @count_of(side, leading + 1).is_zero() { leading } else { leading + 1 }
}

// Whether a side that isn't zero would round to zero at `place`.
pub spec fn vanishes(policy: Policy, side: Number, place: Int) -> Bool {
  side.coefficient.value() > 0 and rounds_side(policy, 0, side, place)
}

pub proof fn vanishes_at_a_coarser_place(policy: Policy, side: Number, fine: Int, coarse: Int) {
  about vanishes(policy, side, fine), vanishes(policy, side, coarse)

  require fine <= coarse

  claim if vanishes(policy, side, fine) { vanishes(policy, side, coarse) }

  exact.power_grows(fine - side.exponent, coarse - side.exponent)
}

// The same as `vanishes`, for the root of `sum`.
pub spec fn total_vanishes(policy: Policy, sum: Int, place: Int) -> Bool {
  sum > 0 and rounds_total(policy, 0, sum, place)
}

pub proof fn total_vanishes_at_a_coarser_place(policy: Policy, sum: Int, fine: Int, coarse: Int) {
  about total_vanishes(policy, sum, fine), total_vanishes(policy, sum, coarse)

  require root.finest_place <= fine <= coarse

  claim if total_vanishes(policy, sum, fine) { total_vanishes(policy, sum, coarse) }

  root.finer_place_is_passed(sum, 1, fine, coarse)
}

pub proof fn total_survives_at_its_own_place(policy: Policy, sum: Int, place: Int) {
  require root.finest_place < place
  claim if is_too_fine_for_total(policy, sum, place - 1) { not total_vanishes(policy, sum, place) }

  root.compares_alike_at(sum, 1, place - 1, place)
}

// A total is no smaller than any of its sides, so it can't vanish unless they do.
pub proof fn sides_vanish_with_their_total(policy: Policy, sides: [Number], place: Int) {
  require root.finest_place <= place, total_vanishes(policy, root.squares(sides), place)
  claim every side in sides {
    side.coefficient.value() <= 0 or vanishes(policy, side, place)
  }

  prove every side in sides {
    if side.coefficient.value() > 0 { vanishes(policy, side, place) }
  } by {
    root.side_is_no_larger(side, root.squares(sides), place)
  }
}

pub proof fn finer_is_too_fine_for_total(policy: Policy, sum: Int, fine: Int, coarse: Int) {
  about is_too_fine_for_total(policy, sum, fine), is_too_fine_for_total(policy, sum, coarse)

  require root.finest_place <= fine <= coarse

  claim if is_too_fine_for_total(policy, sum, coarse) { is_too_fine_for_total(policy, sum, fine) }

  root.finer_place_is_passed(sum, limit_in_halves(policy), fine, coarse)
}

// A total that ends no higher than its own place has all the digits that the limit leaves it, and
// at that place no more.
pub proof fn total_has_its_digits(policy: Policy, kept: Int, sum: Int, place: Place) {
  require rounds_total(policy, kept, sum, place), sum >= 0
  require not total_vanishes(policy, sum, place)
  require sum == 0
    or is_too_fine_for_total(policy, sum, place - 1)
    or is_past_limit(policy, place - 1)
  claim kept >= 0 and (kept > 0) == (sum > 0)
  claim if sum > 0 and policy.digits is :significant(count) {
    (kept >= big.power(10, count - 1) or is_past_limit(policy, place - 1))
      and (is_too_fine_for_total(policy, sum, place) or kept < big.power(10, count))
  }

  too_fine_is_too_many(policy, kept, sum, place)
  halves = if policy.rounds_uncertainty_up { 2 * kept } else { 2 * kept + 1 }
  root.compares_alike_at(sum, halves, place - 1, place)
  root.passes_the_smaller(sum, 10 * halves, limit_in_halves(policy), place - 1)
}
