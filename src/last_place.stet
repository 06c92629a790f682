// Chooses the decimal place at which a measurement ends.
//
// 1. A side ends where it has the digits that the policy asks for. Several parts go by their total.
// 2. If that's past the limit on decimals, it ends at the limit instead.
// 3. Of the upper and the lower side, the one that needs the finer place decides.
// 4. Nothing that's written may round to zero, so the place is finer if that would happen.

import big
import ./exact
import ./last_place_spec {
  a_lost_total_loses_a_side, follows_total_unless_a_part_vanishes, loses_a_side,
}
import ./measurement { Measurement }
import ./number { Number, Place }
import ./policy { DigitCount, Policy }
import ./policy_spec {
  is_past_limit, is_too_fine, is_too_fine_for_total, keeps_digits, pdg_tenths, threshold_in_halves,
  too_fine_is_too_many, total_survives_at_its_own_place, total_vanishes, vanishes,
}
import ./root
import ./total { Total }

// The Particle Data Group keeps two digits if the first three are below this, and otherwise one.
const pdg_threshold = 355

// Returns where a measurement ends when each of its parts is written.
pub fn of_parts(policy: Policy, measurement: Measurement) -> Place {
  if measurement.part_count() > 1 { return of_several_parts(policy, measurement) }

  // One part is its own total, and needs no square root.
  finer_of(of_side(policy, measurement.plus), of_side(policy, measurement.minus), measurement)
}

// Returns where it ends when only the totals of its `upper` and `lower` sides are written.
pub fn of_totals(policy: Policy, upper: Total, lower: Total, measurement: Measurement) -> Place {
  finer_of(of_total(policy, upper), of_total(policy, lower), measurement)
}

// Returns the total's place, or the first finer one at which no part vanishes.
fn of_several_parts(policy: Policy, measurement: Measurement) -> Place {
  claim if measurement.is_exact() {
    result == measurement.value.exponent
  } else {
    follows_total_unless_a_part_vanishes(measurement, policy, result)
  }

  claim not loses_a_side(measurement.all_parts(), policy, result)

  (upper, lower) = measurement.totals()
  total_place = of_totals(policy, upper, lower, measurement)
  parts = measurement.parts()
  proof a_lost_total_loses_a_side(measurement, policy, total_place + 1)
  var place = total_place
  for at, part in parts {
    invariant place <= total_place and not loses_a_side(parts[..at], policy, place)

    // It only ever moves as far as some side needs.
    invariant place == total_place or loses_a_side(parts, policy, place + 1)

    place = place_that_keeps(policy, part.plus, place)
    place = place_that_keeps(policy, part.minus, place)
  }

  place
}

// The side that needs the finer place decides, so that neither is rounded away. An exact value
// keeps the digits that it was given with.
fn finer_of(upper: Place?, lower: Place?, measurement: Measurement) -> Place {
  match (upper, lower) {
    (some(plus), some(minus)) => min(plus, minus)
    (some(place), none) | (none, some(place)) => place
    (none, none) => measurement.value.exponent
  }
}

// Returns the place at which an uncertainty ends, or none for zero, which has no significant
// digits.
fn of_side(policy: Policy, uncertainty: Number) -> Place? {
  require not uncertainty.coefficient.negative
  claim (result is none) == (uncertainty.coefficient.value() == 0)
  claim if result is some(place) {
    kept = exact.units(uncertainty, place, policy.uncertainty_mode())
    kept >= 1 and keeps_digits(policy, kept, place)
  }

  claim if result is some(place) { not vanishes(policy, uncertainty, place) }

  // It's the finest place that the policy allows, so 0.0994 doesn't become 0.10.
  claim if result is some(place) {
    not is_too_fine(policy, uncertainty, place)
      and (is_too_fine(policy, uncertainty, place - 1) or is_past_limit(policy, place - 1))
  }

  claim if result is some(place) and is_past_limit(policy, place) {
    vanishes(policy, uncertainty, place + 1)
  }

  if uncertainty.coefficient.is_zero() { return none }
  place = match policy.digits {
    :significant(count) => place_of_digit(uncertainty, count, policy.uncertainty_mode())
    :pdg => pdg_place(uncertainty)
  }

  limit = limit_above(policy, place) else return place
  place_that_keeps(policy, uncertainty, limit)
}

// Returns the place at which rounding leaves exactly `count` digits.
fn place_of_digit(uncertainty: Number, count: DigitCount, mode: Round) -> Place {
  proved require uncertainty.coefficient.value() > 0, mode is :half_up | :half_even | :up
  claim exact.has_digits(exact.units(uncertainty, result, mode), count)
  claim exact.units(uncertainty, result - 1, mode) >= big.power(10, count)

  proof exact.a_carry_moves_one_place(uncertainty, count, mode)
  proof exact.keeps_its_digits(uncertainty, count + 1, mode)
  place = uncertainty.leading_place() - count + 1

  // At two digits 0.0996 would come out as 0.100, which has three. So the last place moves up too.
  carries = number.digit_count(uncertainty.count_at(place, mode)) > count
  if carries { place + 1 } else { place }
}

// A carry leaves this place alone, since the rule wants 0.096 to become 0.10.
fn pdg_place(uncertainty: Number) -> Place {
  proved require uncertainty.coefficient.value() > 0
  claim every mode: Round { exact.units(uncertainty, result, mode) >= 1 }
  claim pdg_tenths <= exact.units(uncertainty, result - 2, :down) < 10 * pdg_tenths

  leading = uncertainty.leading_place()
  first_three = uncertainty.count_at(leading - 2, :down)
  keeps_two = first_three.compare(big.Integer.from_int(pdg_threshold)) < 0
  if keeps_two { leading - 1 } else { leading }
}

// Returns `place`, or if a side that isn't zero would round to zero there, the first finer place
// where it doesn't.
fn place_that_keeps(policy: Policy, side: Number, place: Place) -> Place {
  proved require not side.coefficient.negative
  claim result <= place and not vanishes(policy, side, result)
  claim result == place or vanishes(policy, side, result + 1)

  if side.coefficient.is_zero() or not policy.count_of(side, place).is_zero() { return place }

  // 0.06 still comes to a tenth, but 0.04 needs its own first digit.
  leading = side.leading_place()
  prove not vanishes(policy, side, leading) and vanishes(policy, side, place)
  if policy.count_of(side, leading + 1).is_zero() { leading } else { leading + 1 }
}

// The same as `of_side`, for a total.
fn of_total(policy: Policy, total: Total) -> Place? {
  claim (result is none) == (total.sum() == 0)
  claim if result is some(place) {
    not is_too_fine_for_total(policy, total.sum(), place)
      and (is_too_fine_for_total(policy, total.sum(), place - 1)
        or is_past_limit(policy, place - 1))
  }

  claim if result is some(place) { not total_vanishes(policy, total.sum(), place) }
  claim if result is some(place) and is_past_limit(policy, place) {
    total_vanishes(policy, total.sum(), place + 1)
  }

  leading = try total.leading_place_of_sides()
  place = place_of_total_digits(policy, total, leading)
  proof total_survives_at_its_own_place(policy, total.sum(), place)
  limit = limit_above(policy, place) else return place
  place_that_keeps_total(policy, total, leading, limit)
}

// Returns the finest place at which a total doesn't have too many digits. Its own first digit isn't
// known in advance, so this starts as if that were its largest side's, at `leading`, and moves up.
fn place_of_total_digits(policy: Policy, total: Total, leading: Int) -> Place {
  proved require -(1 << 57) <= leading <= 1 << 57, root.compare(total.sum(), 2, leading) >= 0
  claim not is_too_fine_for_total(policy, total.sum(), result)
  claim is_too_fine_for_total(policy, total.sum(), result - 1)

  most_digits = if policy.digits is :significant(count) { count } else { 2 }
  var place: Place = leading - most_digits + 1
  proof root.compares_alike_at(total.sum(), 2, place - 1, leading)
  proof root.passes_the_smaller(
    total.sum(),
    threshold_in_halves(policy),
    2 * big.power(10, most_digits),
    place - 1,
  )
  while has_too_many_digits(policy, total, place) {
    // It never skips a place, so it stops at the finest that's allowed.
    invariant is_too_fine_for_total(policy, total.sum(), place - 1)

    place = Place.of(place + 1) else panic("no number has 2^56 digits")
  }

  place
}

fn has_too_many_digits(policy: Policy, total: Total, place: Place) -> Bool {
  claim result == is_too_fine_for_total(policy, total.sum(), place)

  match policy.digits {
    :significant(count) => {
      kept = policy.count_of_total(total, place)
      proof too_fine_is_too_many(policy, kept.value(), total.sum(), place)
      proof exact.power_grows(count, exact.digit_count(kept.value().abs()) - 1)
      proof exact.power_grows(exact.digit_count(kept.value().abs()), count)
      number.digit_count(kept) > count
    }
    // The threshold's third digit counts tenths of a unit, which are turned into quarters here.
    :pdg => total.quarters_at(place).compare(big.Integer.from_int(4 * pdg_threshold / 10)) >= 0
  }
}

// Returns `limit`, or if the total would round to zero there, the first finer place where it
// doesn't. That may be billions of places away, so this moves up from its largest side's `leading`.
fn place_that_keeps_total(policy: Policy, total: Total, leading: Place, limit: Place) -> Place {
  proved require total.sum() > 0, root.compare(total.sum(), 2, leading) >= 0
  claim result <= limit and not total_vanishes(policy, total.sum(), result)
  claim result == limit or total_vanishes(policy, total.sum(), result + 1)

  if not policy.count_of_total(total, limit).is_zero() { return limit }

  prove not total_vanishes(policy, total.sum(), leading)

  var place = leading
  while not policy.count_of_total(total, place + 1).is_zero() {
    // It stops short of the limit, where the total vanishes.
    invariant place < limit and not total_vanishes(policy, total.sum(), place)

    place += 1
  }

  place
}

// Returns the place of the last decimal that's allowed, if `place` is finer than that.
fn limit_above(policy: Policy, place: Place) -> Place? {
  limit = -Int(try policy.max_decimals)
  if place < limit { limit } else { none }
}
