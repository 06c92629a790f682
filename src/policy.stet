// How many digits an uncertainty keeps, and so at which decimal place it ends.

import big
import ./exact
import ./number { Number, Place }
import ./policy_spec {
  is_past_limit, is_too_fine, is_too_fine_for_total, keeps_digits, limit_in_halves, rounds_side,
  rounds_total, too_fine_is_too_many, total_survives_at_its_own_place, total_vanishes, vanishes,
}
import ./root
import ./total { Total }

pub type DigitCount = u8 where it >= 1

// How many significant digits an uncertainty keeps.
// - `significant(n)`: always n.
// - `pdg`: the Particle Data Group's rule, which goes by the first three digits. It keeps two for
//   100 to 354 and one for 355 to 949, and rounds 950 to 999 up to 1000, of which it keeps two.
pub type Digits = significant(DigitCount) | pdg

// Which way a number goes when it's exactly halfway.
pub table Ties   | mode: Round {
  away_from_zero | :half_up
  to_even        | :half_even
}

pub data Policy {
  digits: Digits = :significant(2),
  ties: Ties = :away_from_zero,
  // Never understates an uncertainty, so 0.121 becomes 0.13. The value still goes to the nearest.
  rounds_uncertainty_up: Bool = false,
  // The most decimals to keep, counted before any exponent or prefix. It doesn't apply to an exact
  // value, and gives way if an uncertainty would round to zero.
  max_decimals: u8? = none,
}

// Returns the place of the last decimal that's allowed, if `place` is finer than that.
fn Policy.limit_above(self, place: Place) -> Place? {
  limit = -Int(try @max_decimals)
  if place < limit { limit } else { none }
}

internal fn Policy.uncertainty_mode(self) -> Round {
  if @rounds_uncertainty_up { :up } else { @ties.mode }
}

// Returns the place at which an uncertainty ends, or none for zero, which has no significant
// digits.
internal fn Policy.place_for(self, uncertainty: Number) -> Place? {
  require not uncertainty.coefficient.negative
  claim (result is none) == (uncertainty.coefficient.value() == 0)
  claim if result is some(place) {
    kept = exact.units(uncertainty, place, @uncertainty_mode())
    kept >= 1 and keeps_digits(self, kept, place)
  }

  claim if result is some(place) { not vanishes(self, uncertainty, place) }

  // It's the finest place that the policy allows, so 0.0994 doesn't become 0.10.
  claim if result is some(place) {
    not is_too_fine(self, uncertainty, place)
      and (is_too_fine(self, uncertainty, place - 1) or is_past_limit(self, place - 1))
  }

  claim if result is some(place) and is_past_limit(self, place) {
    vanishes(self, uncertainty, place + 1)
  }

  if uncertainty.coefficient.is_zero() { return none }
  place = match @digits {
    :significant(count) => place_of_digit(uncertainty, count, @uncertainty_mode())
    :pdg => pdg_place(uncertainty)
  }

  limit = @limit_above(place) else return place
  @place_that_keeps(uncertainty, limit)
}

// Returns the place at which rounding leaves exactly `count` digits.
fn place_of_digit(uncertainty: Number, count: DigitCount, mode: Round) -> Place {
  proved require uncertainty.coefficient.value() > 0, mode is :half_up | :half_even | :up
  claim exact.has_digits(exact.units(uncertainty, result, mode), count)
  claim exact.units(uncertainty, result - 1, mode) >= big.power(10, count)

  proof exact.a_carry_moves_one_place(uncertainty, count, mode)
  proof exact.keeps_its_digits(uncertainty, count + 1, mode)
  place = uncertainty.leading_place() - count + 1

  // At two digits 0.0996 would come out as 0.100, which has three. So the last place moves up too.
  carries = number.digit_count(uncertainty.count_at(place, mode)) > count
  if carries { place + 1 } else { place }
}

// A carry leaves this place alone, since the rule wants 0.096 to become 0.10.
fn pdg_place(uncertainty: Number) -> Place {
  proved require uncertainty.coefficient.value() > 0
  claim every mode: Round { exact.units(uncertainty, result, mode) >= 1 }
  claim 355 <= exact.units(uncertainty, result - 2, :down) < 3550

  leading = uncertainty.leading_place()
  first_three = uncertainty.count_at(leading - 2, :down)
  if first_three.compare(big.Integer.from_int(355)) < 0 { leading - 1 } else { leading }
}

// The same as `place_for`, for a total. Its first digit isn't known in advance, so this starts at
// the finest place that it could need, and moves up.
internal fn Policy.place_for_total(self, total: Total) -> Place? {
  claim (result is none) == (total.sum() == 0)
  claim if result is some(place) {
    not is_too_fine_for_total(self, total.sum(), place)
      and (is_too_fine_for_total(self, total.sum(), place - 1) or is_past_limit(self, place - 1))
  }

  claim if result is some(place) { not total_vanishes(self, total.sum(), place) }
  claim if result is some(place) and is_past_limit(self, place) {
    total_vanishes(self, total.sum(), place + 1)
  }

  leading = try total.leading_place_of_sides()
  most_digits = if @digits is :significant(count) { count } else { 2 }
  var place: Place = leading - most_digits + 1
  proof root.compares_alike_at(total.sum(), 2, place - 1, leading)
  proof root.passes_the_smaller(
    total.sum(),
    limit_in_halves(self),
    2 * big.power(10, most_digits),
    place - 1,
  )
  while @has_too_many_digits(total, place) {
    // It never skips a place, so it stops at the finest that's allowed.
    invariant is_too_fine_for_total(self, total.sum(), place - 1)

    place = Place.of(place + 1) else panic("no number has 2^56 digits")
  }

  proof total_survives_at_its_own_place(self, total.sum(), place)
  limit = @limit_above(place) else return place
  if not @count_of_total(total, limit).is_zero() { return limit }

  // The total may be billions of places under the limit, so this moves up from its largest side.
  proof root.passes_the_smaller(total.sum(), 1, 2, leading)
  prove not total_vanishes(self, total.sum(), leading)
  prove total_vanishes(self, total.sum(), limit)
  place = leading
  while not @count_of_total(total, place + 1).is_zero() {
    invariant place < limit and not total_vanishes(self, total.sum(), place)

    place += 1
  }

  proof total_survives_at_its_own_place(self, total.sum(), place + 1)
  place
}

fn Policy.has_too_many_digits(self, total: Total, place: Place) -> Bool {
  claim result == is_too_fine_for_total(self, total.sum(), place)

  match @digits {
    :significant(count) => {
      kept = @count_of_total(total, place)
      proof too_fine_is_too_many(self, kept.value(), total.sum(), place)
      proof exact.power_grows(count, exact.digit_count(kept.value().abs()) - 1)
      proof exact.power_grows(exact.digit_count(kept.value().abs()), count)
      number.digit_count(kept) > count
    }
    // This is 35.5 units.
    :pdg => total.quarters_at(place).compare(big.Integer.from_int(142)) >= 0
  }
}

// Rounds one side of an uncertainty at `place`, and returns how many units of that place it comes
// to.
internal fn Policy.count_of(self, side: Number, place: Place) -> big.Integer {
  proved require not side.coefficient.negative
  claim result.value() == exact.units(side, place, @uncertainty_mode())
  claim rounds_side(self, result.value(), side, place)
  claim (result.value() > 0) == (side.coefficient.value() > 0 and not vanishes(self, side, place))

  side.count_at(place, @uncertainty_mode())
}

// The same, for a total.
internal fn Policy.count_of_total(self, total: Total, place: Place) -> big.Integer {
  claim rounds_total(self, result.value(), total.sum(), place)

  total.count_at(place, @uncertainty_mode())
}

// Returns `place`, or if a side that isn't zero would round to zero there, the first finer place
// where it doesn't.
internal fn Policy.place_that_keeps(self, side: Number, place: Place) -> Place {
  proved require not side.coefficient.negative
  claim result <= place and not vanishes(self, side, result)
  claim result == place or vanishes(self, side, result + 1)

  if side.coefficient.is_zero() or not @count_of(side, place).is_zero() { return place }

  // 0.06 still comes to a tenth, but 0.04 needs its own first digit.
  leading = side.leading_place()
  prove not vanishes(self, side, leading) and vanishes(self, side, place)
  if @count_of(side, leading + 1).is_zero() { leading } else { leading + 1 }
}
