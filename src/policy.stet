// How many digits an uncertainty keeps, and which way it's rounded.

import big
import ./exact
import ./number { Number, Place }
import ./policy_spec { rounds_side, rounds_total, total_vanishes, vanishes }
import ./total { Total }

pub type DigitCount = u8 where it >= 1

// How many significant digits an uncertainty keeps.
// - `significant(n)`: always n.
// - `pdg`: the Particle Data Group's rule, which goes by the first three digits. It keeps two for
//   100 to 354 and one for 355 to 949, and rounds 950 to 999 up to 1000, of which it keeps two.
pub type Digits = significant(DigitCount) | pdg

// Which way a number goes when it's exactly halfway.
pub table Ties   | mode: Round {
  away_from_zero | :half_up
  to_even        | :half_even
}

pub data Policy {
  digits: Digits = :significant(2),
  ties: Ties = :away_from_zero,
  // Never understates an uncertainty, so 0.121 becomes 0.13. The value still goes to the nearest.
  rounds_uncertainty_up: Bool = false,
  // The most decimals to keep, counted before any exponent or prefix. It doesn't apply to an exact
  // value, and gives way if an uncertainty would round to zero.
  max_decimals: u8? = none,
}

internal fn Policy.uncertainty_mode(self) -> Round {
  if @rounds_uncertainty_up { :up } else { @ties.mode }
}

// Rounds one side of an uncertainty at `place`, and returns how many units of that place it comes
// to.
internal fn Policy.count_of(self, side: Number, place: Place) -> big.Integer {
  proved require not side.coefficient.negative
  claim result.value() == exact.units(side, place, @uncertainty_mode())
  claim rounds_side(self, result.value(), side, place)
  claim (result.value() > 0) == (side.coefficient.value() > 0 and not vanishes(self, side, place))

  side.count_at(place, @uncertainty_mode())
}

// The same, for a total.
internal fn Policy.count_of_total(self, total: Total, place: Place) -> big.Integer {
  claim rounds_total(self, result.value(), total.sum(), place)
  claim if total.sum() > 0 { result.is_zero() == total_vanishes(self, total.sum(), place) }

  total.count_at(place, @uncertainty_mode())
}
