// What the square root of a sum of squares means, for the other modules' claims. The root itself is
// never written down: it's only compared with a number, by comparing their squares. None of this
// runs.

import big { power }
import ./exact
import ./number { Number }

// Squares are counted at this place, which is finer than any other, so that they're all whole.
pub const finest_place = -(1 << 59)

// The square of one unit of `place`.
pub spec fn area(place: Int) -> Int {
  opaque

  claim result > 0

  power(10, 2 * (place - finest_place))
}

pub spec fn square(side: Number) -> Int {
  opaque

  claim result >= 0 and (result == 0) == (side.coefficient.value() == 0)

  side.coefficient.value() * side.coefficient.value() * area(side.exponent)
}

pub spec fn squares(sides: [Number]) -> Int {
  claim result >= 0 and (result == 0) == every side in sides { side.coefficient.value() == 0 }

  sides.sum(side => square(side))
}

// -1, 0 or 1, as the root of `sum` is less than, equal to or more than `halves` half units of
// `place`.
pub spec fn compare(sum: Int, halves: Int, place: Int) -> Int {
  opaque

  claim -1 <= result <= 1

  if halves < 0 { 1 } else { (4 * sum - halves * halves * area(place)).sign() }
}

// Whether the root of `sum` is exactly `quarters` quarter units of `place`, if that's even, or lies
// between its two neighbors, if it's odd.
pub spec fn is_in_quarters(quarters: Int, sum: Int, place: Int) -> Bool {
  opaque

  quarters >= 0
    and compare(sum, quarters / 2, place) == quarters % 2
    and compare(sum, quarters / 2 + 1, place) < 0
}

pub proof fn area_scales(fine: Int, coarse: Int) {
  require finest_place <= fine <= coarse
  claim area(coarse) == area(fine) * power(10, 2 * (coarse - fine))
  claim power(10, 2 * (coarse - fine)) == power(10, coarse - fine) * power(10, coarse - fine)

  big.exponents_add(10, 2 * (fine - finest_place), 2 * (coarse - fine))
  big.exponents_add(10, coarse - fine, coarse - fine)
}

// A root that reaches one number is past every smaller one.
pub proof fn passes_the_smaller(sum: Int, low: Int, high: Int, place: Int) {
  claim if low < high and compare(sum, high, place) >= 0 { compare(sum, low, place) > 0 }
}

pub proof fn quarters_compare_alike(quarters: Int, sum: Int, place: Int, halves: Int) {
  about is_in_quarters(quarters, sum, place), compare(sum, halves, place)

  require is_in_quarters(quarters, sum, place)

  claim compare(sum, halves, place) == (quarters - 2 * halves).sign()
}

// A number compares the same way when it's counted at a finer place.
pub proof fn compares_alike_at(sum: Int, halves: Int, fine: Int, coarse: Int) {
  require finest_place <= fine <= coarse
  claim compare(sum, halves * power(10, coarse - fine), fine) == compare(sum, halves, coarse)

  area_scales(fine, coarse)
}

// The same count of a finer place is a smaller number.
pub proof fn finer_place_is_passed(sum: Int, halves: Int, fine: Int, coarse: Int) {
  require finest_place <= fine <= coarse
  claim compare(sum, halves, fine) >= compare(sum, halves, coarse)

  area_scales(fine, coarse)
}

// The root is at least one unit of the place where any of its sides begins.
pub proof fn reaches_each_side(sides: [Number], at: Int) {
  require 0 <= at < sides.size, sides[at].coefficient.value() != 0
  claim compare(squares(sides), 2, exact.place_of(sides[at], 1)) >= 0

  side = sides[at]
  leading = exact.place_of(side, 1)
  area_scales(side.exponent, leading)
  prove area(leading) <= square(side)
}

// If the root is no more than half a unit of `place`, then neither is any of its sides.
pub proof fn side_is_no_larger(side: Number, sum: Int, place: Int) {
  require side.coefficient.value() > 0, square(side) <= sum, finest_place <= place

  spec size = -exact.excess(0, side, place)
  spec unit = exact.unit_size(side, place)
  claim (2 * size - unit).sign() <= compare(sum, 1, place)

  fine = min(side.exponent, place)
  area_scales(fine, side.exponent)
  area_scales(fine, place)

  // At the finer of the two places, both squares are whole counts of one area.
  prove square(side) == size * size * area(fine)
  prove area(place) == unit * unit * area(fine)
  squares_keep_order(2 * size, unit, area(fine))
}

proof fn squares_keep_order(a: Int, b: Int, scale: Int) {
  require a >= 0, b >= 0, scale > 0
  claim (a * a * scale - b * b * scale).sign() == (a - b).sign()
}
