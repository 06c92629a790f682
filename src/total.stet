// The square root of a sum of squares. It seldom has a last digit, so it's never stored, and is
// worked out in whole numbers for each place that it's rounded at.

import big
import ./exact
import ./number { Number, Place }
import ./root

// The total of some `sides`. Those that are zero are left out, and the finest exponent is first.
pub type Total { sides: List<Number> }
  claim every side in @sides { side.coefficient.value() != 0 }
  claim every at in 1..@sides.size { @sides[at - 1].exponent <= @sides[at].exponent }

// A sum of squares, rounded down. It counts the square of one unit of `place`.
data Squares { count: big.Integer, place: Place, is_exact: Bool }

// The number that this is the root of.
pub spec fn Total.sum(self) -> Int { root.squares(@sides) }

spec fn Squares.are_floor_of(self, sum: Int) -> Bool {
  below = @count.value() * root.area(@place)
  @count.value() >= 0 and below <= sum < below + root.area(@place) and @is_exact == (below == sum)
}

pub fn Total.new(sides: [Number]) -> Total {
  claim result.sum() == root.squares(sides)

  nonzero = sides.filter(side => not side.coefficient.is_zero())
  Total { sides: nonzero.sorted_by(side => side.exponent) }
}

// Returns the place of the largest side's first digit, or none if the total is zero. The total's
// own first digit is there or a little higher.
pub fn Total.leading_place_of_sides(self) -> Int? {
  claim (result is none) == (@sum() == 0)
  claim if result is some(place) {
    -(1 << 57) <= place <= 1 << 57 and root.compare(@sum(), 2, place) >= 0
  }

  prove every at, side in @sides { root.compare(@sum(), 2, exact.place_of(side, 1)) >= 0 } by {
    root.reaches_each_side(@sides, at)
  }

  @sides.map(side => side.leading_place()).max()
}

// Rounds the total at `place`, and returns how many units of that place it comes to.
pub fn Total.count_at(self, place: Place, mode: Round) -> big.Integer {
  @quarters_at(place).div_rounded(big.Integer.from_int(4), mode) else panic("4 isn't 0")
}

// Returns the total in quarters of a unit of `place`. An even answer is exact, and an odd one
// stands for anything between its two neighbors. That's enough to tell a tie from a near miss.
pub fn Total.quarters_at(self, place: Place) -> big.Integer {
  claim root.is_in_quarters(result.value(), @sum(), place)

  squares = @squares_of_halves(place)
  halves = floor_root(squares.count)
  is_exact = squares.is_exact and halves.mul(halves).compare(squares.count) == 0
  halves.mul_int(2).add_int(if is_exact { 0 } else { 1 })
}

// Returns the sum of the squares of the sides, each measured in half units of `place`.
fn Total.squares_of_halves(self, place: Place) -> Squares {
  claim result.place == place and result.are_floor_of(4 * @sum())

  // The sides may be billions of places apart. So the sum starts with the finest, and drops the
  // digits that no later side reaches, which can't carry any more.
  var sum = Squares { count: big.Integer.from_int(0), place: -(1 << 58), is_exact: true }
  for at, side in @sides {
    // Despite the dropped digits, the sum so far is the exact one, rounded down once.
    invariant sum.are_floor_of(4 * root.squares(@sides[..at]))

    spec before = sum
    sum = sum.coarsened(min(side.exponent, place))
    proof floor_of_floor(before, sum, 4 * root.squares(@sides[..at]))
    halves = side.count_at(sum.place, :down).mul_int(2)
    proof root.area_scales(sum.place, side.exponent)
    prove halves.value() == 2 * side.coefficient.value() * big.power(10, side.exponent - sum.place)
    prove halves.value() * halves.value() * root.area(sum.place) == 4 * root.square(side)
    sum.count = sum.count.add(halves.mul(halves))
  }

  sum.coarsened(place)
}

fn Squares.coarsened(take self, place: Place) -> Squares {
  proved require @place <= place, @count.value() >= 0
  claim result.place == place and result.is_coarsening_of(self)

  if place == @place { return self }

  // Dropping all the digits leaves nothing, so no larger power of ten is made.
  dropped = min(2 * (place - @place), number.digit_count(@count))
  division = @count.div_rem_floor(number.ten_to(dropped)) else panic("a power of ten isn't 0")
  proof exact.power_grows(dropped, 2 * (place - @place))
  Squares { count: division.quotient, place, is_exact: @is_exact and division.remainder.is_zero() }
}

spec fn Squares.is_coarsening_of(self, fine: Squares) -> Bool {
  step = big.power(10, 2 * (@place - fine.place))
  dropped = fine.count.value() - @count.value() * step
  fine.place <= @place and 0 <= dropped < step and @is_exact == (fine.is_exact and dropped == 0)
}

// Rounding down in stages gives what rounding down once would.
proof fn floor_of_floor(fine: Squares, coarse: Squares, sum: Int) {
  require fine.are_floor_of(sum), coarse.is_coarsening_of(fine)
  claim coarse.are_floor_of(sum)

  root.area_scales(fine.place, coarse.place)
}

fn floor_root(n: big.Integer) -> big.Integer {
  claim result.value() >= 0
  claim result.value() * result.value() <= n.value() < (result.value() + 1) * (result.value() + 1)

  // `big` doesn't prove its square root, so the answer is checked.
  found = n.magnitude.sqrt().to_integer()
  next = found.add_int(1)
  if found.mul(found).compare(n) > 0 or next.mul(next).compare(n) <= 0 {
    panic("big's square root is rounded down")
  }

  found
}
