// The square root of a sum of squares. It seldom has a last digit, so it's never stored, and is
// worked out in whole numbers for each place that it's rounded at.

import big
import ./number { Number, Place }

// The total of some `sides`. Those that are zero are left out, and the finest exponent is first.
pub type Total { sides: List<Number> }

// A sum of squares, rounded down. It counts the square of one unit of `place`.
data Squares { count: big.Integer, place: Place, is_exact: Bool }

pub fn Total.new(sides: [Number]) -> Total {
  nonzero = sides.filter(side => not side.coefficient.is_zero())
  Total { sides: nonzero.sorted_by(side => side.exponent) }
}

// Returns the place of the largest side's first digit, or none if the total is zero. The total's
// own first digit is there or a little higher.
pub fn Total.leading_place_of_sides(self) -> Int? { @sides.map(side => side.leading_place()).max() }

// Rounds the total at `place`, and returns how many units of that place it comes to.
pub fn Total.count_at(self, place: Place, mode: Round) -> big.Integer {
  @quarters_at(place).div_rounded(big.Integer.from_int(4), mode) else panic("4 isn't 0")
}

// Returns the total in quarters of a unit of `place`. An even answer is exact, and an odd one
// stands for anything between its two neighbors. That's enough to tell a tie from a near miss.
pub fn Total.quarters_at(self, place: Place) -> big.Integer {
  squares = @squares_of_halves(place)
  halves = floor_root(squares.count)
  is_exact = squares.is_exact and halves.mul(halves) == squares.count
  halves.mul_int(2).add_int(if is_exact { 0 } else { 1 })
}

// Returns the sum of the squares of the sides, each measured in half units of `place`.
fn Total.squares_of_halves(self, place: Place) -> Squares {
  // The sides may be billions of places apart. So the sum starts with the finest, and drops the
  // digits that no later side reaches, which can't carry any more.
  var sum = Squares { count: big.Integer.from_int(0), place: -(1 << 58), is_exact: true }
  for side in @sides {
    sum = sum.coarsened(min(side.exponent, place))
    halves = side.count_at(sum.place, :down).mul_int(2)
    sum.count = sum.count.add(halves.mul(halves))
  }

  sum.coarsened(place)
}

fn Squares.coarsened(take self, place: Place) -> Squares {
  if place == @place { return self }

  // Dropping all the digits leaves nothing, so no larger power of ten is made.
  dropped = min(2 * (place - @place), number.digit_count(@count))
  division = @count.div_rem_floor(number.ten_to(dropped)) else panic("a power of ten isn't 0")
  Squares { count: division.quotient, place, is_exact: @is_exact and division.remainder.is_zero() }
}

fn floor_root(n: big.Integer) -> big.Integer {
  // `big` doesn't prove its square root, so the answer is checked.
  root = n.magnitude.sqrt().to_integer()
  next = root.add_int(1)
  if root.mul(root).compare(n) > 0 or next.mul(next).compare(n) <= 0 {
    panic("big's square root is rounded down")
  }

  root
}
