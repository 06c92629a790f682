// The arithmetic of rounding a number at a decimal place.

part of number

// Returns the place of the number's first digit, which is -2 for 0.035.
internal fn Number.leading_place(self) -> Int { @exponent + digit_count(@coefficient) - 1 }

// Returns how many digits a whole number has. Zero has one.
internal fn digit_count(whole: big.Integer) -> Size {
  claim result == exact.digit_count(whole.magnitude.value())

  whole.magnitude.decimal().size
}

// Rounds the number at `place`, and returns how many units of that place it comes to. So 1.236 is
// 124 at place -2, and 12360 at place -4.
internal fn Number.count_at(self, place: Place, mode: Round) -> big.Integer {
  claim result.value() == exact.units(self, place, mode)

  // The exponent may be billions of places away, so no power of ten is made that isn't needed.
  if @coefficient.is_zero() or place == @exponent { return @coefficient }
  if place < @exponent { return @coefficient.mul(ten_to(@exponent - place)) }

  // A number that's under a tenth of a unit rounds the same way, however far under it is.
  dropped = min(place - @exponent, digit_count(@coefficient) + 1)
  count = @coefficient.div_rounded(ten_to(dropped), mode) else panic("a power of ten isn't 0")

  // `big` claims that its quotient is rounded correctly, and only one number is.
  spec unit = exact.unit_size(self, place)
  proof exact.power_grows(dropped, place - @exponent)
  proof exact.rounding_is_unique(count.value(), @coefficient.value(), unit, mode)
  count
}

internal fn ten_to(n: Int) -> big.Integer {
  require n >= 0
  claim result.value() == big.power(10, n)

  big.Integer.from_int(10).pow(Size.of(n) else panic("no number has 2^56 digits"))
}
