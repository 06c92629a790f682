// Exact decimal numbers. Nothing here goes through binary floating point, so 2.675 is a true tie.

import big
import decimal
import unicode
import ./exact

// Why an input was refused.
pub type Problem =
  | not_a_number(Text)
  | too_many_digits(MaxDigits)
  | not_finite
  | negative_uncertainty

pub Problem is Shown {
  fn text(self) -> Text {
    match self {
      :not_a_number(text) => "\"{text}\" isn't a decimal number"
      :too_many_digits(limit) => "a number has more than {limit} digits in full (see max_digits)"
      :not_finite => "a number is infinite or NaN"
      :negative_uncertainty => "an uncertainty can't be negative"
    }
  }
}

// How many digits a number may have when it's written out with no exponent or leading zeros
// before the point. The top of the range is the largest exponent that a Number can hold.
pub type MaxDigits = Int where 1 <= it <= 0x7fff_ffff

pub const default_max_digits: MaxDigits = 5_000

// A decimal place, as the power of ten that its digit stands for: 0 for ones and -2 for hundredths.
// The range has room for any i32 exponent, moved by any number of digits that fits in memory.
pub type Place = Int where -(1 << 58) <= it <= 1 << 58

// The exponent of a power of ten that's factored out of a number. Its range has room for
// the first digit of anything that ends at a Place.
pub type Power = Int where -(1 << 60) <= it <= 1 << 60

// The number `coefficient` × 10^`exponent`. It keeps its trailing zeros, so 1.50 isn't `==` 1.5.
pub data Number { coefficient: big.Integer, exponent: i32 }

// Returns `coefficient` × 10^`exponent`, so `Number(150, -2)` is 1.50. The output has a digit for
// each place from a value down to its uncertainty, so read outside input with `parse`.
pub fn Number.new(coefficient: Int, exponent: i32 = 0) -> Number {
  Number { coefficient: big.Integer.from_int(coefficient), exponent }
}

// Reads text such as "-12.50", ".5" or "6.674e-11". Whitespace around it is ignored.
pub fn Number.parse(text: Str, max_digits: MaxDigits = default_max_digits) -> Number fails Problem {
  // Only the limit refuses a decimal number, and one that's read keeps its sign and every digit.
  // The limit goes by the number and its last place, and not by how they're spelled.
  claim if decimal.split(unicode.trim(text)) is some(parts) {
    size = value_of_digits(parts.whole + parts.fraction, 10)
    last = parts.exponent - parts.fraction.size
    fails == (max(exact.digit_count(size) + last, 0) - min(last, 0) > max_digits)
      and if succeeds {
        result.coefficient.value() == (if parts.is_negative { -size } else { size })
          and result.exponent == last
      }
  } else {
    fails
  }

  written = decimal.split(unicode.trim(text)) else fail :not_a_number(text)
  digits = without_leading_zeros(written.digits())
  exponent = written.scale()

  // Without this, a few characters such as "1e2000000000" could ask for gigabytes of output.
  digits_in_full = max(digits.size + exponent, 0) + max(-exponent, 0)
  if digits_in_full > max_digits { fail :too_many_digits(max_digits) }

  magnitude = big.Nat.parse_decimal(digits, max_digits) else panic("the digits were checked")
  Number {
    coefficient: big.Integer.from_sign_and_magnitude(written.is_negative, magnitude),
    exponent: i32(exponent),
  }
}

// Zero keeps its last digit.
fn without_leading_zeros(digits: Str) -> Text {
  proved require digits.size > 0 and every c in digits.bytes { '0' <= c <= '9' }
  spec size = value_of_digits(digits, 10)
  claim exact.is_whole_number(result, size) and result.size == exact.digit_count(size)

  first = min(digits.skip(0, "0"), digits.size - 1)
  proof exact.leading_zeros_add_nothing(digits[..first], digits[first..])
  proof one_decimal(digits[first..])
  digits[first..]
}

// An F32 or an F64. A parameter of type F64 would take an F32 too, but widen 2.675 to
// 2.674999952316284 on the way in.
pub trait EitherFloat {
  // Returns the F64 that prints the same.
  as_printed(self) -> F64
}

pub F64 is EitherFloat {
  fn as_printed(self) -> F64 { self }
}

pub F32 is EitherFloat {
  fn as_printed(self) -> F64 { @shortest_f64() }
}

// A caller may also give a bare 1500, which arrives as an Int, or a float that's behind a pointer.
pub Int is EitherFloat {
  fn as_printed(self) -> F64 { F64(self) }
}

pub Box<T: EitherFloat> is EitherFloat {
  fn as_printed(self) -> F64 { @value.as_printed() }
}

pub Frozen<T: EitherFloat + Owned> is EitherFloat {
  fn as_printed(self) -> F64 { @value.as_printed() }
}

// Returns the decimal that a float of either size prints as, so 0.1 is exactly one tenth.
pub fn Number.of_float(float: any EitherFloat) -> Number fails Problem {
  printed = float.as_printed()
  if not printed.is_finite() { fail :not_finite }
  Number.parse("{printed}")
}

// Returns the place of the number's first digit, which is -2 for 0.035.
internal fn Number.leading_place(self) -> Int { @exponent + digit_count(@coefficient) - 1 }

// Returns how many digits a whole number has. Zero has one.
internal fn digit_count(whole: big.Integer) -> Size {
  claim result == exact.digit_count(whole.magnitude.value())

  whole.magnitude.decimal().size
}

// Rounds the number at `place`, and returns how many units of that place it comes to. So 1.236 is
// 124 at place -2, and 12360 at place -4.
internal fn Number.count_at(self, place: Place, mode: Round) -> big.Integer {
  claim result.value() == exact.units(self, place, mode)

  // The exponent may be billions of places away, so no power of ten is made that isn't needed.
  if @coefficient.is_zero() { return @coefficient }
  if place <= @exponent { return @coefficient.mul(ten_to(@exponent - place)) }

  // A number that's under a tenth of a unit rounds the same way, however far under it is.
  dropped = min(place - @exponent, digit_count(@coefficient) + 1)
  count = @coefficient.div_rounded(ten_to(dropped), mode) else panic("a power of ten isn't 0")

  // `big` claims that its quotient is rounded correctly, and only one number is.
  spec unit = exact.unit_size(self, place)
  proof exact.power_grows(dropped, place - @exponent)
  proof exact.rounding_is_unique(count.value(), @coefficient.value(), unit, mode)
  count
}

internal fn ten_to(n: Int) -> big.Integer {
  require n >= 0
  claim result.value() == big.power(10, n)

  big.Integer.from_int(10).pow(Size.of(n) else panic("no number has 2^56 digits"))
}
