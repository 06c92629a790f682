// Exact decimal numbers, and how one is read. Nothing here goes through binary floating point, so
// 2.675 is a true tie.

part number_rounding

import big
import decimal
import unicode
import ./exact
import ./float_input { FloatInput }
import ./problem { MaxDigits, Problem }

pub const default_max_digits: MaxDigits = 5_000

// A decimal place, as the power of ten that its digit stands for: 0 for ones and -2 for hundredths.
// The range has room for any i32 exponent, moved by any number of digits that fits in memory.
pub type Place = Int where -(1 << 58) <= it <= 1 << 58

// The exponent of a power of ten that's factored out of a number. Its range has room for
// the first digit of anything that ends at a Place.
pub type Power = Int where -(1 << 60) <= it <= 1 << 60

// The number `coefficient` × 10^`exponent`. It keeps its trailing zeros, so 1.50 isn't `==` 1.5.
pub data Number { coefficient: big.Integer, exponent: i32 }

// Returns `coefficient` × 10^`exponent`, so `Number(150, -2)` is 1.50. The output has a digit for
// each place from a value down to its uncertainty, so read outside input with `parse`.
pub fn Number.new(coefficient: Int, exponent: i32 = 0) -> Number {
  Number { coefficient: big.Integer.from_int(coefficient), exponent }
}

// Reads text such as "-12.50", ".5" or "6.674e-11". Whitespace around it is ignored.
pub fn Number.parse(text: Str, max_digits: MaxDigits = default_max_digits) -> Number fails Problem {
  // Only the limit refuses a decimal number, and one that's read keeps its sign and every digit.
  // The limit goes by the number and its last place, and not by how they're spelled.
  claim if decimal.split(unicode.trim(text)) is some(parts) {
    size = value_of_digits(parts.whole + parts.fraction, 10)
    last = parts.exponent - parts.fraction.size
    fails == (max(exact.digit_count(size) + last, 0) - min(last, 0) > max_digits)
      and if succeeds {
        result.coefficient.value() == (if parts.is_negative { -size } else { size })
          and result.exponent == last
      }
  } else {
    fails
  }

  written = decimal.split(unicode.trim(text)) else fail :not_a_number(text)
  digits = without_leading_zeros(written.digits())
  exponent = written.scale()

  // Without this, a few characters such as "1e2000000000" could ask for gigabytes of output.
  digits_in_full = max(digits.size + exponent, 0) + max(-exponent, 0)
  if digits_in_full > max_digits { fail :too_many_digits(max_digits) }

  magnitude = big.Nat.parse_decimal(digits, max_digits) else panic("the digits were checked")
  Number {
    coefficient: big.Integer.from_sign_and_magnitude(written.is_negative, magnitude),
    exponent: i32(exponent),
  }
}

// Zero keeps its last digit.
fn without_leading_zeros(digits: Str) -> Text {
  proved require digits.size > 0 and every c in digits.bytes { '0' <= c <= '9' }
  spec size = value_of_digits(digits, 10)
  claim exact.is_whole_number(result, size) and result.size == exact.digit_count(size)

  first = min(digits.skip(0, "0"), digits.size - 1)
  proof exact.leading_zeros_add_nothing(digits[..first], digits[first..])
  proof one_decimal(digits[first..])
  digits[first..]
}

// Returns the decimal that a float of either size prints as, so 0.1 is exactly one tenth.
pub fn Number.of_float(float: any FloatInput) -> Number fails Problem {
  printed = float.as_printed()
  if not printed.is_finite() { fail :not_finite }
  Number.parse("{printed}")
}
