// What rounding and printed digits mean, for the other modules' claims, and the facts that their
// proofs need. None of this runs.

import big { is_rounded_quotient, power }
import ./number { Number }

// How many units of `place` the exact number comes to, when it's rounded once. A power with a
// negative exponent is 1, so only one of these two takes effect.
pub spec fn units(number: Number, place: Int, mode: Round) -> Int {
  dividend = number.coefficient.value() * power(10, number.exponent - place)
  rounded_quotient(dividend, power(10, place - number.exponent), mode)
}

pub spec fn rounded_quotient(dividend: Int, divisor: Int, mode: Round) -> Int {
  opaque

  require divisor > 0
  claim is_rounded_quotient(result, dividend, divisor, mode)

  below = dividend.floor_div(divisor)
  if is_rounded_quotient(below, dividend, divisor, mode) { below } else { below + 1 }
}

// How far `count` units of `place` are above the exact number, in steps of the finer of `place` and
// the number's own last place.
pub spec fn excess(count: Int, number: Number, place: Int) -> Int {
  count * unit_size(number, place) - number.coefficient.value() * power(10, number.exponent - place)
}

// How many of those steps make one unit of `place`.
pub spec fn unit_size(number: Number, place: Int) -> Int { power(10, place - number.exponent) }

// Whether `n` is a positive number of exactly `count` digits.
pub spec fn has_digits(n: Int, count: Int) -> Bool { power(10, count - 1) <= n < power(10, count) }

pub spec fn digit_count(n: Int) -> Int {
  require n >= 0
  claim result >= 1
  claim if n > 0 { has_digits(n, result) } by { decimal_has_its_digits(n) }

  decimal(n).size
}

// The place of a number's `nth` significant digit, where the first is 1.
pub spec fn place_of(number: Number, nth: Int) -> Int {
  number.exponent + digit_count(number.coefficient.magnitude.value()) - nth
}

// Whether a reader would take `text` for `count` units of `place`. It has a digit for each place
// down to that one, and a point only if that's below the ones.
pub spec fn spells(text: [u8], count: Int, place: Int) -> Bool {
  if place >= 0 { return is_whole_number(text, count * power(10, place)) }
  point = text.size + place - 1
  point >= 1 and text[point] == '.' and is_whole_number(text[..point] + text[point + 1..], count)
}

pub spec fn is_whole_number(text: [u8], n: Int) -> Bool {
  text.size > 0 and (every c in text { '0' <= c <= '9' }) and value_of_digits(text, 10) == n
}

proof fn decimal_has_its_digits(n: Int) {
  require n >= 0
  decreases n
  claim if n > 0 { has_digits(n, decimal(n).size) }

  if n >= 10 { decimal_has_its_digits(n / 10) }
}

pub proof fn power_grows(low: Int, high: Int) {
  decreases max(high, 0)
  claim if low <= high { power(10, low) <= power(10, high) }

  if low < high and high > 0 { power_grows(low, high - 1) }
}

pub proof fn rounding_is_unique(quotient: Int, dividend: Int, divisor: Int, mode: Round) {
  require divisor > 0, is_rounded_quotient(quotient, dividend, divisor, mode)
  claim quotient == rounded_quotient(dividend, divisor, mode)
}

// Rounding at a number's `count`th digit leaves that many digits, or else carries to exactly the
// next power of ten.
pub proof fn keeps_its_digits(number: Number, count: Int, mode: Round) {
  require number.coefficient.value() > 0, count >= 1
  claim power(10, count - 1) <= units(number, place_of(number, count), mode) <= power(10, count)
  claim if digit_count(number.coefficient.value()) <= count {
    units(number, place_of(number, count), mode) < power(10, count)
  }

  size = digit_count(number.coefficient.value())
  if size <= count {
    big.exponents_add(10, size - 1, count - size)
  } else {
    big.exponents_add(10, count, size - count)
  }
}

// If it does carry, then rounding one place higher leaves `count` digits.
pub proof fn a_carry_moves_one_place(number: Number, count: Int, mode: Round) {
  require number.coefficient.value() > 0, count >= 1, mode is :half_up | :half_even | :up

  spec place = place_of(number, count)
  claim if digit_count(units(number, place, mode).abs()) > count {
    units(number, place, mode) == power(10, count)
      and has_digits(units(number, place + 1, mode), count)
  } else {
    has_digits(units(number, place, mode), count)
  }

  keeps_its_digits(number, count, mode)
  kept = units(number, place, mode)
  power_grows(count, digit_count(kept) - 1)
  power_grows(digit_count(kept), count)
  if digit_count(kept) > count {
    dropped = digit_count(number.coefficient.value()) - count
    big.exponents_add(10, count, dropped)
    prove units(number, place + 1, mode) == power(10, count - 1)
  }
}

// A number never comes to fewer units of a finer place.
pub proof fn finer_place_counts_more(number: Number, fine: Int, coarse: Int, mode: Round) {
  about units(number, fine, mode), units(number, coarse, mode)

  require number.coefficient.value() >= 0, fine <= coarse

  claim units(number, fine, mode) >= units(number, coarse, mode)

  power_grows(number.exponent - coarse, number.exponent - fine)
  power_grows(fine - number.exponent, coarse - number.exponent)
}

pub proof fn leading_zeros_add_nothing(zeros: [u8], digits: [u8]) {
  require every c in zeros { c == '0' }
  decreases zeros.size + digits.size
  claim value_of_digits(zeros + digits, 10) == value_of_digits(digits, 10)

  if digits.size > 0 {
    leading_zeros_add_nothing(zeros, digits[..digits.size - 1])
  } else if zeros.size > 0 {
    leading_zeros_add_nothing(zeros[..zeros.size - 1], digits)
  }
}

pub proof fn trailing_zeros_multiply(digits: [u8], zeros: [u8]) {
  require every c in zeros { c == '0' }
  decreases zeros.size
  claim value_of_digits(digits + zeros, 10) == value_of_digits(digits, 10) * power(10, zeros.size)

  if zeros.size > 0 { trailing_zeros_multiply(digits, zeros[..zeros.size - 1]) }
}
