// What can be wrong with a number that a caller gives.

// Why an input was refused.
pub type Problem =
  | not_a_number(Text)
  | too_many_digits(MaxDigits)
  | not_finite
  | negative_uncertainty

pub Problem is Shown {
  fn text(self) -> Text {
    match self {
      :not_a_number(text) => "\"{text}\" isn't a decimal number"
      :too_many_digits(limit) => "a number has more than {limit} digits in full (see max_digits)"
      :not_finite => "a number is infinite or NaN"
      :negative_uncertainty => "an uncertainty can't be negative"
    }
  }
}

// How many digits a number may have when it's written out with no exponent or leading zeros
// before the point. The top of the range is the largest exponent that a Number can hold.
pub type MaxDigits = Int where 1 <= it <= 0x7fff_ffff
