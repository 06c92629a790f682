// The digits of a measurement, with their decimal points in place. Every way of writing one starts
// from these.

import big
import ./exact
import ./number { Power }
import ./rounded { Rounded }
import ./style { Notation }

pub type Margin = symmetric(Text) | lopsided(Text, Text)

// `value` has no sign, since each output has its own.
pub data Figures { is_negative: Bool, value: Text, margin: Margin }

// Returns the figures that go in front of × 10^`exponent`.
pub fn Figures.new(rounded: Rounded, exponent: Power, notation: Notation) -> Figures {
  claim result.spell(rounded, exponent, notation)
  claim result.are_numerals()

  // Moving an exact zero's point would only make zeros that nobody measured.
  place = if rounded.is_zero() and exponent != 0 { 0 } else { rounded.place - exponent }

  // In parentheses the uncertainty has no point. It still gets any zeros that pad the value, so
  // that their last digits line up, as in 12350(680).
  margin_place = match notation {
    :plus_minus => place
    :parenthesized => max(place, 0)
  }

  plus = digits(rounded.plus.magnitude, margin_place)
  minus = digits(rounded.minus.magnitude, margin_place)
  Figures {
    is_negative: rounded.value.negative,
    value: digits(rounded.value.magnitude, place),
    margin: if plus == minus { :symmetric(plus) } else { :lopsided(plus, minus) },
  }
}

// Whether these figures, times 10^`exponent`, are the rounded numbers down to their last place. An
// exact zero is a bare 0 under any exponent but 0.
pub spec fn Figures.spell(self, rounded: Rounded, exponent: Int, notation: Notation) -> Bool {
  if rounded.is_exact_zero() and exponent != 0 {
    return not @is_negative and @value == "0" and @margin is :symmetric(both) and both == "0"
  }

  place = rounded.place - exponent

  // The uncertainty ends where the value does.
  side_place = if notation is :parenthesized and place < 0 { 0 } else { place }
  (plus, minus) = match @margin {
    :symmetric(both) => (both, both)
    :lopsided(above, below) => (above, below)
  }

  @is_negative == (rounded.value.value() < 0)
    and exact.spells(@value, rounded.value.value().abs(), place)
    and exact.spells(plus, rounded.plus.value().abs(), side_place)
    and exact.spells(minus, rounded.minus.value().abs(), side_place)
}

// Whether they're only digits and points, and so need no escaping in HTML.
pub spec fn Figures.are_numerals(self) -> Bool {
  is_numeral(@value) and match @margin {
    :symmetric(both) => is_numeral(both)
    :lopsided(plus, minus) => is_numeral(plus) and is_numeral(minus)
  }
}

spec fn is_numeral(text: [u8]) -> Bool {
  every c in text { c is '0'..='9' | '.' }
}

// Writes `count` units of `place`, so 120 is "0.120" at place -3 and "12000" at place 2.
fn digits(count: big.Nat, place: Int) -> Text {
  proved require place > -(1 << 61)
  claim exact.spells(result, count.value(), place)
  claim is_numeral(result)

  if place >= 0 and count.is_zero() { return "0" }
  bare = count.decimal()
  if place >= 0 {
    padding = zeros(place)
    proof exact.trailing_zeros_multiply(bare, padding)
    return bare + padding
  }

  padding = zeros(1 - place - bare.size)
  proof exact.leading_zeros_add_nothing(padding, bare)
  padded = padding + bare
  point = padded.size + place
  text = "{padded[..point]}.{padded[point..]}"
  text
}

fn zeros(count: Int) -> Text {
  claim result.size == max(count, 0) and every c in result.bytes { c == '0' }

  "".pad_start(count, '0')
}
