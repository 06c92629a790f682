// The digits of a measurement, with their decimal points in place. Every way of writing one starts
// from these.

import big
import ./rounded { Rounded }
import ./style { Notation }

pub type Margin = symmetric(Text) | lopsided(Text, Text)

// `value` has no sign, since each output has its own.
pub data Figures { is_negative: Bool, value: Text, margin: Margin }

// Returns the figures that go in front of × 10^`exponent`.
pub fn Figures.new(rounded: Rounded, exponent: Int, notation: Notation) -> Figures {
  place = rounded.place - exponent

  // In parentheses the uncertainty has no point. It still gets any zeros that pad the value, so
  // that their last digits line up, as in 12350(680).
  margin_place = match notation {
    :plus_minus => place
    :parenthesized => max(place, 0)
  }

  plus = digits(rounded.plus.magnitude, margin_place)
  minus = digits(rounded.minus.magnitude, margin_place)
  Figures {
    is_negative: rounded.value.negative,
    value: digits(rounded.value.magnitude, place),
    margin: if plus == minus { :symmetric(plus) } else { :lopsided(plus, minus) },
  }
}

// Writes `count` units of `place`, so 120 is "0.120" at place -3 and "12000" at place 2.
fn digits(count: big.Nat, place: Int) -> Text {
  if place >= 0 {
    return if count.is_zero() { "0" } else { count.decimal() + "0".repeat(place) }
  }

  bare = count.decimal()
  var text = "0".repeat(1 - place - bare.size) + bare
  text.insert(text.size + place, ".")
  text
}
