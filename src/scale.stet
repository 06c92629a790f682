// Chooses the power of ten that's factored out of a measurement.

import ./number { Place }
import ./prefix
import ./rounded { Rounded }
import ./style { Exponent, Style }

// The figures count in units of 10^`exponent`. If `unit` has gained a prefix that says so, then
// `written_exponent` is 0, and otherwise the two are the same.
pub data Scale { exponent: Int, written_exponent: Int, unit: Text }

// The decimal places that some figures cover: where the largest begins, and where the least precise
// ends.
data Extent { leading: Int, last: Place } where last <= leading <= 1 << 59

// As in printf's %g, 0.0001 is the smallest number that's written out.
const lowest_plain_place = -4

pub fn Scale.new(rounded: Rounded, style: Style) -> Scale {
  exponent = exponent_of(extent_of(rounded) else Extent { leading: 0, last: 0 }, style.exponent)
  if style.exponent is :prefix
      and prefix.attach(exponent, style.unit, style.symbols) is some(unit) {
    return Scale { exponent, written_exponent: 0, unit }
  }

  Scale { exponent, written_exponent: exponent, unit: style.unit }
}

// Whether nothing has to follow the figures.
pub fn Scale.is_blank(self) -> Bool { @written_exponent == 0 and @unit.is_empty() }

// Returns none for an exact zero, which has no size to go by. It goes by the rounded numbers, since
// 999.96 may have become 1000.0.
fn extent_of(rounded: Rounded) -> Extent? {
  if rounded.value.is_zero() and rounded.plus.is_zero() and rounded.minus.is_zero() { return none }
  longest = max(
    number.digit_count(rounded.value),
    max(number.digit_count(rounded.plus), number.digit_count(rounded.minus)),
  )

  Extent { leading: rounded.place + longest - 1, last: rounded.place }
}

fn exponent_of(extent: Extent, choice: Exponent) -> Int {
  match choice {
    :automatic => if extent.last <= 0 and extent.leading >= lowest_plain_place {
      0
    } else {
      extent.leading
    }
    :scientific => extent.leading
    // The second of these keeps 4.7e2 from being written as 470, whose zero wasn't measured.
    :engineering | :prefix => 3 * max(extent.leading.floor_div(3), extent.last.ceil_div(3))
    :fixed(exponent) => exponent
  }
}
