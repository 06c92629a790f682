// The digits of a measurement, with their decimal points in place. Every way of writing one starts
// from these.

import big
import ./exact
import ./number { Power }
import ./part_view { PartView }
import ./rounded { Rounded, RoundedPart }
import ./style { Notation }

pub type Sides = symmetric(Text) | lopsided(Text, Text)

// One part of the uncertainty.
pub data Margin { sides: Sides, label: Text }

// `value` has no sign, since each output has its own.
pub data Figures { is_negative: Bool, value: Text, margins: List<Margin> }

// Returns the figures that go in front of × 10^`exponent`.
pub fn Figures.new(rounded: Rounded, exponent: Power, notation: Notation) -> Figures {
  claim result.spell(rounded, exponent, notation)
  claim result.are_numerals()

  // Moving an exact zero's point would only make zeros that nobody measured.
  place = if rounded.is_zero() and exponent != 0 { 0 } else { rounded.place - exponent }

  // In parentheses the uncertainty has no point. It still gets any zeros that pad the value, so
  // that their last digits line up, as in 12350(680).
  margin_place = match notation {
    :plus_minus => place
    :parenthesized => max(place, 0)
  }

  Figures {
    is_negative: rounded.value.negative,
    value: digits(rounded.value.magnitude, place),
    margins: List.filled_by(rounded.part_count(), at => Margin(rounded.part(at), margin_place)),
  }
}

fn Margin.new(part: PartView<big.Integer>, place: Int) -> Margin {
  proved require place > -(1 << 61)
  claim result.writes(RoundedPart { plus: part.plus, minus: part.minus, label: part.label }, place)

  PartView { plus, minus, label } = part
  above = digits(plus.magnitude, place)
  if plus == minus { return Margin { sides: :symmetric(above), label } }
  Margin { sides: :lopsided(above, digits(minus.magnitude, place)), label }
}

pub fn Margin.shows_label(self, notation: Notation) -> Bool {
  notation is :plus_minus and not @label.is_empty()
}

// Whether these figures, times 10^`exponent`, are the rounded numbers down to their last place,
// with each part in its turn and under its own label. An exact zero is all bare 0s under any
// exponent but 0.
pub spec fn Figures.spell(self, rounded: Rounded, exponent: Int, notation: Notation) -> Bool {
  parts = rounded.all_parts()
  if @margins.size != parts.size { return false }
  if any at, part in parts { @margins[at].label != part.label } { return false }
  if rounded.is_exact_zero() and exponent != 0 {
    return not @is_negative
      and @value == "0"
      and every margin in @margins { margin.sides is :symmetric(both) and both == "0" }
  }

  place = rounded.place - exponent

  // The uncertainty ends where the value does.
  side_place = if notation is :parenthesized and place < 0 { 0 } else { place }
  @is_negative == (rounded.value.value() < 0)
    and exact.spells(@value, rounded.value.value().abs(), place)
    and every at, part in parts { @margins[at].spells(part, side_place) }
}

// All that `Figures.new` needs of one margin.
spec fn Margin.writes(self, part: RoundedPart, place: Int) -> Bool {
  is_bare_zero = part.plus.value() == 0 and part.minus.value() == 0 and place >= 0
  @label == part.label
    and @spells(part, place)
    and @has_numerals()
    and if is_bare_zero { @sides is :symmetric(both) and both == "0" }
}

spec fn Margin.spells(self, part: RoundedPart, place: Int) -> Bool {
  (plus, minus) = match @sides {
    :symmetric(both) => (both, both)
    :lopsided(above, below) => (above, below)
  }

  exact.spells(plus, part.plus.value().abs(), place)
    and exact.spells(minus, part.minus.value().abs(), place)
}

// Whether the numbers are only digits and points, and so need no escaping in HTML.
pub spec fn Figures.are_numerals(self) -> Bool {
  is_numeral(@value) and every margin in @margins { margin.has_numerals() }
}

pub spec fn Margin.has_numerals(self) -> Bool {
  match @sides {
    :symmetric(both) => is_numeral(both)
    :lopsided(plus, minus) => is_numeral(plus) and is_numeral(minus)
  }
}

spec fn is_numeral(text: [u8]) -> Bool {
  every c in text { c is '0'..='9' | '.' }
}

// Writes `count` units of `place`, so 120 is "0.120" at place -3 and "12000" at place 2.
fn digits(count: big.Nat, place: Int) -> Text {
  proved require place > -(1 << 61)
  claim exact.spells(result, count.value(), place)
  claim is_numeral(result)

  if place >= 0 and count.is_zero() { return "0" }
  bare = count.decimal()
  if place >= 0 {
    padding = zeros(place)
    proof exact.trailing_zeros_multiply(bare, padding)
    return bare + padding
  }

  padding = zeros(1 - place - bare.size)
  proof exact.leading_zeros_add_nothing(padding, bare)
  padded = padding + bare
  point = padded.size + place
  text = "{padded[..point]}.{padded[point..]}"
  text
}

fn zeros(count: Int) -> Text {
  claim result.size == max(count, 0) and every c in result.bytes { c == '0' }

  "".pad_start(count, '0')
}
