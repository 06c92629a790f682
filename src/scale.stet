// Chooses the power of ten that's factored out of a measurement, or out of a column of them.

import ./number { Place, Power }
import ./prefix
import ./rounded { Rounded }
import ./style { Exponent, Notation, Style }

// The figures count in 10^`exponent` of `unit`. If there's a `prefix`, it stands for that power.
pub type Scale { pub readonly exponent: Power, pub readonly prefix: Text, pub readonly unit: Text }
  claim @prefix.is_empty() or prefix.stands_for(@prefix, @exponent)
  // By itself, a prefix would be read as a unit, as m is for meters.
  claim @prefix.is_empty() or not @unit.is_empty()

// The decimal places that some figures cover: where the largest begins, and where the least precise
// ends.
data Extent { leading: Int, last: Place } where last <= leading <= 1 << 59

// As in printf's %g, 0.0001 is the smallest number that's written out.
const lowest_plain_place = -4

pub fn Scale.new(rounded: Rounded, style: Style) -> Scale {
  claim result.suits(rounded, style)

  Scale.for_extent(extent_of(rounded), style)
}

pub fn Scale.shared_by(rows: [Rounded], style: Style) -> Scale {
  claim result.follows(style)
  claim style.exponent is :fixed(_) or every row in rows { needs_no_padding(row, result.exponent) }

  var shared: Extent? = none
  for at, row in rows {
    invariant every done in rows[..at] {
      done.is_exact_zero() or (shared is some(covered) and done.place <= covered.last)
    }

    extent = extent_of(row) else continue
    shared = if shared is some(so_far) { so_far.joined(extent) } else { extent }
  }

  Scale.for_extent(shared, style)
}

fn Scale.for_extent(extent: Extent?, style: Style) -> Scale {
  exponent = exponent_of(extent else Extent { leading: 0, last: 0 }, style.exponent)
  symbol = if style.exponent is :prefix { prefix.for_unit(exponent, style.unit) } else { none }
  Scale { exponent, prefix: symbol else "", unit: style.unit }
}

// Whether a power of ten has to be written out.
pub fn Scale.has_power(self) -> Bool { @exponent != 0 and @prefix.is_empty() }

// Whether there's a unit to write, with any prefix.
pub fn Scale.has_unit(self) -> Bool { not @unit.is_empty() }

// Whether the figures go in parentheses, so that what follows plainly applies to all of them.
pub fn Scale.needs_grouping(self, notation: Notation) -> Bool {
  notation is :plus_minus and (@has_power() or @has_unit())
}

// Returns none for an exact zero, which has no size to go by. It goes by the rounded numbers, since
// 999.96 may have become 1000.0.
fn extent_of(rounded: Rounded) -> Extent? {
  if rounded.is_zero() { return none }
  var longest = number.digit_count(rounded.value)
  for at in 0..rounded.part_count() {
    part = rounded.part(at)
    larger = if part.plus.compare(part.minus) >= 0 { part.plus } else { part.minus }
    longest = max(longest, number.digit_count(larger))
  }

  Extent { leading: rounded.place + longest - 1, last: rounded.place }
}

fn Extent.joined(self, other: Extent) -> Extent {
  Extent { leading: max(@leading, other.leading), last: max(@last, other.last) }
}

fn exponent_of(extent: Extent, choice: Exponent) -> Power {
  match choice {
    :automatic => if extent.last <= 0 and extent.leading >= lowest_plain_place {
      0
    } else {
      extent.leading
    }
    :scientific => extent.leading
    // The second of these keeps 4.7e2 from being written as 470, whose zero wasn't measured.
    :engineering | :prefix => 3 * max(extent.leading.floor_div(3), extent.last.ceil_div(3))
    :fixed(exponent) => exponent
  }
}

// Whether the scale has the style's unit, the kind of exponent that it asks for, and no prefix
// unless it asks for one.
pub spec fn Scale.follows(self, style: Style) -> Bool {
  @unit == style.unit
    and obeys(@exponent, style.exponent)
    and (@prefix.is_empty() or style.exponent is :prefix)
}

// Whether it also adds no zeros to `rounded`, unless the caller fixed the exponent.
pub spec fn Scale.suits(self, rounded: Rounded, style: Style) -> Bool {
  @follows(style) and (style.exponent is :fixed(_) or needs_no_padding(rounded, @exponent))
}

pub spec fn obeys(exponent: Int, choice: Exponent) -> Bool {
  match choice {
    :automatic | :scientific => true
    :engineering | :prefix => exponent % 3 == 0
    :fixed(wanted) => exponent == wanted
  }
}

// With this exponent, the last significant digit is in the ones place or after the point. An exact
// zero is never padded.
pub spec fn needs_no_padding(rounded: Rounded, exponent: Int) -> Bool {
  rounded.is_exact_zero() or rounded.place <= exponent
}
