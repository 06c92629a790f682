// How a rounded measurement is written.

// - `plus_minus`: 1.234 ± 0.056, or 1.234 +0.056/-0.012.
// - `parenthesized`: 1.234(56), or 1.234(+56/-12). The uncertainty counts the value's last digits.
pub type Notation = plus_minus | parenthesized

// Which power of ten to factor out.
// - `automatic`: none, unless the number is below 0.0001 or would need padding. Then `scientific`.
// - `scientific`: the one that leaves a single digit before the point.
// - `engineering`: a multiple of three.
// - `prefix`: the same, written as a metric prefix if there is one, and a unit that can take it.
// - `fixed(n)`: 10^n, so `fixed(0)` never has an exponent. Only this choice pads with zeros that
//   aren't significant, as in 12350 ± 680.
pub type Exponent = automatic | scientific | engineering | prefix | fixed(i32)

// The characters that plain text may use.
pub table Symbols | plus_minus: Str {
  unicode         | "±"
  ascii           | "+/-"
}

pub data Style {
  notation: Notation = :plus_minus,
  exponent: Exponent = :automatic,
  unit: Text = "",
  symbols: Symbols = :unicode,
}
