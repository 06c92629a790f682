// How a rounded measurement is written.

// - `plus_minus`: 1.234 ± 0.056, or 1.234 +0.056/-0.012.
// - `parenthesized`: 1.234(56), or 1.234(+56/-12). The uncertainty counts the value's last digits.
pub type Notation = plus_minus | parenthesized

// The characters that plain text may use.
pub table Symbols | plus_minus: Str {
  unicode         | "±"
  ascii           | "+/-"
}

pub data Style { notation: Notation = :plus_minus, symbols: Symbols = :unicode }
