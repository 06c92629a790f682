// One source of a measurement's uncertainty, as the caller gave it.

part of measurement

// Why a list of parts was refused. These aren't cases of `Problem`, since callers may have a match
// that lists all of those.
pub type PartsProblem = no_parts | repeated_label(Text)

pub PartsProblem is Shown {
  fn text(self) -> Text {
    match self {
      :no_parts => "an uncertainty needs at least one part"
      :repeated_label(label) => "two parts have the label \"{label}\""
    }
  }
}

// This source may put the value as much as `plus` higher, or `minus` lower. An empty label is none.
pub type Part { pub readonly plus: Number, pub readonly minus: Number, pub readonly label: Text }
  claim not @plus.coefficient.negative and not @minus.coefficient.negative
  // Whitespace around a label can't be seen, so it mustn't tell one source from another.
  claim unicode.trim(@label) == @label

pub Part is Equal

// Returns ± `uncertainty`.
pub fn Part.new(uncertainty: Number, label: Str = "") -> Part fails Problem {
  claim fails == uncertainty.coefficient.negative
  claim if succeeds {
    result.plus == uncertainty
      and result.minus == uncertainty
      and result.label == unicode.trim(label)
  }

  Part.lopsided(uncertainty, uncertainty, label)
}

// Returns +`plus`/-`minus`. Both are distances from the value. Whitespace around the label is
// ignored.
pub fn Part.lopsided(plus: Number, minus: Number, label: Str = "") -> Part fails Problem {
  claim fails == (plus.coefficient.negative or minus.coefficient.negative)
  claim if succeeds {
    result.plus == plus and result.minus == minus and result.label == unicode.trim(label)
  }

  check_sides(plus, minus)
  Part { plus, minus, label: unicode.trim(label) }
}

// In some fields a negative side means that both shifts point the same way, so dropping its sign
// could report the wrong interval.
fn check_sides(plus: Number, minus: Number) fails Problem {
  if plus.coefficient.negative or minus.coefficient.negative { fail :negative_uncertainty }
}

// Reads ± `uncertainty`, as `Number.parse` does.
pub fn Part.parse(uncertainty: Str, label: Str = "") -> Part fails Problem {
  Part(Number.parse(uncertainty), label)
}

// Reads +`plus`/-`minus`, each as `Number.parse` does.
pub fn Part.parse_lopsided(plus: Str, minus: Str, label: Str = "") -> Part fails Problem {
  Part.lopsided(Number.parse(plus), Number.parse(minus), label)
}

// Returns ± `uncertainty`, as the decimal that it prints as.
pub fn Part.of_float(uncertainty: any FloatInput, label: Str = "") -> Part fails Problem {
  Part(Number.of_float(uncertainty), label)
}
