// Writes measurements as plain text.

import ./figures { Figures }
import ./rounded { Rounded }
import ./style { Style }

// Returns the value and its uncertainty, such as "9.813 ± 0.030".
pub fn quantity(rounded: Rounded, style: Style) -> Text {
  figures = Figures(rounded, 0, style.notation)
  value(figures) + margin(figures, style)
}

fn value(figures: Figures) -> Text {
  if figures.is_negative { "-{figures.value}" } else { figures.value }
}

fn margin(figures: Figures, style: Style) -> Text {
  match (style.notation, figures.margin) {
    (:plus_minus, :symmetric(both)) => " {style.symbols.plus_minus} {both}"
    (:plus_minus, :lopsided(plus, minus)) => " +{plus}/-{minus}"
    (:parenthesized, :symmetric(both)) => "({both})"
    (:parenthesized, :lopsided(plus, minus)) => "(+{plus}/-{minus})"
  }
}
