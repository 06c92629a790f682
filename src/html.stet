// Writes measurements as HTML. The spaces are no-break ones, so that a line can't end between a
// value and its uncertainty or unit.

import markup
import ./figures { Figures, Margin }
import ./layout
import ./number { Power }
import ./rounded { Rounded }
import ./scale { Scale }
import ./style { Notation }

// Returns the whole measurement, with its exponent and unit.
pub fn quantity(rounded: Rounded, scale: Scale, notation: Notation) -> Html {
  claim layout.is_quantity(result.text(), rounded, scale, notation, :html)

  var html = numbers(Figures(rounded, scale.exponent, notation), notation)
  if scale.needs_grouping(notation) { html = "({html})" }
  if scale.has_power() { html = "{html}&nbsp;×&nbsp;{power(scale.exponent)}" }
  if scale.has_unit() { html = "{html}&nbsp;{scale.prefix}{scale.unit}" }
  html
}

// Returns the exponent and the unit by themselves.
pub fn heading(scale: Scale) -> Html {
  claim result.text() == layout.heading(scale, :html)

  unit: Html = "{scale.prefix}{scale.unit}"
  if not scale.has_power() { return unit }
  if scale.has_unit() { "{power(scale.exponent)}&nbsp;{unit}" } else { power(scale.exponent) }
}

// Returns the value and its uncertainty by themselves.
pub fn numbers(figures: Figures, notation: Notation) -> Html {
  claim if figures.are_numerals() { result.text() == layout.numbers(figures, notation, :html) }

  var html: Html = if figures.is_negative { "−{figures.value}" } else { "{figures.value}" }
  for at, part in figures.margins {
    invariant if figures.are_numerals() {
      html.text()
        == layout.signed_value(figures, :html)
          + layout.margins(figures.margins[..at], [], notation, :html)
    }

    html.add(margin(part, at == 0, notation))
  }

  html
}

fn margin(part: Margin, is_first: Bool, notation: Notation) -> Html {
  claim if part.has_numerals() {
    result.text() == layout.margin(part, is_first, notation, :html)
  }

  sides: Html = match (notation, part.sides) {
    (:plus_minus, :symmetric(both)) => "&nbsp;±&nbsp;{both}"
    (:plus_minus, :lopsided(plus, minus)) if is_first => "<sup>+{plus}</sup><sub>−{minus}</sub>"
    (:plus_minus, :lopsided(plus, minus)) => "&nbsp;<sup>+{plus}</sup><sub>−{minus}</sub>"
    (:parenthesized, :symmetric(both)) => "({both})"
    (:parenthesized, :lopsided(plus, minus)) => "(<sup>+{plus}</sup><sub>−{minus}</sub>)"
  }

  if part.shows_label(notation) { "{sides}&nbsp;({part.label})" } else { sides }
}

fn power(exponent: Power) -> Html {
  claim result.text() == layout.power_of_ten(exponent, :html)

  if exponent < 0 { "10<sup>−{-exponent}</sup>" } else { "10<sup>{exponent}</sup>" }
}
