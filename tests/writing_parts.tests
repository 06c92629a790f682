// How several parts are written, once they've been rounded.

import markup
import uncertainty { Measurement, Number, Part, Policy, Rounded, Style }
import ./helpers { parenthesized }

// Returns 1.00 with these parts, which count hundredths. The policy ends every number there.
fn with_parts(parts: [(Int, Int, Str)]) -> Rounded {
  given =
    parts.map(((plus, minus, label)) => Part.lopsided(Number(plus, -2), Number(minus, -2), label))
  Measurement.of_parts(Number(1), given).round(Policy { digits: :significant(9), max_decimals: 2 })
}

test "parts are written in order, each in its own form" {
  rounded = with_parts([(3, 4, "a"), (0, 0, ""), (12, 0, "b")])
  expect rounded.to_text() == "1.00 +0.03/-0.04 (a) ± 0.00 +0.12/-0.00 (b)"
  expect rounded.to_text(parenthesized) == "1.00(+3/-4)(0)(+12/-0)"
  expect rounded.to_html(parenthesized).text()
    == "1.00(<sup>+3</sup><sub>−4</sub>)(0)(<sup>+12</sup><sub>−0</sub>)"
}

test "in HTML, only a first part that's lopsided has no space before it" {
  expect with_parts([(3, 4, ""), (5, 6, "")]).to_html().text()
    == "1.00<sup>+0.03</sup><sub>−0.04</sub>&nbsp;<sup>+0.05</sup><sub>−0.06</sub>"
}

test "a label is written as it was given, and can't inject markup" {
  rounded = with_parts([(3, 3, "µ ± <b>")])
  expect rounded.to_text(Style { symbols: :ascii }) == "1.00 +/- 0.03 (µ ± <b>)"
  expect rounded.to_html().text() == "1.00&nbsp;±&nbsp;0.03&nbsp;(µ ± &lt;b&gt;)"
}

test "an exponent goes by the largest number in any part, and applies to them all" {
  expect with_parts([(3, 3, "a"), (5, 2500, "b")]).to_text(Style { exponent: :scientific })
    == "(0.100 ± 0.003 (a) +0.005/-2.500 (b)) × 10¹"
}
