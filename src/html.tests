import ./measurement { Measurement }
import ./style { Style }
import /tests/helpers { parenthesized }

fn html_of(value: Str, plus: Str, minus: Str, style: Style = Style {}) -> Text {
  Measurement.parse_lopsided(value, plus, minus).round().to_html(style).into_text()
}

test "both notations have a true minus sign" {
  expect html_of("-9.8126", "0.03", "0.03") == "−9.813&nbsp;±&nbsp;0.030"
  expect html_of("-9.8126", "0.03", "0.03", parenthesized) == "−9.813(30)"
}

test "lopsided sides are raised and lowered" {
  expect html_of("125.094", "0.42", "0.21") == "125.09<sup>+0.42</sup><sub>−0.21</sub>"
  expect html_of("125.094", "0.42", "0.21", parenthesized) == "125.09(<sup>+42</sup><sub>−21</sub>)"
}

test "an exponent is raised" {
  expect html_of("12345", "678", "678") == "(1.235&nbsp;±&nbsp;0.068)&nbsp;×&nbsp;10<sup>4</sup>"
  expect html_of("6.67430e-11", "1.5e-15", "1.5e-15", parenthesized)
    == "6.67430(15)&nbsp;×&nbsp;10<sup>−11</sup>"
}

test "micro is µ even if plain text is kept to ASCII" {
  style = Style { exponent: :prefix, unit: "s", symbols: each(:unicode, :ascii) }
  expect html_of("12.3e-6", "1.2e-6", "1.2e-6", style) == "(12.3&nbsp;±&nbsp;1.2)&nbsp;µs"
}

test "a unit can't inject markup" {
  style = Style { ..parenthesized, unit: "<script>&" }
  expect html_of("1", "0.1", "0.1", style) == "1.00(10)&nbsp;&lt;script&gt;&amp;"
}
