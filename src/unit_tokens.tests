fn tokens_of(unit: Str) -> Text {
  var tokens = Tokens(unit), names = List<Text>()
  loop {
    token = tokens.next()
    if token is :end { return names.join(" ") }
    names.push(if token is :word(word) { "<{word}>" } else { "{token}" })
  }
}

test "a unit is split into words and signs" {
  expect tokens_of("W/(m² °C)") == "<W> slash open <m> other space <°C> other"
  expect tokens_of("s.d.") == "<s> dot <d> dot"
  expect tokens_of("") == ""
}

test "whitespace beside a sign belongs to it, and any other run is one space" {
  expect tokens_of("N\u{a0}× m \t s / h ") == "<N> times <m> space <s> slash <h> space"
}

test "per divides only if it has a space on each side" {
  expect tokens_of("m  per\ts") == "<m> per <s>"
  expect tokens_of("m per / s") == "<m> space <per> slash <s>"
  expect tokens_of("m · per s") == "<m> times <per> space <s>"
  expect tokens_of("m person") == "<m> space <person>"
}
