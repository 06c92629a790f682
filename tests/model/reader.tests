// Reads the package's output back, and shares no code with it.

import markup
import uncertainty { Notation }
import ./answers { Amounts, Margin, one_at }

// What a reader makes of a printed measurement. `last_places` has one for each of its numbers.
pub data Reading { amounts: Amounts, exponent: Int, last_places: List<Int> }

// Reads any ASCII form, such as "(-1.20 +0.30/-0.10)e4 V" or "1.20(30)(4) kV".
pub fn read_back(text: Str, notation: Notation) -> Reading {
  (body, unit) = text.cut_last(' ')
  (figures, power) = body.cut('e')
  step = ["fV", "pV", "nV", "uV", "mV", "V", "kV", "MV", "GV", "TV", "PV"].find(unit else "")
  exponent =
    3 * (step else panic("a known unit")) - 15 + ((power else "0").to_int() else panic("a power"))

  // The first of these is the value, and each of the others is a part.
  pieces = figures.split(if notation is :plus_minus { '+' } else { '(' }).list()
  var value: i128 = 0, margins = List<Margin>(), last_places = List<Int>()
  for index, piece in pieces {
    words = piece.split_in(ascii_set("()+/- ")).filter(word => not word.is_empty())
    var amounts = List<i128>()
    for number in words.filter(word => not word.starts_with("x")) {
      place = if index > 0 and notation is :parenthesized {
        expect not number.has('.')
        last_places[0]
      } else {
        exponent - (number.cut('.').1 else "").size
      }

      expect not number.starts_with("0") or number.cut('.').0 == "0"

      var amount: i128 = 0
      for digit in number.replace(".", "").bytes { amount = 10 * amount + (digit - '0') }
      amounts.push(amount * one_at(place))
      last_places.push(place)
    }

    // Two sides that round alike are written once.
    expect (amounts.size == 1) == (amounts[0] == amounts[amounts.size - 1])

    if index == 0 {
      value = amounts[0]
    } else {
      label = words.filter(word => word.starts_with("x")).join(" ")
      margins.push(Margin { plus: amounts[0], minus: amounts[amounts.size - 1], label })
    }
  }

  is_negative = figures.trim_prefix("(").starts_with("-")
  expect not (is_negative and value == 0)
  Reading {
    amounts: Amounts { value: if is_negative { -value } else { value }, margins },
    exponent,
    last_places,
  }
}

// Returns HTML as ASCII would have it. A heading's power has no × before it, and becomes 1e3.
pub fn html_as_ascii(html: Html, notation: Notation) -> Text {
  var text: Text = html.text()
  before_plus = if notation is :plus_minus { " +" } else { "+" }
  for (markup, ascii) in [
    ("&nbsp;×&nbsp;10<sup>", "e"),
    ("&nbsp;<sup>+", " +"),
    ("<sup>+", before_plus),
    ("10<sup>", "1e"),
    ("</sup><sub>", "/"),
    ("</sup>", ""),
    ("</sub>", ""),
    ("&nbsp;", " "),
    ("±", "+/-"),
    ("−", "-"),
    ("µ", "u"),
  ] {
    text = text.replace(markup, ascii)
  }

  text
}

// The same for Unicode text.
pub fn unicode_as_ascii(unicode: Str) -> Text {
  var text = unicode.replace(" × 10", "e").replace("±", "+/-").replace("µ", "u")
  for at, raised in "⁰¹²³⁴⁵⁶⁷⁸⁹⁻".char_list() {
    if text.starts_with("10{raised}") { text = "1e{text[2..]}" }
    text = text.replace("{raised}", "0123456789-"[at..at + 1])
  }

  text
}
