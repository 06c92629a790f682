// Splits a unit into words and signs, so that the rule for prefixes needn't know each way to space
// or spell them.

import unicode

// - `word`: a run of letters, which may include ° and √.
// - `times` and `slash`: a sign, with any whitespace beside it.
// - `per`: that word, with a `space` on each side.
// - `space`: any other run of whitespace.
// - `open`: an opening parenthesis.
// - `other`: any other character, such as one of a power's.
pub type Token = word(Str) | times | slash | per | space | dot | open | other | end

pub type Tokens { pub readonly rest: Str }

pub fn Tokens.new(unit: Str) -> Tokens { Tokens { rest: unit } }

pub fn Tokens.next(edit self) -> Token {
  claim (result is :end) == (old @rest.size == 0)
  claim @rest.size == 0 or @rest.size < old @rest.size

  start = @rest
  c = @rest.next_char() else return :end
  if c.is_space() { return @after_whitespace() }
  if is_sign(c) { return @after_sign(c) }
  if c == '.' { return :dot }
  if c == '(' { return :open }
  if not is_in_word(c) { return :other }

  @skip(is_in_word)
  :word(start.first_bytes(start.size - @rest.size))
}

// Finishes a token that began with whitespace.
fn Tokens.after_whitespace(edit self) -> Token {
  @skip(Char.is_space)
  if @rest.chars.first() is some(c) and is_sign(c) {
    _ = @rest.next_char()
    return @after_sign(c)
  }

  var ahead = Tokens(@rest.strip_prefix("per") else return :space)
  if not ahead.is_at(Char.is_space) { return :space }
  ahead.skip(Char.is_space)
  if ahead.is_at(is_sign) { return :space }
  @rest = ahead.rest
  :per
}

fn Tokens.after_sign(edit self, sign: Char) -> Token {
  @skip(Char.is_space)
  if sign == '/' { :slash } else { :times }
}

inline fn Tokens.is_at(self, is_wanted: fn(Char) -> Bool) -> Bool {
  @rest.chars.first() is some(c) and is_wanted(c)
}

inline fn Tokens.skip(edit self, is_skipped: fn(Char) -> Bool) {
  while @is_at(is_skipped) { _ = @rest.next_char() }
}

fn is_sign(c: Char) -> Bool { c is '/' | '·' | '⋅' | '*' | '×' }

fn is_in_word(c: Char) -> Bool { unicode.is_letter(c) or c is '°' | '√' }
