// Recognizes and respells the pieces of CSS that a caller gives, so that each can be kept in its
// place in the style sheet. Nothing here knows which properties exist, or which values they take.
import html/css_syntax
import ./containment {
  ends_well, follows_url, is_one_word, is_quoted, stays_in_place, string_ends_well, url_ends_well,
}
import ./prefix { without_browser_prefix }

const quotes = ascii_set("\"'")
const line_breaks = ascii_set("\n\r\x0c")
const css_spaces = ascii_set(" \t\n\r\x0c")
const combinators = ascii_set(">+~")
const hex_digits = ascii_set("0123456789abcdefABCDEF")

// A bare URL without these ends at its first parenthesis, however a browser reads it.
const unsafe_in_bare_url = ascii_set(`"'\([]{}`)

// A list of selectors is refused, since "a, b" could hide an overlap with "a".
pub fn is_selector(text: Str) -> Bool {
  is_self_contained(text) and css_syntax.find_outside(text, ",") == text.size
}

// Outside brackets, strings and escapes, makes each run of white space one space, and puts one
// between a combinator and its neighbors. Text with a broken piece is returned as it is.
pub fn canonical_selector(text: Str) -> Text {
  var spelled = List<u8>(), at = text.skip(0, css_spaces)
  while at < text.size {
    decreases text.size - at

    end = piece_end(text, at) else return text
    piece = text.bytes[at..end]
    spelled.extend(piece)

    at = text.skip(end, css_spaces)
    next = text.get(at) else break
    if at > end or combinators.has(piece[0]) or combinators.has(next) {
      spelled.extend(if swallows_a_space(piece) { "  " } else { " " })
    }
  }

  spelled.into_text() else panic("spaces only come and go between characters")
}

// A piece is a token, or a pair of brackets with all that's between them. Returns none for one that
// has a broken token, or is never closed.
fn piece_end(text: [u8], start: Int) -> Int? {
  require 0 <= start < text.size

  claim if result is some(end) { start < end <= text.size }

  var depth = 0, at = start
  while at < text.size {
    decreases text.size - at

    if text[at] is '(' | '[' { depth += 1 }
    if text[at] is ')' | ']' { depth -= 1 }
    at = try token_end(text, at)
    if depth <= 0 { return at }
  }

  none
}

// Whether a piece is a hex escape that a space after it would be a part of.
fn swallows_a_space(piece: [u8]) -> Bool {
  piece.size > 1 and piece[0] == '\\' and piece.skip(1, hex_digits) == piece.size
}

pub fn is_custom_property(name: Str) -> Bool { name.starts_with("--") }

// CSS ignores the case of a property's name, unless it's a custom one.
pub fn canonical_property(name: Str) -> Text {
  if is_custom_property(name) { name } else { name.lower_ascii() }
}

// Whether a name in lower case is `animation` or one of its parts.
pub fn is_animation_property(name: Str) -> Bool {
  unprefixed = without_browser_prefix(name)
  unprefixed == "animation" or unprefixed.starts_with("animation-")
}

// Whether a name has a capital directly after a small letter, as JavaScript's backgroundColor does.
pub fn is_camel_case(name: Str) -> Bool {
  for at in 1..name.size {
    if name[at - 1] is 'a'..='z' and name[at] is 'A'..='Z' { return true }
  }

  false
}

pub fn is_identifier(text: Str) -> Bool {
  claim if result { is_one_word(text) }

  first = text.trim_prefix("-").get(0) else return false
  not first.is_digit() and text != "--" and text.bytes.all(css_syntax.is_ident_byte)
}

// Whether text closes all that it opens, and can't end the declaration, the rule or HTML's
// <style> that it's in. That also rules out `!important`, which makes a keyframe ignore a value.
pub fn is_self_contained(text: [u8]) -> Bool {
  claim if result { stays_in_place(text) }

  if text.is_empty() or text.lower_ascii().contains("</style") { return false }

  var closers = List<u8>(), at = 0
  while at < text.size {
    decreases text.size - at
    invariant if ends_well(text, at, closers) { ends_well(text, 0, []) }

    if opens_bare_url(text, at) {
      end = bare_url_end(text, at + 1) else return false
      proof plain_urls_end_well(text, at + 1, end, closers)
      at = end
      continue
    }

    match text[at] {
      '(' => closers.push(')')
      '[' => closers.push(']')
      ')' | ']' => if closers.pop() != text[at] { return false }
      ';' | '!' | '@' => if closers.is_empty() { return false }
      '{' | '}' => return false
      else => {}
    }

    at = token_end(text, at) else return false
  }

  closers.is_empty()
}

// Returns the end of the string, escape or single byte that starts at `at`. Returns none for a
// broken one, or for a comment.
fn token_end(text: [u8], at: Int) -> Int? {
  require 0 <= at < text.size

  claim if result is some(end) { at < end <= text.size }

  if text[at] == '/' and text.get(at + 1) == '*' { return none }
  if quotes.has(text[at]) { return string_end(text, at) }

  if text[at] == '\\' {
    // An escaped letter could disguise "url(". Other escapes are needed for classes such as
    // `.\32xl\:wide`.
    if at + 1 == text.size or escapes_a_letter(text, at) { return none }
    return escape_end(text, at)
  }

  at + 1
}

fn escapes_a_letter(text: [u8], at: Int) -> Bool {
  require 0 <= at < text.size - 1

  code = text[at + 1..hex_end(text, at + 1)].parse_digits(16) else Int(text[at + 1])
  u8.of(code) is some(byte) and byte.is_letter()
}

// After its backslash, an escape has one byte, or else hex digits and maybe one space.
fn escape_end(text: [u8], at: Int) -> Int {
  require 0 <= at < text.size - 1

  claim at + 2 <= result <= text.size
  claim every byte in text[at + 2..result] { hex_digits.has(byte) or css_spaces.has(byte) }

  end = hex_end(text, at + 1)
  if end == at + 1 { return at + 2 }

  // A browser reads CR LF as one space.
  if text[end..].starts_with("\r\n") { return end + 2 }
  if text.get(end) is some(next) and css_spaces.has(next) { end + 1 } else { end }
}

// An escape has at most six digits.
fn hex_end(text: [u8], start: Int) -> Int {
  require 0 <= start <= text.size

  text[..min(start + 6, text.size)].skip(start, hex_digits)
}

fn opens_bare_url(text: [u8], at: Int) -> Bool {
  require 0 <= at < text.size

  claim result == (text[at] == '(' and follows_url(text, at) and not is_quoted(text, at + 1))

  if text[at] != '(' or at < 3 or not text[at - 3..at].equals_no_case_ascii("url") { return false }

  first = text.skip(at + 1, css_spaces)
  first == text.size or not quotes.has(text[first])
}

fn bare_url_end(text: [u8], start: Int) -> Int? {
  require 0 <= start <= text.size

  claim if result is some(end) { is_plain_url(text, start, end) }

  for at in start..text.size {
    if text[at] == ')' { return at + 1 }
    if unsafe_in_bare_url.has(text[at]) or (text[at] == '/' and text.get(at + 1) == '*') {
      return none
    }
  }

  none
}

fn string_end(text: [u8], start: Int) -> Int? {
  require 0 <= start < text.size

  claim if result is some(end) {
    start < end <= text.size and every closers: List<u8> {
      string_ends_well(text, start + 1, text[start], closers) == ends_well(text, end, closers)
    }
  }

  var at = start + 1
  while at < text.size {
    invariant at > start

    if text[at] == text[start] { return at + 1 }
    if line_breaks.has(text[at]) { return none }
    at += if text[at] == '\\' { 2 } else { 1 }
  }

  none
}

spec fn is_plain_url(text: [u8], start: Int, end: Int) -> Bool {
  0 <= start < end <= text.size and text[end - 1] == ')' and every at in start..end - 1 {
    text[at] != ')'
      and not unsafe_in_bare_url.has(text[at])
      and (text[at] != '/' or text[at + 1] != '*')
  }
}

// It makes no difference whether a browser reads one of these as a URL or as a function.
proof fn plain_urls_end_well(text: [u8], start: Int, end: Int, closers: [u8]) {
  require is_plain_url(text, start, end)
  decreases end - start

  claim url_ends_well(text, start, closers) == ends_well(text, end, closers)
  claim ends_well(text, start, closers + [')']) == ends_well(text, end, closers)

  if start + 1 < end { plain_urls_end_well(text, start + 1, end, closers) }
}
