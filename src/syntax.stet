// Checks the pieces of CSS that a caller gives. These checks keep each piece in its place in the
// style sheet. They don't know which properties exist, or which values each of them takes.
import html/css_syntax

const quotes = ascii_set("\"'")
const line_breaks = ascii_set("\n\r\x0c")
const css_spaces = ascii_set(" \t\n\r\x0c")

// A bare URL without these ends at its first parenthesis, however a browser reads it.
const unsafe_in_bare_url = ascii_set(`"'\([]{}`)

// A list of selectors is refused, since "a, b" could hide an overlap with "a".
pub fn is_selector(text: Str) -> Bool {
  is_self_contained(text) and css_syntax.find_outside(text, ",") == text.size
}

// A keyframe ignores the properties of the animation itself, apart from its timing function, which
// would replace a change's easing.
pub fn is_property(name: Str) -> Bool {
  unprefixed = name.trim_prefix("-webkit-")
  is_identifier(name) and unprefixed != "animation" and not unprefixed.starts_with("animation-")
}

// CSS ignores the case of a property's name, unless it's a custom one.
pub fn canonical_property(name: Str) -> Text {
  trimmed = name.trim()
  if trimmed.starts_with("--") { trimmed } else { trimmed.lower_ascii() }
}

pub fn is_identifier(text: Str) -> Bool {
  first = text.trim_prefix("-").get(0) else return false
  not first.is_digit() and text != "--" and text.bytes.all(css_syntax.is_ident_byte)
}

// Whether text closes all that it opens, and can't end the declaration, the rule or the HTML
// element that it's in. That also rules out `!important`, which makes a keyframe ignore a value.
pub fn is_self_contained(text: [u8]) -> Bool {
  if text.is_empty() or text.lower_ascii().contains("</style") { return false }

  var closers = List<u8>(), rest = text
  while rest.first() is some(byte) {
    decreases rest.size

    match byte {
      '(' => closers.push(')')
      '[' => closers.push(']')
      ')' | ']' => if closers.pop() != byte { return false }
      ';' | '!' | '@' => if closers.is_empty() { return false }
      '{' | '}' => return false
      else => {}
    }

    size = token_size(rest) else return false
    rest = rest[size..]
  }

  closers.is_empty()
}

// Returns the size of the string, escape, bare URL or single byte that text starts with. Returns
// none for a broken one, or for a comment.
fn token_size(text: [u8]) -> Int? {
  require not text.is_empty()

  claim if result is some(size) { 1 <= size <= text.size }

  if text.starts_with("/*") { return none }
  if quotes.has(text[0]) { return string_size(text) }

  if text[0] == '\\' {
    // An escaped letter could disguise "url(". The escapes of digits, which all start with a 3, and
    // those of punctuation are needed for classes such as `.\32xl\:wide`.
    escaped = try text.get(1)
    return if escaped == '3' or not (escaped.is_letter() or escaped.is_digit()) { 2 } else { none }
  }

  if starts_bare_url(text) {
    end = try text.find(')')
    (_, address) = text[..end].cut('(')
    inside = try address
    return if inside.find_in(unsafe_in_bare_url) is none and not inside.contains("/*") {
      end + 1
    } else {
      none
    }
  }

  1
}

fn starts_bare_url(text: [u8]) -> Bool {
  text.size > 4
    and text[..4].equals_no_case_ascii("url(")
    and text[4..].trim_chars(css_spaces).first() is some(first)
    and not quotes.has(first)
}

fn string_size(text: [u8]) -> Int? {
  claim if result is some(size) { 1 <= size <= text.size }

  var at = 1
  while at < text.size {
    if text[at] == text[0] { return at + 1 }
    if line_breaks.has(text[at]) { return none }
    at += if text[at] == '\\' { 2 } else { 1 }
  }

  none
}
