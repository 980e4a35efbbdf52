// Splits CSS as a browser does, by CSS Syntax Level 3. It uses nothing of the package's, and fails
// the test where a browser would have to recover from something that's left open.

type Kind = space | comment | at_keyword | braces | punctuation(u8) | other

// A token, or a pair of brackets with all that's between them.
data Component { kind: Kind, text: Str }

pub data Rule { prelude: Text, body: Text, is_at_rule: Bool }
pub data Declaration { property: Text, value: Text }

const spaces = ascii_set(" \t\n\r\x0c")
const newlines = ascii_set("\n\r\x0c")
const hex_digits = ascii_set("0123456789abcdefABCDEF")

pub fn rules(css: Str) -> List<Rule> {
  var found = List<Rule>(), prelude = "", is_at_rule = false
  for Component { kind, text } in components(css) {
    if prelude.trim().is_empty() { is_at_rule = kind is :at_keyword }
    expect kind != :punctuation(';')
    if kind is :braces {
      found.push(Rule { prelude: prelude.trim(), body: text[1..text.size - 1], is_at_rule })
      prelude.clear()
    } else if kind is not :comment {
      prelude.add(text)
    }
  }

  expect prelude.trim().is_empty()
  found
}

pub fn declarations(body: Str) -> List<Declaration> {
  expect components(body).all(part => part.kind is not :braces | :punctuation('!'))
  var pieces = split(body, ';')
  expect pieces.pop() == ""
  pieces.map(piece => {
    (property, value) = piece.cut(':')
    expect read_name(property, 0).1 == property.size
    Declaration { property, value: (value else panic("not a declaration")).trim() }
  })
}

// Splits at each separator that's a token of its own, outside all brackets.
pub fn split(css: Str, separator: u8) -> List<Text> {
  var pieces: List<Text> = [""]
  for Component { kind, text } in components(css) {
    if kind == :punctuation(separator) {
      pieces.push("")
    } else if kind is not :comment {
      pieces[pieces.size - 1].add(text)
    }
  }

  pieces.map(piece => copy piece.trim())
}

// Returns a selector's tokens with their escapes decoded, and without the spaces that mean nothing.
pub fn selector_parts(css: Str) -> List<Text> {
  var parts = List<Text>(), is_after_space = false, is_after_combinator = true
  for Component { kind, text } in components(css) {
    if kind is :space {
      is_after_space = true
      continue
    }

    is_combinator = kind is :punctuation('>' | '+' | '~')
    if is_after_space and not is_after_combinator and not is_combinator { parts.push("descendant") }

    start = if text.starts_with("#") { 1 } else { 0 }
    (name, end) = read_name(text, start)
    parts.push("{text[..start]}{name.map(byte => Int(byte))}{text[end..]}")
    is_after_space = false
    is_after_combinator = is_combinator
  }

  parts
}

fn components(css: Str) -> List<Component> {
  var found = List<Component>(), at = 0
  while at < css.size {
    (kind, end) = read_component(css, at)
    found.push(Component { kind, text: css[at..end] })
    at = end
  }

  found
}

fn read_component(css: [u8], at: Int) -> (Kind, Int) {
  if css[at..].starts_with("<!--") { return (:other, at + 4) }
  if css[at..].starts_with("/*") {
    size = css[at + 2..].find_bytes("*/") else panic("a comment isn't closed")
    return (:comment, at + size + 4)
  }

  (name, end) = read_name(css, at)
  if name.lower_ascii() == "url" and css.get(end) == '(' {
    is_quoted = css.get(css.skip(end + 1, spaces)) is some('"' | '\'')
    if not is_quoted { return (:other, end_of_literal(css, end + 1, ')')) }
  }

  if end > at { return (:other, end) }

  match css[at] {
    '"' | '\'' => (:other, end_of_literal(css, at + 1, css[at]))
    '(' => (:other, end_of_block(css, at + 1, ')'))
    '[' => (:other, end_of_block(css, at + 1, ']'))
    '{' => (:braces, end_of_block(css, at + 1, '}'))
    ')' | ']' | '}' => panic("a bracket closes nothing")
    '@' => (:at_keyword, read_name(css, at + 1).1)
    '#' => (:other, read_name(css, at + 1).1)
    else => (if spaces.has(css[at]) { :space } else { :punctuation(css[at]) }, at + 1)
  }
}

fn end_of_block(css: [u8], start: Int, closer: u8) -> Int {
  var at = start
  while (css.get(at) else panic("a bracket isn't closed")) != closer {
    at = read_component(css, at).1
  }

  at + 1
}

// Returns the end of a string or a bare URL.
fn end_of_literal(css: [u8], start: Int, closer: u8) -> Int {
  var at = start
  while (css.get(at) else panic("a string or a URL isn't closed")) != closer {
    expect closer == ')' or not newlines.has(css[at])
    at = if css[at] == '\\' { read_escape(css, at + 1).1 } else { at + 1 }
  }

  at + 1
}

// Returns a name or a number with its escapes decoded, and where it ends.
fn read_name(css: [u8], start: Int) -> (List<u8>, Int) {
  var name = List<u8>(), at = start
  while css.get(at) is some(byte) {
    if byte.is_letter() or byte.is_digit() or byte is '-' | '_' | 0 | 128..=255 {
      name.push(byte)
      at += 1
    } else if byte == '\\' and css.get(at + 1) is some(next) and not newlines.has(next) {
      (escaped, end) = read_escape(css, at + 1)
      name.push(escaped)
      at = end
    } else {
      break
    }
  }

  (name, at)
}

// Reads what follows a backslash. Only ASCII matters here, so a large code point comes back as 255.
fn read_escape(css: [u8], at: Int) -> (u8, Int) {
  end = min(css.skip(at, hex_digits), at + 6)
  code = css[at..end].parse_digits(16) else return (css[at], at + 1)
  byte = u8.of(code) else 255
  if css[end..].starts_with("\r\n") { return (byte, end + 2) }

  has_space = css.get(end) is some(next) and spaces.has(next)
  (byte, if has_space { end + 1 } else { end })
}
