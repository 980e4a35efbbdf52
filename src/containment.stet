// Says what it means for text to stay in its place in a style sheet. This follows a browser's
// tokenizer a byte at a time, and shares nothing with the checks in syntax.stet.

// Whether a browser that has read a selector or a value is still in the same rule and declaration,
// with no bracket, string, URL, escape or comment left open.
pub spec fn stays_in_place(text: [u8]) -> Bool {
  opaque

  text.size > 0 and not text.lower_ascii().contains("</style") and ends_well(text, 0, [])
}

// Whether a name has only bytes that are never punctuation.
pub spec fn is_one_word(text: [u8]) -> Bool {
  opaque

  text.size > 0 and every byte in text {
    byte is 'a'..='z' | 'A'..='Z' | '0'..='9' | '-' | '_' | 128..=255
  }
}

// Whether the rest is safe, from a point between tokens at which some brackets are still open.
pub spec fn ends_well(text: [u8], at: Int, closers: [u8]) -> Bool {
  decreases text.size - at

  byte = text.get(at) else return at == text.size and closers.is_empty()
  match byte {
    '{' | '}' => false
    ';' | '!' | '@' => not closers.is_empty() and ends_well(text, at + 1, closers)
    '/' => text.get(at + 1) != '*' and ends_well(text, at + 1, closers)
    '"' | '\'' => string_ends_well(text, at + 1, byte, closers)
    '\\' => at + 1 < text.size
      and not is_letter_of_url(escaped_code(text, at + 1))
      and ends_well(text, at + 2, closers)
    '[' => ends_well(text, at + 1, closers + [']'])

    // After "url" this may start a URL or, as in "curl(", a function. Both have to be safe.
    '(' => ends_well(text, at + 1, closers + [')'])
      and (not follows_url(text, at)
        or is_quoted(text, at + 1)
        or url_ends_well(text, at + 1, closers))
    ')' | ']' => closers.last() == byte and ends_well(text, at + 1, closers[..closers.size - 1])
    else => ends_well(text, at + 1, closers)
  }
}

pub spec fn string_ends_well(text: [u8], at: Int, quote: u8, closers: [u8]) -> Bool {
  decreases text.size - at

  byte = text.get(at) else return false
  if byte == quote { return ends_well(text, at + 1, closers) }
  if byte is '\n' | '\r' | '\x0c' { return false }

  string_ends_well(text, if byte == '\\' { at + 2 } else { at + 1 }, quote, closers)
}

// In a bare URL, quotes and brackets mean nothing.
pub spec fn url_ends_well(text: [u8], at: Int, closers: [u8]) -> Bool {
  decreases text.size - at

  byte = text.get(at) else return false
  if byte == ')' { return ends_well(text, at + 1, closers) }

  url_ends_well(text, if byte == '\\' { at + 2 } else { at + 1 }, closers)
}

pub spec fn follows_url(text: [u8], at: Int) -> Bool {
  3 <= at <= text.size
    and text[at - 3] is 'u' | 'U'
    and text[at - 2] is 'r' | 'R'
    and text[at - 1] is 'l' | 'L'
}

// Whether a quote comes next, after any spaces.
pub spec fn is_quoted(text: [u8], at: Int) -> Bool {
  decreases text.size - at

  byte = text.get(at) else return false
  byte is '"' | '\'' or (byte is ' ' | '\t' | '\n' | '\r' | '\x0c' and is_quoted(text, at + 1))
}

// The code point that an escape stands for, given where it goes on from its backslash.
spec fn escaped_code(text: [u8], start: Int) -> Int {
  require 0 <= start < text.size

  six = text[start..min(start + 6, text.size)]
  count = six.find_where(byte => byte is not '0'..='9' | 'a'..='f' | 'A'..='F') else six.size
  if count == 0 { Int(text[start]) } else { value_of_digits(text[start..start + count], 16) }
}

// A browser reads `\75rl(` as the start of a URL, but `follows_url` doesn't.
spec fn is_letter_of_url(code: Int) -> Bool {
  0 <= code < 128 and u8(code) is 'u' | 'U' | 'r' | 'R' | 'l' | 'L'
}
