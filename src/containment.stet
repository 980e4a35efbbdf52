// Says what it means for text to stay in its place in a style sheet. This follows a browser's
// tokenizer a byte at a time, and shares nothing with the checks in syntax.stet.

// Whether a browser that has read a selector or a value is still in the same rule and declaration,
// with no bracket, string, URL, escape or comment left open.
pub spec fn stays_in_place(text: [u8]) -> Bool {
  opaque

  text.size > 0 and not text.lower_ascii().contains("</style") and ends_well(text, 0, [])
}

// Whether a name has only bytes that are never punctuation.
pub spec fn is_one_word(text: [u8]) -> Bool {
  opaque

  text.size > 0 and every byte in text {
    byte is 'a'..='z' | 'A'..='Z' | '0'..='9' | '-' | '_' | 128..=255
  }
}

// Whether the rest is safe, from a point between tokens at which some brackets are still open.
pub spec fn ends_well(text: [u8], at: Int, closers: [u8]) -> Bool {
  decreases text.size - at

  byte = text.get(at) else return at == text.size and closers.is_empty()
  match byte {
    '{' | '}' => false
    ';' | '!' | '@' => not closers.is_empty() and ends_well(text, at + 1, closers)
    '/' => text.get(at + 1) != '*' and ends_well(text, at + 1, closers)
    '"' | '\'' => string_ends_well(text, at + 1, byte, closers)
    '\\' => text.get(at + 1) is some(next)
      and not may_escape_url(next)
      and ends_well(text, at + 2, closers)
    '[' => ends_well(text, at + 1, closers + [']'])

    // After "url" this may start a URL or, as in "curl(", a function. Both have to be safe.
    '(' => ends_well(text, at + 1, closers + [')'])
      and (not follows_url(text, at)
        or is_quoted(text, at + 1)
        or url_ends_well(text, at + 1, closers))
    ')' | ']' => closers.last() == byte and ends_well(text, at + 1, closers[..closers.size - 1])
    else => ends_well(text, at + 1, closers)
  }
}

pub spec fn string_ends_well(text: [u8], at: Int, quote: u8, closers: [u8]) -> Bool {
  decreases text.size - at

  byte = text.get(at) else return false
  if byte == quote { return ends_well(text, at + 1, closers) }
  if byte is '\n' | '\r' | '\x0c' { return false }

  string_ends_well(text, if byte == '\\' { at + 2 } else { at + 1 }, quote, closers)
}

// In a bare URL, quotes and brackets mean nothing.
pub spec fn url_ends_well(text: [u8], at: Int, closers: [u8]) -> Bool {
  decreases text.size - at

  byte = text.get(at) else return false
  if byte == ')' { return ends_well(text, at + 1, closers) }

  url_ends_well(text, if byte == '\\' { at + 2 } else { at + 1 }, closers)
}

pub spec fn follows_url(text: [u8], at: Int) -> Bool {
  3 <= at <= text.size
    and text[at - 3] is 'u' | 'U'
    and text[at - 2] is 'r' | 'R'
    and text[at - 1] is 'l' | 'L'
}

// Whether a quote comes next, after any spaces.
pub spec fn is_quoted(text: [u8], at: Int) -> Bool {
  decreases text.size - at

  byte = text.get(at) else return false
  byte is '"' | '\'' or (byte is ' ' | '\t' | '\n' | '\r' | '\x0c' and is_quoted(text, at + 1))
}

// Whether an escape that starts with this byte could be a letter of "url", as `\75` and `\0055`
// are.
spec fn may_escape_url(byte: u8) -> Bool {
  byte is 'u' | 'U' | 'r' | 'R' | 'l' | 'L' | '0' | '4'..='7'
}
