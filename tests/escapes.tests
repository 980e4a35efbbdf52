// Which escapes a selector or a value can have.
import ./printed { first_keyframe, selector_of }
import ./steps { move }

test "punctuation, digits and letters beyond ASCII can be escaped in hex" {
  selector = each(`.grid-cols-\[1fr\2c 2fr\]`, `.w-1\2f 2`, `#\000031`, `.caf\e9`)
  expect selector_of(move(selector)) == selector
  expect first_keyframe(move(from: `A\26 B`, to: `A\26 B`)).value == `A\26 B`
}

test "a hex escape ends after six digits and one space" {
  expect selector_of(move(`#\0000312  a`)) == `#\0000312 a`
  expect selector_of(move(`#\000031  a`)) == `#\000031  a`
  expect selector_of(move(`#\000031>a`)) == `#\000031  > a`
}

test "an escape can't hide a list or a URL, or be left open" {
  expect move(each(`.a\2c ,b`, `.a\`, `.a\ `)) fails :bad_selector(_)
  for value in [`\75rl(a)`, `\000055rl(a)`, `\url(a)`, `url(a\2c b)`, `a\`] {
    expect move(from: value, to: value) fails :bad_value(_)
  }
}

// Returns each way to escape a character. The escape has ended, whatever follows it.
fn escapes_of(c: Char) -> List<Text> {
  var found = List<Text>()
  if c.to_digit(16) is none and c is not '\n' | '\r' | '\x0c' { found.push("\\{c}") }

  for width in 1..=6 {
    digits = Int(c).hex(width)
    if digits.size > width { continue }

    for ending in ["", " ", "\t", "\r\n"] {
      if ending == "" and width < 6 { continue }

      found.append(["\\{digits}{ending}", "\\{digits.upper_ascii()}{ending}"])
    }
  }

  found
}

fn try_escapes_of(c: Char) {
  for escape in escapes_of(c) {
    for text in ["a{escape}1", "b(a{escape})"] {
      if c is 'a'..='z' | 'A'..='Z' {
        expect move(text) fails :bad_selector(_)
        expect move(from: text, to: text) fails :bad_value(_)
      } else {
        expect selector_of(move(text)) == text
        expect first_keyframe(move(from: text, to: text)).value == text
      }
    }

    quoted = "'{escape}'"
    if not escape.has('\n') {
      expect first_keyframe(move(from: quoted, to: quoted)).value == quoted
    }
  }
}

test "outside a string, an escape is refused just if it stands for an ASCII letter" {
  for code in 0..=255 { try_escapes_of(Char(u8(code))) }
}

test "a character isn't taken for a letter whose digits it starts or ends with" (
  byte: u8,
  digit: u8,
) {
  (low, extra) = (u32(byte), u32(digit % 16))
  for code in [low * 16 + extra, low * 256 + extra, extra * 256 + low, extra * 65_536 + low] {
    if Char.of(code) is some(c) { try_escapes_of(c) }
  }
}
