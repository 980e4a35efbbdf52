// Which escapes a selector or a value can have.
import keyframes { change }
import ./parser

fn printed_selector(selector: Str) -> Text {
  parser.rules(change(selector, "top", "0", "1px", 1s, :linear).css("x"))[1].prelude
}

fn printed_value(value: Str) -> Text {
  definition = parser.rules(change("#a", "top", value, value, 1s, :linear).css("x"))[0]
  parser.declarations(parser.rules(definition.body)[0].body)[0].value
}

test "punctuation, digits and letters beyond ASCII can be escaped in hex" {
  selector = each(`.grid-cols-\[1fr\2c 2fr\]`, `.w-1\2f 2`, `#\000031`, `.caf\e9`)
  expect printed_selector(selector) == selector
  expect printed_value(`A\26 B`) == `A\26 B`
}

test "a hex escape ends after six digits and one space" {
  expect printed_selector(`#\0000312  a`) == `#\0000312 a`
  expect printed_selector(`#\000031  a`) == `#\000031  a`
  expect printed_selector(`#\000031>a`) == `#\000031  > a`
}

test "an escape can't hide a list or a URL, or be left open" {
  expect printed_selector(each(`.a\2c ,b`, `.a\`, `.a\ `)) fails :bad_selector(_)
  for value in [`\75rl(a)`, `\000055rl(a)`, `\url(a)`, `url(a\2c b)`, `a\`] {
    expect printed_value(value) fails :bad_value(_)
  }
}

// Returns each way to escape a character. The escape has ended, whatever follows it.
fn escapes_of(c: Char) -> List<Text> {
  var found = List<Text>()
  if c.to_digit(16) is none and c is not '\n' | '\r' | '\x0c' { found.push("\\{c}") }

  for width in 1..=6 {
    digits = Int(c).hex(width)
    if digits.size > width { continue }

    for ending in ["", " ", "\t", "\r\n"] {
      if ending == "" and width < 6 { continue }

      found.append(["\\{digits}{ending}", "\\{digits.upper_ascii()}{ending}"])
    }
  }

  found
}

fn try_escapes_of(c: Char) {
  for escape in escapes_of(c) {
    for text in ["a{escape}1", "b(a{escape})"] {
      if c is 'a'..='z' | 'A'..='Z' {
        expect printed_selector(text) fails :bad_selector(_)
        expect printed_value(text) fails :bad_value(_)
      } else {
        expect printed_selector(text) == text and printed_value(text) == text
      }
    }

    if not escape.has('\n') { expect printed_value("'{escape}'") == "'{escape}'" }
  }
}

test "outside a string, an escape is refused just if it stands for an ASCII letter" {
  for code in 0..=255 { try_escapes_of(Char(u8(code))) }
}

test "a character isn't taken for a letter whose digits it starts or ends with" (
  byte: u8,
  digit: u8,
) {
  (low, extra) = (u32(byte), u32(digit % 16))
  for code in [low * 16 + extra, low * 256 + extra, extra * 256 + low, extra * 65_536 + low] {
    if Char.of(code) is some(c) { try_escapes_of(c) }
  }
}
