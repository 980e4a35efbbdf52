// Which escapes a selector or a value can have.
import keyframes { change }
import ./parser

fn printed_selector(selector: Str) -> Text {
  parser.rules(change(selector, "top", "0", "1px", 1s, :linear).css("x"))[1].prelude
}

fn printed_value(value: Str) -> Text {
  definition = parser.rules(change("#a", "top", value, value, 1s, :linear).css("x"))[0]
  parser.declarations(parser.rules(definition.body)[0].body)[0].value
}

test "punctuation, digits and letters beyond ASCII can be escaped in hex" {
  selector = each(`.grid-cols-\[1fr\2c 2fr\]`, `.w-1\2f 2`, `#\000031`, `.caf\e9`)
  expect printed_selector(selector) == selector
  expect printed_value(`A\26 B`) == `A\26 B`
}

test "a hex escape ends after six digits and one space" {
  expect printed_selector(`#\0000312  a`) == `#\0000312 a`
  expect printed_selector(`#\000031  a`) == `#\000031  a`
  expect printed_selector(`#\000031>a`) == `#\000031  > a`
}

test "an escape can't hide a list or a URL, or be left open" {
  expect printed_selector(each(`.a\2c ,b`, `.a\`, `.a\ `)) fails :bad_selector(_)
  for value in [`\75rl(a)`, `\000055rl(a)`, `\url(a)`, `url(a\2c b)`, `a\`] {
    expect printed_value(value) fails :bad_value(_)
  }
}
