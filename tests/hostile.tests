// Passes hostile text as each name and value. It has to be refused, or else stay in its place.
import keyframes { change, parallel }
import ./parser { Declaration }

type Slot = name | selector | property | from | to

const fragments: List<Text> = [
  `"`,
  "(",
  ")",
  `\`,
  "url(",
  `}`,
  ";",
  "\n",
  "/*",
  "a",
  "'",
  "[",
  "]",
  `{`,
  " ",
  "\r",
  "\x0c",
  "\x0b",
  "\x00",
  "*/",
  "/",
  "*",
  ",",
  ":",
  "!important",
  "@media",
  "#",
  "-",
  "3",
  "é",
  "URL( ",
  `\75 rl(`,
  `\000055rl(`,
  `u\rl(`,
  `ur\6c(`,
  `\3`,
  `\22 `,
  `\00007d`,
  "<!--",
  "-->",
  "</",
  "sTyle>",
  `")"`,
  `"("`,
  `"};{"`,
]

// Returns whether the text was accepted.
fn try_in(slot: Slot, text: Str) -> Bool {
  name = if slot is :name { text } else { "x" }
  selector = if slot is :selector { text } else { "#first" }
  property = if slot is :property { text } else { "top" }
  from = if slot is :from { text } else { "0" }
  to = if slot is :to { text } else { "1" }
  bystander = change("#second", "opacity", "0.1", "0.9", 1s)
  css = parallel([change(selector, property, from, to, 1s), bystander]).css(name) catch problem {
    expect (slot, problem) is (:name, :bad_name(_))
      | (:selector, :bad_selector(_))
      | (:property, :bad_property(_))
      | (:from | :to, :bad_value(_))
    return false
  }

  expect not css.lower_ascii().contains("</style")
  rules = parser.rules(css)
  expect rules.map(rule => rule.is_at_rule) == [true, true, false, false]
  respaced = rules[2].prelude
  expect respaced.words().list().join("") == selector.words().list().join("")
  expect parser.selector_parts(respaced) == parser.selector_parts(selector)
  expect rules.map(rule => parser.split(rule.prelude, ','))
    == [["@keyframes {name}-1"], ["@keyframes {name}-2"], [respaced], ["#second"]]
  expect_keyframes(rules[0].body, property.trim(), from.trim(), to.trim())
  expect_keyframes(rules[1].body, "opacity", "0.1", "0.9")
  for number in 1..=2 {
    expect parser.declarations(rules[number + 1].body)
      == [Declaration { property: "animation", value: "{name}-{number} 1000ms both" }]
  }

  true
}

fn expect_keyframes(body: Str, property: Str, from: Str, to: Str) {
  keyframes = parser.rules(body)
  expect keyframes.map(keyframe => keyframe.prelude) == ["0%", "100%"]
  blocks = keyframes.map(keyframe => parser.declarations(keyframe.body))
  expect blocks.map(block => block.map(each => each.value)) == [[from, "ease"], [to]]
  expect blocks.all(block => block[0].property.equals_no_case_ascii(property))
}

test "no three fragments break the sheet" {
  slot = each(Slot.all)
  choices = fragments + [""]
  var accepted = 0
  for a in choices {
    for b in choices { accepted += choices.count(c => try_in(slot, a + b + c)) }
  }

  expect accepted > 50
}

test "no character breaks the sheet, alone or in any kind of token" {
  for code in 0..=255 {
    c = Char(u8(code))
    for text in ["{c}", "a{c}b", "\\{c}", "({c})", "'{c}'", "'\\{c}'", "url({c})", "url({c}')')"] {
      for slot in Slot.all { _ = try_in(slot, text) }
    }
  }
}

// Nearly all long runs of fragments are refused, so these are balanced, apart from what's inside.
type Step = prepend(u8) | append(u8) | enclose(u8) | double
type Steps = List<Step> where it.size <= 8

const enclosures: List<(Text, Text)> = [
  (`"`, `"`),
  ("'", "'"),
  ("(", ")"),
  ("[", "]"),
  ("url(", ")"),
  ("Url( ", " )"),
  ("url(a", ")"),
  ("curl(", ")"),
  (`\75 rl(a`, ")"),
  (`\3url(`, ")"),
  (`\20 url(`, `\29`),
  (`\url(a`, ")"),
  ("/*", "*/"),
]

test "no nesting of fragments breaks the sheet" (steps: Steps) {
  var text = ""
  for step in steps {
    text = match step {
      :prepend(pick) => fragments[pick % fragments.size] + text
      :append(pick) => text + fragments[pick % fragments.size]
      :enclose(pick) => {
        (opening, closing) = enclosures[pick % enclosures.size]
        opening + text + closing
      }
      :double => text + text
    }

    for slot in Slot.all { _ = try_in(slot, text) }
  }
}

test "no fragment breaks the sheet from inside two enclosures" {
  for (outer_opening, outer_closing) in enclosures {
    for (opening, closing) in enclosures {
      for fragment in fragments {
        text = outer_opening + opening + fragment + closing + outer_closing
        for slot in Slot.all { _ = try_in(slot, text) }
      }
    }
  }
}
