// How a property's name can be spelled.
import keyframes { change }
import ./parser

fn printed(property: Str) -> Text {
  definition = parser.rules(change("#a", property, "0", "1px", 1s, :linear).css("x"))[0]
  parser.declarations(parser.rules(definition.body)[0].body)[0].property
}

test "a name from JavaScript, or with a character beyond ASCII, is refused as it was spelled" {
  name = each("backgroundColor", "zIndex", "animationName", "opacity\u{a0}", "OPACITY\u{a0}")
  expect printed(" {name} ") fails :bad_property(given) and given == name
}

test printed {
  "OPACITY"          => "opacity"
  "Background-Color" => "background-color"
  "--myColor"        => "--myColor"
  "--é"              => "--é"
}

test "a misspelled property is reported after a bad selector, and before a bad value" {
  expect change("a, b", "zIndex", "0", "1", 1s) fails :bad_selector(_)
  expect change("a", "zIndex", "0;", "1", 1s) fails :bad_property(_)
}
