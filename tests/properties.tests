// How a property's name can be spelled.
import keyframes { change }
import ./parser

fn printed(property: Str) -> Text {
  definition = parser.rules(change("#a", property, "0", "1px", 1s, :linear).css("x"))[0]
  parser.declarations(parser.rules(definition.body)[0].body)[0].property
}

test "a name from JavaScript, or with a character beyond ASCII, is refused as it was spelled" {
  name = each("backgroundColor", "zIndex", "animationName", "opacity\u{a0}", "OPACITY\u{a0}")
  expect printed(" {name} ") fails :bad_property(given) and given == name
}

test printed {
  "OPACITY"          => "opacity"
  "Background-Color" => "background-color"
  "--myColor"        => "--myColor"
  "--é"              => "--é"
}

test "a misspelled property is reported after a bad selector, and before a bad value" {
  expect change("a, b", "zIndex", "0", "1", 1s) fails :bad_selector(_)
  expect change("a", "zIndex", "0;", "1", 1s) fails :bad_property(_)
}

// Returns a name with each mix of capitals and small letters.
fn capitalizations(name: Str) -> List<Text> {
  var found: List<Text> = [""]
  for c in name.chars {
    found = found.flat_map(start => ["{start}{c}", start + "{c}".upper_ascii()])
  }

  found
}

test "a name's case is ignored just if each of its words has its capitals first" {
  name = each("r", "z-index", "opacity", "-moz-tab", "a2z")
  for spelling in capitalizations(name) {
    // In ASCII, capitals sort before small letters.
    words = spelling.split_in(ascii_set("-2"))
    if words.all(word => word.bytes.map(byte => byte >= 'a').is_sorted()) {
      expect printed(spelling) == name
    } else {
      expect printed(spelling) fails :bad_property(given) and given == spelling
    }

    expect printed("--{spelling}") == "--{spelling}"
  }
}

test "only a custom property can have a character beyond ASCII" (offset: u16, place: u8) {
  c = Char.of(128 + u32(offset)) else '😀'
  var name = "Opacity"
  name.insert(place % 8, "{c}")
  expect printed(name) fails :bad_property(given) and given == name
  expect printed("--{name}") == "--{name}"
}
